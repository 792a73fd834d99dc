const ane = Owner.folder(FolderId(1))
const jon = Owner.folder(FolderId(2))

fn Space.place(edit self, owner: Owner, count: BlockCount) -> Extent? {
  group = try (@find_room(owner, count) else @find_run(1, @latest_group(owner)))
  @allocate(owner, group, count)
}

test "an owner fills its own group, and another owner gets another" {
  var space = Space.new(8)
  expect space.place(ane, 3) == Extent { group: 1, offset: 0, count: 3 }
  expect space.place(jon, 1) == Extent { group: 2, offset: 0, count: 1 }
  expect space.place(ane, 61) == Extent { group: 1, offset: 3, count: 61 }
  expect space.place(ane, 1) == Extent { group: 3, offset: 0, count: 1 }
  expect space.groups_of(ane) == [1, 3] and space.free_count() == 4
}

test "committed blocks aren't reused until the next commit" {
  var space = Space.new(2)
  extent = space.allocate(ane, 1, 40)
  space.commit()
  space.release(extent)
  expect space.place(ane, 40) is none
  expect space.reclaimable_count() == 1
  space.commit()
  expect space.place(jon, 40) == extent
}

test "a run skips gaps that are too short, and falls back on the start of the disk" {
  var space = Space.new(10)
  for group in [3, 7] { _ = space.allocate(ane, group, 1) }
  expect space.find_run(3, 0) == 4 and space.find_run(2, 6) == 8 and space.find_run(3, 6) == 4
  expect space.find_run(4, 0) is none
}

type Step = place(Bool, BlockCount) | release(u8) | commit

test "no block is given out twice, and no group goes to two owners" (steps: List<Step>) {
  var space = Space.new(6), live = List<(Owner, Extent)>(), committed = List<(Owner, Extent)>()
  for step in steps {
    match step {
      :place(is_ane, count) => {
        owner = if is_ane { ane } else { jon }
        extent = space.place(owner, count) else continue
        for (other_owner, other) in live + committed {
          if other.group != extent.group { continue }
          expect other_owner == owner and other.mask() & extent.mask() == 0
        }

        live.push((owner, extent))
      }
      :release(choice) => if live.size > 0 { space.release(live.remove(choice % live.size).1) }
      :commit => {
        space.commit()
        committed = live
      }
    }

    expect space.free_count() == 5 - Set.of((live + committed).map(held => held.1.group)).size
  }
}
