# folderfs
A file system for many small files on a slow disk, as a Stet package. Each file's record sits beside
its name, and a folder's small files are gathered in aligned groups of blocks that are read together.
So a regrouped folder of 5,000 message files is listed with sizes, or searched, in **one device
request**.

## Using it
Add it with `stet add PATH/TO/THIS/FOLDER local/folderfs`, and write `may use Random` below its entry
in your package.stet. Each mount draws one random number, to tell its handles from another's.

```stet
import local/folderfs { SimulatedDisk }

fn main() {
  var volume = folderfs.format(SimulatedDisk.new(16 << 20))
  volume.make_folder("eu")
  for number in 0..5000 { volume.write_file("eu/{number}.po", "{number}. mezua") }
  volume.regroup()

  volume = folderfs.mount(volume.unmount())  // Now nothing is cached.
  before = volume.device().traffic
  names = volume.search("eu", "4999. mezua")
  reads = volume.device().traffic.since(before).reads
  Console.print("Found {names.join(", ")} in {reads} request")  // Found 4999.po in 1 request
}
```

demo/main.stet goes on to moves, links and handles. For a disk of your own, implement the four
members of `Device`, as demo/image_file.stet does for a file.

**A disk must have one mount at a time, and your program has to see to it.** The package can't tell,
and two mounts lose each other's synced writes with no error. The example locks its file, so each
run waits until no other is using it.

| Call | What it does |
|-|-|
| `format(disk)`, `mount(disk)` | Make or open a `Volume`, which has the calls below. `Options` sets the cache's size. |
| `mount_discarding_damage(disk)` | Mount a volume whose journal is damaged, without the syncs from the damage on. Returns the volume, and whether it met such damage. |
| `sync`, `unmount`, `abandon` | Make all changes durable; sync and return the disk; return it without syncing. |
| `make_folder`, `remove_folder`, `kind_of` | Make a folder; remove an empty one; say what a path names. |
| `list` | Return a folder's names and sizes. |
| `search`, `scan` | Name a folder's files that contain some bytes; visit each with its contents. Neither enters subfolders. |
| `search_tree` | Find the matching lines in a folder and all below it, going on past damage. |
| `replace_in_folder` | Replace a phrase in each of a folder's files, and name those that had it. It doesn't enter subfolders. |
| `write_file`, `read_file`, `remove` | Work on whole files. |
| `rename`, `link` | Move a file or a folder; give a file another name. |
| `open`, `read_at`, `write_at`, `resize`, `size_of`, `close` | Work through a handle, which survives renames, links and removal. |
| `regroup` | Bring moved files into their new folder's groups, and pack and compress what has changed. Call it when idle. |
| `folders_to_regroup`, `regroup_folder` | Do that one folder at a time. |
| `discard_listing` | Give up the files of a folder whose listing can't be read. Its subfolders stay, and so do files that have a name elsewhere or an open handle. **After `device_failed`, check the device first:** a discard can't tell a passing read failure from a lasting one. |
| `details` | Say whether a file's record is embedded, and which groups hold its data. |

Calls fail with a `folderfs.Error`, whose cases are in src/errors.stet.

### Searching a tree
```stet
options = folderfs.SearchOptions { any_case: true, name_ending: ".po", limit: 100 }
found = volume.search_tree("eu", "errorea", options)
for hit in found.hits { Console.print("{hit.path}:{hit.line_number}: {hit.line.utf8_lossy()}") }
Console.print("{found.total} lines match")
for path in found.skipped { Console.print("Couldn't read {path}") }
```

- Each matching line is one `Hit`, and `line[start..end]` is its first match. A line ends at LF, and
  comes without that or one CR before it. Hits are sorted by their paths' bytes, and then by line.
  A linked file gives hits under each name, and unsynced changes count.
- The options are all off by default. `any_case` uses Unicode's simple case folding, so accents and
  Unicode form still matter, and bytes that aren't UTF-8 match nothing. `name_ending` chooses among
  files, and not folders. `limit` keeps the first hits, and doesn't change `total` or `skipped`.
- **Look at `skipped`.** It has each file that couldn't be read whole, and each folder whose listing
  couldn't. Those give no hits, but such a folder's subfolders are still searched.
- A phrase that's empty, or holds CR or LF, gives `invalid_phrase`.

### Replacing a term
```stet
names = volume.replace_in_folder("eu", "artxibo", "fitxategi")
volume.sync()
Console.print("Changed {names.join(", ")}")
```

- Bytes are compared exactly. Matches are taken from left to right and don't overlap, and the new
  contents aren't searched again. The replacement is any bytes, and may be empty.
- It returns the names that `search` would have given just before. A linked file is changed once,
  and its other names and its handles see that.
- **It changes all the files or none.** It fails if any file in the folder can't be read, or if
  there's no room. A bad path or phrase is refused as by `search_tree`.
- It takes the read requests that `search` does, if the folder fits in the cache. Otherwise it may
  read the matching files a second time. As after any write, they then wait to be regrouped.

## How it's stored
- A **group** is 64 blocks of 512 bytes. Its blocks are only handed out to one folder.
- A file is a list of checksummed **pieces** of 32 KiB, and a shorter last one. A piece is written
  in whole blocks, and regrouping packs it end to end with the folder's others.
- Regrouping also compresses each piece by itself, with the volume's **codebook** of common strings.
  That's trained once, when a megabyte of text is first regrouped together. Real Spanish message
  files shrink to about a quarter. It's stored twice, in different groups.
- A linked file is kept with its oldest name. Regrouping gives each of its other folders a **copy**,
  if it's one piece. A folder's copies are kept apart from its files, and give way when their room
  is needed. Before they're dropped, a sound one takes the place of a damaged original.
- A folder's **listing** has its files' names and records. Regrouping keeps it beside their data.
- The **catalog** has the tree of folders, each group's owner, the **shared table** of records that
  have several names, and each listing's few latest changes. It's read when the volume is mounted.
- A **commit** writes a new catalog, and points the two copies of the **header** at it. Between
  commits, a small sync just adds a record to the **journal**, in one request.
- Nothing that a mount would need is written over, apart from one header at a time. So a power cut
  needs no repair.

The calls are in the .stet files at the top. Below them, src/tree.stet keeps the names and records,
and src/store.stet keeps the bytes.

This is version 4 of the format. A volume of an earlier version still mounts, and its first commit
makes it version 4, which the older packages take for `not_formatted`. Its codebook gets its second
copy at its next regrouping, if there's room.

## Speed
test/month.stet runs a month of translators' work on 69,000 files. Its disk takes 10 ms for a
request and transfers 25 MB a second. The times include the processor's 10 s.

| Part of the month | Requests | Time |
|-|-|-|
| Fill the volume and regroup it | 131 | 13.2 s |
| Mount it, 30 times | 120 | 1.8 s |
| List and search 200 folders, 30 times | 481 | 26.9 s |
| Search a large folder again, 1,500 times | 0 | 3.0 s |
| Read, save and sync a file, 9,000 times | 9,241 | 96.3 s |
| Move, link, remove, regroup and unmount, 30 times | 851 | 19.3 s |
| **All** | **10,824** | **160.5 s** |

It takes about 30 MiB of memory beside the disk's image, of which the default cache is 16 MiB.
Before tuning, it took 1,621 s and 47 MiB. Its made-up text shrinks to a fifth, and then just fits
in the cache. With random bytes the month takes 493 s, and if the folders are filled in turns,
208 s. With real Spanish messages, version 2 took 178 s.

These are read requests after a fresh mount, for the very short files of test/scale.stet. The times
only show the processor's share.

| One regrouped folder | List with sizes | Search | `read_file` on each, in the order written |
|-|-|-|-|
| 5,000 files | 1 request, 1 ms | 1 request, 1 ms | 4 requests, 2 ms |
| 100,000 files | 1 request, 10 ms | 1 request, 17 ms | 51 requests, 59 ms |

A search takes more for files that were moved in or linked since the last regrouping, for large
files, for a linked file of over 32 KiB that's kept with another folder, for a folder that holds over
8 MiB, and for one that regrouping had no room to bring together. The first small sync of a mount
starts the journal, which is wasted on a program that syncs only once, and its unmount takes another
commit to give the journal up.

`search_tree` reads a tree a cacheful at a time, in the order that it's on the disk. These are
regrouped, and freshly mounted:

| Tree | Requests |
|-|-|
| One folder of 100,000 files | 1 |
| 300 folders of 30 files, not made in the order of their names | 1 |
| 2,000 folders of 70 files | 4 |
| 20 folders, made in turns with those of 23 other trees | 20 |

It aims for time, and only reads through a gap between folders where that's no slower than another
request. So the last takes 0.2 s on the month's disk, where reading through would take 0.6 s.

## Limits
- Each file takes whole blocks until it's regrouped, and each folder that has files takes at least a
  group.
- A reserve is kept so that syncs and removals always fit: about 400 KiB, 0.25% of the disk, 64 KiB
  for each folder, and 128 bytes and four times its length for each name.
- A commit rewrites the catalog whole, and each listing of which over an eighth has changed. Loaded
  listings stay in memory.
- `search_tree` holds the whole of the line that it's reading, and up to three times its limit of
  hits. It loads every listing in its tree.
- `search_tree` takes very few requests if its tree's folders lie together, in whatever order they
  were made. A tree that's spread among other trees, or among large files, may take a request for
  each folder. Regrouping doesn't bring a tree together, so even a volume's only tree spreads as
  it's edited. One of 300 folders went from 1 request to 60 in a month.
- `replace_in_folder` holds all the matching files in memory, and the new contents of one. It needs
  room for all the new contents, uncompressed and in whole blocks, beside the old. That's free
  groups, and free blocks in the groups of the files' folders. No piece is split, so a mix of sizes
  can need up to twice their room.
- A replacement may lack room where editing each file wouldn't. One damaged file stops it, even one
  that never had the phrase. `search_tree` names that file in `skipped`.
- Copies of linked files may cost two groups for each folder that has them, even once they've given
  way. On a volume that an earlier package wrote, their room may wait for the next `regroup`.
- If a file has copies, a rename, a removal, a resize or a write through a handle takes a request to
  check its original. If that's damaged, it takes one more for each copy that it tries. A block that
  the device won't read just then counts as damaged, so if no copy can be read, the one that's kept
  may be the wrong one.
- Regrouping only gives `no_space` if the files wouldn't fit in their own folders with **4 groups**
  (128 KiB) to spare, and then it costs at most that much room. Files count as they're stored,
  beside the reserve and the codebook. No piece is split between groups, and regrouping doesn't
  search for the best order, so files of 9 to 20 KB can need a few percent more than a luckier order
  would.
- A folder is only packed and compressed whole if the disk has room for a second copy of it. So one
  that has filled the disk can't be packed: regroup while you fill it.
- An unreadable block in the journal can cost a mount a request for each of the journal's blocks.
- Two jobs take time that grows with the square of their size. Writing 40,000 files of 17 KB to one
  folder takes the processor 7 s, and removing 40,000 names of one file takes 2 s.
- A handle is only good for the mount that gave it out. Any other refuses it with `closed_handle`,
  but for a chance of one in 2^62 for each handle that it has open.
- Damage is reported, but only a header, a copy of the codebook, or a linked file that's about to
  lose its copies is repaired. A bad block loses each other file that's in it, which after
  regrouping can be several. A damaged listing loses its folder's files, and `discard_listing` makes
  the folder usable again. If the volume wasn't unmounted, two bad blocks in the journal can lose
  the syncs from there on, and only `mount_discarding_damage` then mounts it.
- Losing a sector that holds part of the catalog loses the volume, even if the codebook shares that
  sector. So does damage to both copies of the codebook.
- A `regroup` that fails for damage has still done the other folders, and taken the room for that.
  Groups that the damaged folder has files in only come free once it's discarded.
- If a volume wasn't unmounted, damage that starts inside the journal's last record, and garbles
  both copies of a block, can look just like a power cut. That one sync is then lost unreported,
  since telling the two apart would double each sync's time. The loss of an aligned sector or group
  never looks so, and nor do unreadable blocks.
- **`not_formatted` can mean a damaged volume.** Both headers are in the first 32 KiB, and a disk
  that has lost them looks blank. So don't format a disk just because its mount fails that way.
- A scattered folder that's larger than the free room stays scattered.
- Damage can cut the journal of a version 2 volume short unreported.
- Mount only images that you trust. One that's forged, with valid checksums, may cause a panic.

## What's proved, and what's tested
Three gaps are shared by all the rules below.
- The proofs are about calls that return or fail. A guard or a check may panic instead.
- They're about what the volume holds in memory. That it reaches the disk, and reads back the same,
  is only tested.
- Where a rule is proved of a *step* inside a call, it's only tested that the call takes that step,
  and on the right file. So is looking up paths, and when a call is refused.

A folder's listing is *loaded* once some call has read it, since the mount.

### The spec's three rules
The first two are proved of every call on a `Volume`, in any order, as long as what's read from the
disk agrees with what's in memory. That it does is only tested, also after a discard. If a discard
leaves a file's only name in another unreadable folder, both are only tested until the next mount.

- **A record is embedded exactly when it has one name.**
  - Proved: it holds for the names in loaded listings and in the shared table.
- **Open handles keep working.**
  - Proved: an open handle leads to the same record as each of its file's names, and `size_of`
    answers from it. Only `close` closes a handle. Only a write, a replacement, a resize, a close or
    regrouping changes its record, unless the call rescues a file, by putting a copy in place of a
    damaged original. Calls that only read, open, close or sync never do that.
  - Only tested: the right bytes are read and written, regrouping keeps a file's bytes, and another
    mount's handles are refused.
- **A group holds data for only one folder once regrouping finishes.** Each regrouping checks this
  for the folders that it was to do, and panics if it's false.
  - Proved: the check misses no file. So when `regroup` succeeds, no folder is waiting, and each one
    that was has its files in its own groups, or in groups set aside for single pieces. A linked file
    counts under its oldest name. The steps that add, change, move, link or remove a file leave its
    folder waiting.
  - Only tested: the check never fails, the other folders stay as they should, a single piece is
    alone in its group, and listings and copies of linked files are in the right groups.

### Also proved
- **Names.**
  - Proved: the steps that rename, link and remove a file change just the names that they're given.
    The step that writes a file changes no other file's record. The steps that remove and close only
    give up a file that has no name and no handle left. Merging a listing's changes doesn't alter
    what any name leads to.
  - Only tested: giving up a file frees no block that another file shares.
- **Room.**
  - Proved: the steps that write, pack and move a piece put it over no block that's marked as in
    use, or as kept for the last commit, even on a tight disk. Pieces that are packed together may
    share a block, but don't overlap. A commit marks just the blocks in use as kept, and they stay so
    until the next commit.
  - Proved: a new piece goes in one group, which is its owner's or is set aside for it. A packed one
    goes in one of its owner's, if there's room to rewrite or extend the folder. A group doesn't
    change owners without first being free, though replaying the journal is left out of that.
  - Only tested: the right blocks are marked as in use, a commit is durable before the marks change,
    and regrouping gives back the room of removed files. So is when regrouping runs out of room, and
    what that costs.
- **The journal.** These proofs take it that a checksum tells a garbled block from a whole one. They
  leave out the journals of version 2.
  - Proved: a new record is written inside the journal, and beyond the noted end of the earlier
    ones. An unmount leaves the volume with no journal.
  - Proved: however much is garbled, the step that finds records in the blocks that were read either
    refuses them, or finds every durable record there but perhaps the last.
  - Proved, of any one record: one bad block is harmless. An aligned stretch of bad blocks, from
    1 KiB up to a group, is harmless or reported. What a power cut leaves isn't taken for damage.
  - Only tested: the end of each record is noted rightly, so that no later one goes over it. A mount
    reads all of the records, accepts a sound journal, and replays it rightly.
- **Discarding.**
  - Proved: a listing that's already loaded is never discarded. The step that finds records for
    `mount_discarding_damage` skips none, and only stops at a durable one that has lost both copies
    of a block. That leaves out version 2.
  - Only tested: a healthy listing that wasn't loaded yet isn't discarded, a discard gives up the
    right files and blocks, and the loss is final.
- **The codebook.** Each piece that's compressed is checked to expand to the same bytes.
  - Proved: each of the codebook's strings has a code that names just that string. Expanding any
    bytes at all ends without a panic.
  - Only tested: either copy of the codebook is enough.
- **Copies of linked files.**
  - Proved: the step that changes a file's contents drops all its copies, so none is stale. If the
    change fails, a file that has copies keeps them and its record. The step that rescues a file
    gives it one of its own copies, and changes no other record.
  - Only tested: a new copy has the file's bytes, each call rescues a damaged file before it drops
    the copies, and it picks a sound one. So is that copies give back their room.
- **Searching a tree.**
  - Proved: `search_tree` frees no block, leaves the tree of folders and the shared table as they
    were, and leaves a synced volume synced. It never writes to a `SimulatedDisk`, whatever that
    holds. It returns as many hits as it counted, up to the limit, and holds at most twice the limit
    between files.
  - Only tested: which lines match, their order, what's skipped, and that it doesn't write to a
    device of another kind.
- **Replacing a term.**
  - Proved: if `replace_in_folder` returns no names, or fails without stopping the volume or
    rescuing a file to make room, it has changed no linked file's record, and none in a listing that
    was loaded before the call.
  - Proved: its reading step gives only files that have one of the found names in that folder. Its
    writing step changes only the records of the files that it's given, never syncs, and only fails
    if the volume stops. The step that works out a file's new size is exact.
  - Only tested: which files match, that each is changed once, their new bytes, and how much room is
    asked for. So is that a failed call changes nothing if it's the first to read the folder.

### Tested
All the rules in NOTES.md are tested.
- rules.tests compares random calls with a plain model, also on full disks. Its power cuts, failed
  reads, flipped bits and lost sectors and groups run on plain and on compressed volumes.
- requests.tests draws histories of saves, moves, links and removals of files up to 32 KiB. After
  each regrouping, every folder has to be listed or searched in one request. Folders that grew in
  any order, on a disk up to 70% full, may take three. Other request counts are tested on examples.
- drawn_trees.tests compares `search_tree` with a plain search, before and after regrouping, with
  caches of many sizes, and with damaged blocks and failing reads. Both use Stet's table of case
  folding.
- drawn_trees.tests also compares `replace_in_folder` with the model, and checks that no other file
  moves. It's one of the calls of rules.tests, and replacing.tests cuts the power during one.
- room.tests draws nearly full disks. Regrouping has to finish if a new volume holds the same files
  with 4 groups to spare, and may cost no more than those if it doesn't finish.
- damage.tests and rules.tests damage listings, the journal and the codebook, and then regroup or
  discard, also with open handles and power cuts.
- sound_copies.tests and rules.tests damage all but one of a linked file's copies, and then change,
  rename, remove, discard and fill the disk.
- giving_way.tests compares the room and the compression of a volume that has copies with those of a
  twin that has none, after drawn histories.
- passing_failures.tests draws failing reads, and counts the requests of the next call.
- test/image_file.sh runs the example of a device 20 times at once.
- The month's answers are compared with those from before tuning, and volumes of versions 1 to 3
  are read and changed.

### Checked at run time
Besides the checks above: each piece's checksum when it's read, that each row that's merged into a
listing reads back the same and is in order, that a name is free before it's given, and that a
group's blocks only go to its owner. Indexes and arithmetic that the compiler couldn't prove keep
their guards.
