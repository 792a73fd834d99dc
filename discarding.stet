// Giving up the files of a folder whose listing can't be read.

part of folderfs

// Leaves a folder with no files, if its listing is damaged or unreadable. Its subfolders stay, and
// so does any file that has a name elsewhere or an open handle. It needs no room.
//
// It can't tell a passing read failure from a lasting one. So after `device_failed`, check the
// device before you discard.
pub fn Volume.discard_listing(edit self, path: Str) fails Error {
  folder = @find_folder(path)
  @load_listing(folder) catch _ {}
  if @tree.listings.has(folder) { fail Error.not_damaged }
  @tree.salvage_listing(folder)
  @has_read_well = proof_only(@has_read_well and @tree.is_sound())
  @release_lost_files()
  @give_up_copies(@tree.copied_files_in(folder))
  for place in @tree.files_in(folder).map(file => Place { folder, name: file.name }) {
    if @tree.only_other_name(place) is some(other) and not @tree.listings.has(other.folder) {
      @tree.leave_to_unread_listing(place)
      @has_read_well = proof_only(false)  // The proofs know nothing of records that are carried.
    } else {
      @remove_name(place)
    }
  }
}

// Only a lost listing knew where its files were, so their blocks are those that nothing else has.
// While other listings can't be read, any blocks that may be theirs are left for a later call.
fn Volume.release_lost_files(edit self) {
  claim @keeps_handles(old self)

  if not @tree.has_lost_files { return }
  @load_listings(@tree.folders.keys())
  unread = @tree.folders.keys().filter(folder => not @tree.listings.has(folder))

  // A waiting folder's files may be anywhere.
  if unread.any(folder => @tree.to_regroup.has(folder)) { return }
  var spared = Set.of(unread.map(folder => Owner.folder(folder)))
  if unread.is_empty() { @tree.forget_lost_files() } else { spared.add(:one_piece) }
  for owner in @store.release_all_but(@tree.known_pieces(), spared) {
    @tree.note_other_edit()
    if owner is :folder(folder) and @tree.folders.has(folder) { @tree.mark_to_regroup(folder) }
  }
}
