# Notes

## Open questions about the spec
None.

## Rules that must always hold
1. I read back what I wrote, under any of the file's names. If the disk damaged it, I'm told so.
2. Once regrouping finishes, a group holds data for only one folder.
3. A file's record is embedded exactly when the file has one name.
4. My open handle keeps working when a rename or a new link moves the record. It only ever reaches
   the file that I opened with it, and any other mount or volume refuses it with `closed_handle`.
5. Listing a folder with sizes, or searching all of it, takes very few device requests. So does
   searching a tree whose folders lie together, in whatever order they were made. A tree that's
   spread among others may take a request for each folder.
6. After a power cut I find all that I synced, and no call is half done.
7. A call that's refused changes nothing, and I can always remove files from a full disk and sync.
8. Regrouping only gives `no_space` if my files wouldn't fit in their own folders with 4 groups to
   spare, and then it costs me no more room than that. README.md says how they're counted.
9. One bad sector in the codebook loses no file, unless it also holds part of the catalog. Losing
   such a sector loses the volume.
10. Only a call that says it discards gives up my data, and it harms nothing else, even through a
    power cut.
11. With no limit, every file that I asked `search_tree` to search gives exactly its matching lines,
    or it or its folder is listed as skipped. Nothing is missed silently.
12. On a healthy disk its answer depends only on names and contents, never on regrouping, the cache
    or a remount.
13. Searching never writes to the disk, and never gives up damaged data.
14. After a replacement, each match has been replaced exactly once, and every other byte is as it
    was. That holds however many names the file has in the folder.
15. A replacement doesn't rewrite a file that doesn't have the phrase, or has no name in that folder.
16. While any copy of my file is sound, I only lose its text by changing or removing that file. A
    block that the device won't read counts as damaged.
17. Copies that are only for speed give way when I need their room. They may still cost two groups
    for each folder that has them.
18. A read failure that has passed doesn't slow my later calls. A listing, scan or search then takes
    no more requests than it would just after a mount.

## Other rules
- A file that has names in several folders is kept with its oldest remaining name. If it fits in one
  piece, regrouping gives each of its other folders a copy, which only searches and scans read.
- Before a linked file's copies are dropped, its original is read from the disk, unless the whole
  file is being overwritten. If it's damaged, a sound copy takes its place under every name, and the
  oldest name's folder waits to be regrouped. A call that's then refused may have done that too.
- If no copy is sound, one that the device won't read is kept in place of a garbled original.
- A file is small if it's under 96 KiB. A larger one has whole groups to itself, and only its last
  part is kept with the folder's small files.
- Folders have no embedded records. Their tree is read at the mount, so a path costs no requests.
- Regrouping only happens when the program asks for it. Nothing runs in the background.
- Paths start at the root, and extra slashes are ignored. `.` and `..` are refused. Names have no
  length limit. Names and searches compare bytes, so Unicode form matters, and so does case unless
  `search_tree` is asked for any case.
- A phrase is bytes. One that isn't UTF-8 matches just those bytes, and in any case matches nothing.
- A CR at the very end of a file is part of its last line, since no LF follows it.
- `search_tree` reads a linked file from its folder's copy, or else from the file itself. If neither
  can be read it skips that name, even if another folder has a sound copy.
- A folder whose listing can't be read is skipped whatever the name ending, since its names aren't
  known.
- `search_tree` aims for time. It only reads through a gap that the month's disk transfers in the
  time of a request, which is 250 KiB. Between one folder's own groups it passes up to 8 whole
  groups, as `search` does, so that a regrouped folder is still one request.
- A replacement changes all of its files or none, by rules 6 and 7. So it fails if any file in the
  folder can't be read, or if there's no free room for all the new contents beside the old. Free
  blocks in the groups that the files' folders have count as room, as they do for a write. Neither
  uses a group that holds only copies.
- A replacement reads a linked file as `search` does, so the folder's sound copy can stand in for a
  damaged original.
- Replacing a phrase with itself rewrites the files that have it, as writing the same bytes would.
- A renamed file replaces a file at its new name, even if that's another of its own names. A renamed
  folder replaces nothing. Folders can't be linked.
- `write_file` changes the file that's there, so its other names and its handles see the change.
- A file that loses its last name while it's open lasts until its last close, or the next mount.
- A call that needs the room of something removed syncs first, even if it's then refused, so changes
  can be durable early.
- Overwriting needs free room, even if the file doesn't grow. Cutting a file short with `resize`, or
  a rename to a name that's no longer, needs none.
- Changing a linked file, or moving or removing one of its names, puts all of its folders in
  `folders_to_regroup`.
- Regrouping fails if it has no room for a moved file, or can't read something that it has to move.
  `regroup` first does every other folder and syncs, so only those it couldn't do stay waiting.
- When room is short, regrouping any folder brings all moved files home, and closes up holes in any
  folder, which is then waiting until it's regrouped too. If they don't all fit, it only does the
  folders that cost no room.
- Regrouping around damage takes the room that it needs, though groups that hold a damaged file, or
  a file of a damaged folder, don't come free until that's removed or discarded.
- Regrouping also rewrites any small folders that lie just between the changed ones. A damaged file
  that needn't move is left where it is.
- Room that removals leave inside a group only counts as free after regrouping. If there's no room
  to rewrite the folder, that moves its last files into its first holes.
- If no run of free groups would hold a scattered folder, regrouping it also moves the files of
  other waiting folders aside. It's left scattered if it's larger than the free room, or if that's
  too broken up. It's then no longer listed as waiting, but `regroup_folder` tries it again.
- The journal takes up to 4 MiB, and no more than a 16th of the disk. Copies of linked files are
  only made while a quarter of the disk is free. Both are given up when a call needs their room.
  `regroup` makes missing copies once there's room, though their folders aren't listed as waiting.
- Regrouping packs and compresses a folder whenever it would without copies. It leaves them out or
  gives them all up for that, and uses the room that they left even if it's in several stretches.
- On a volume that an earlier package wrote, copies may lie among a folder's files. Their room comes
  back at the next `regroup`, or `regroup_folder` of that folder, though it isn't listed as waiting.
- If a volume wasn't unmounted, its journal is read at the next mount. One bad block there is
  harmless. More damage is harmless or fails the mount, with one exception: damage that starts
  inside the last record, and takes both copies of a block, can be just what a power cut leaves.
  That one sync is then lost unreported, as an exception to rules 1 and 6, since telling the two
  apart would double each sync's time. The loss of an aligned sector or group never looks so.
- Up to a group's worth of the journal may be unreadable, where it's clear of the records and of the
  next one's place. Unreadable blocks alone never lose a sync unreported.
- `discard_listing` takes a listing that's garbled or that the device won't read, and refuses any
  other with `not_damaged`. It reads every other listing, and is durable at the next sync.
- While another folder's listing can't be read, the room of discarded files only comes back where it
  can't be that folder's, which is nowhere if that folder is waiting. The rest comes back once that
  listing is discarded too, or a regrouping can read it.
- `mount_discarding_damage` says that it met damage just when `mount` would refuse the journal,
  whether its blocks are garbled or unreadable. The next sync or unmount makes the loss final, even
  if nothing has changed. Until then the disk is as it was, and `mount` still refuses it.
- The journal of a version 2 volume is read as it was then, so damage can cut it short unreported.
- If a mount finds a copy of the codebook damaged, unreadable or missing, the next regrouping that
  has room for it makes another, even if no folder is waiting.
- If a mount finds the two headers unequal, or can't read one, the first write, sync or unmount
  rewrites that one, even if nothing has changed. `abandon` never writes.
- After a failed write or flush, calls fail with `stopped` until the volume is abandoned and mounted
  again. A failed read fails only its own call.
- A disk that has grown is mounted with its new room. One that has lost a group is `damaged`.
