# Notes

## Open questions about the spec
None.

## Rules that must always hold
1. I read back what I wrote, under any of the file's names. If the disk damaged it, I'm told so.
2. Once regrouping finishes, a group holds data for only one folder.
3. A file's record is embedded exactly when the file has one name.
4. My open handle keeps working when a rename or a new link moves the record. It only ever reaches
   the file that I opened with it, and any other mount or volume refuses it with `closed_handle`.
5. Listing a folder with sizes, or searching all of it, takes very few device requests. So does
   searching a tree whose folders lie together, in whatever order they were made. After a read
   failure has passed, a listing, scan or search takes no more than it would just after a mount.
6. After a power cut I find all that I synced, and no call is half done. README.md's limits say
   what damage to the journal can cost, as an exception to this rule and to rule 1.
7. A call that's refused changes nothing, and I can always remove files from a full disk and sync.
8. Regrouping only gives `no_space` if my files wouldn't fit in their own folders with 4 groups to
   spare, counted as README.md says. Then it only does the folders that cost no room, and takes no
   more than those 4 groups.
9. One bad sector in the codebook loses no file, unless it also holds part of the catalog.
10. Only a call that says it discards gives up my data, and it harms nothing else, even through a
    power cut.
11. With no limit, every file that I asked `search_tree` to search gives exactly its matching lines,
    or it or its folder is listed as skipped. On a healthy disk the answer depends only on names
    and contents, never on regrouping, the cache or a remount.
12. Searching never writes to the disk, and never gives up damaged data.
13. A replacement replaces each match exactly once, however many names the file has in the folder.
    It changes no other byte, and rewrites no other file.
14. While any copy of my file is sound, I only lose its text by changing or removing that file. So
    before its copies are dropped, a sound one takes the place of a damaged original under every
    name, even if the call is then refused. A block that the device won't read counts as damaged,
    but if no copy is sound, such a one is kept over a garbled original.
15. Copies that are only for speed give way when I need their room, or when a folder could be packed
    and compressed without them. They may still cost two groups for each folder that has them.

## Other rules
### Names and files
- Paths start at the root, and extra slashes are ignored. `.` and `..` are refused. Names have no
  length limit. They're compared as bytes, so case and Unicode form matter.
- Folders have no embedded records. Their tree is read at the mount, so a path costs no requests.
- A renamed file replaces a file at its new name, even if that's another of its own names. A renamed
  folder replaces nothing. Folders can't be linked.
- `write_file` changes the file that's there, so its other names and its handles see the change.
- A file that loses its last name while it's open lasts until its last close, or the next mount.
- A file is small if it's under 96 KiB. A larger one has whole groups to itself, and only its last
  part is kept with the folder's small files.

### Searching and replacing
- A phrase is bytes. One that isn't UTF-8 matches just those bytes, and in any case matches nothing.
- A CR at the very end of a file is part of its last line, since no LF follows it.
- Scans, searches and replacements read a linked file from its folder's copy, or else from the
  original, and never from another folder's copy. Reading it by name or handle uses the original.
- A folder whose listing can't be read is skipped whatever the name ending, since its names aren't
  known.
- `search_tree` only reads through a gap that takes no longer than a request, which is 250 KiB.
  Between one folder's own groups it passes up to 8 whole groups, as `search` does.
- Replacing a phrase with itself rewrites the files that have it, as writing the same bytes would.

### Room
- A call that needs the room of something removed syncs first, even if it's then refused, so changes
  can be durable early. Room that removals leave inside a group only counts as free after
  regrouping.
- Overwriting needs free room, even if the file doesn't grow. Cutting a file short with `resize`, or
  a rename to a name that's no longer, needs none.
- The journal takes up to 4 MiB, and no more than a 16th of the disk. It gives way as copies do.
- Copies are only made while a quarter of the disk is free, and no file is written in a group that
  holds only copies.

### Regrouping
- Changing a linked file, or moving or removing one of its names, drops its copies and leaves all of
  its folders waiting. A rescue leaves the oldest name's folder waiting.
- Regrouping also does some work for which no folder is listed as waiting. It makes missing copies
  of linked files, and replaces a copy of the codebook that the mount found bad or missing, once
  there's room. It also rewrites any small folders that lie just between the changed ones.
- Regrouping fails if it has no room for a moved file, or can't read something that it has to move.
  `regroup` first does every other folder and syncs, so only those it couldn't do stay waiting. A
  damaged file that needn't move is left where it is.
- When room is short, regrouping any folder brings all moved files home, and may close up holes in
  any folder, which is then waiting. A folder that has no room to be rewritten has its last files
  moved into its first holes, or is packed where copies were, even if that's in several stretches.
- If no run of free groups would hold a scattered folder, the files of other waiting folders are
  moved aside. One that still stays scattered stops waiting, but `regroup_folder` tries it again.

### Damage
- If a volume wasn't unmounted, one bad block in its journal is harmless. So is up to a group of
  unreadable blocks that are clear of the records and of the next one's place.
- `mount_discarding_damage` says that it met damage just when `mount` would refuse the journal,
  whether its blocks are garbled or unreadable. The next sync or unmount makes the loss final, even
  if nothing has changed. Until then the disk is as it was, and `mount` still refuses it.
- `discard_listing` takes a listing that's garbled or that the device won't read, and refuses any
  other with `not_damaged`. It reads every other listing, and is durable at the next sync.
- While another folder's listing can't be read, the room of discarded files only comes back where it
  can't be that folder's, which is nowhere if that folder is waiting. The rest comes back once that
  listing is discarded too, or a regrouping can read it.
- If a mount finds the two headers unequal, or can't read one, the first write, sync or unmount
  rewrites that one, even if nothing has changed. `abandon` never writes.
- After a failed write or flush, calls fail with `stopped` until the volume is abandoned and mounted
  again. A failed read fails only its own call.
- A disk that has grown is mounted with its new room. One that has lost a group is `damaged`.
