# Reviews
Nothing below is still open. Bugs 1 to 4 and question 5 are mended. The owner has accepted the rest,
and README.md gives them as limits.

## 2027-01-08, of 5eeca6d
Three bugs. No call returned wrong bytes or panicked, and the spec's three rules held.

### What was tried
- About 2,400 drawn histories against a new model, with full disks, compression, caches of 1 to 256
  groups, names of 6 KB, links, handles, replacements, failing reads and power cuts.
- About 1,600 more with zeroed blocks, sectors, groups and listings, and discards.
- 300 histories of unlinked files of up to 96 KiB. A replacement always read a regrouped folder in
  one request.
- Matches at each offset around 32 KiB, repetitive phrases of 200 KB, bytes that aren't UTF-8, and
  offsets, limits and caches of 2^56.
- 200,000 files, a file linked in 4,000 folders, a volume inside another, formatting over an old
  journal, and images that are cut short.

### Bugs
**1. A write that fails, a discard or a rename destroys a linked file's last sound copy.**
Format 8 MiB, and make `old` and `eu`. Write `old/a.po` as `gorde aldaketak`, link it as `eu/a.po`,
and write `eu/b.po` as `gorde`. Regroup and unmount. Zero the 512 bytes from 131,072, which hold
`old`'s file and listing. Mount, and open `eu/a.po`. `scan("eu")` gives both files whole. Now do any
one of these:

| Call | Its result |
|-|-|
| `write_at(handle, 15, "!")`, or `resize(handle, 5)` | `damaged` |
| `discard_listing("old")` | Succeeds |
| `rename("eu/a.po", "eu/c.po")` | Succeeds |

- Right: `scan("eu")` still gives `gorde aldaketak`. By NOTES.md, a refused call changes nothing
  (rule 7), and only a discard gives up data, and harms nothing else (rule 10). README.md says that a
  discard keeps files that have a name elsewhere.
- Seen: `scan("eu")` fails with `damaged`, also after a new mount, and no call gives the text again.
  `regroup` fails with `damaged` too, even after the discard.
- If only one bit of the original is flipped, the write, the resize and the rename do the same, and
  so does `remove("old/a.po")`. `search("eu", "gorde")` gave both names before, and now fails.

**2. After a passing read failure, the next search takes thousands of requests.**
Format 256 MiB. Make `p0` to `p9` in turn, each with the files `0.po` to `4999.po`. File N is
`msgid "Message N"\nmsgstr "N. artxiboa"\n`, repeated and cut to 550 bytes. Regroup, unmount and
mount. Have the device fail every read during one `search_tree("/", "artxibo")`. Then let it work
again, and repeat the search.

- Right: about the 2 requests that it takes with no failure. The disk is healthy and regrouped
  (rule 5), and NOTES.md says that "a failed read fails only its own call".
- Seen: **9,110 requests**, which is over 90 s on the month's disk. With files of random bytes it's
  30,028, or 5 minutes, in place of 10. A failed `search("p0", "artxibo")` likewise makes the next
  take 911 requests in place of 1.

**3. Replacing a term in a folder of links gives `no_space` with 3 MiB free.**
Format 32 MiB, and make `all`. For N from 0 to 299, make `pN`, write `pN/eu.po` as `artxiboa`, and
link it as `all/N.po`. Regroup, unmount and mount. Replace `artxibo` with `fitxategi` in `all`.

- Right: the 300 names. The new contents are 3,000 bytes, or 150 KiB in whole blocks. README.md says
  that it can need up to twice that, and NOTES.md that it fails if there's no room for them.
- Seen: `no_space`. Straight after that, `write_file` changes all 300 files with no sync between
  them, and a new file of 3 MiB of random bytes fits as well.

### For the owner to decide
Each was tried, and could hurt a user, though it may be deliberate.
1. **Should a replacement be refused where editing by hand works?** On 8 MiB with 5,000 regrouped
   files of 550 bytes, replacing `artxibo` with the shorter `agiri` gives `no_space`. Writing each
   file in turn succeeds. That's the price of changing all or none.
2. **Should one damaged file stop a replacement?** It does, even if that file never had the phrase,
   and the error doesn't name it.
3. **Should the catalog be kept out of the codebook's sectors?** On all five volumes tried, it shared
   a 4 KiB sector with the end of a copy of the codebook. With that sector zeroed, neither kind of
   mount works. The earlier ticket left that sector out, but rule 9 of NOTES.md doesn't.
4. **Should regrouping keep a tree together?** A volume's only tree, of 300 folders of 30 files, is
   searched in 1 request and 0.4 s. After 30 days of about 20 saves and moves, and a regrouping on
   each, it takes 60 requests and 1 s. README.md only warns of other trees and large files.
5. **Should the example of a device lock its file?** Nothing stops or warns of two mounts of one
   disk. 22 runs of demo/image_file.stet, 20 of them at once, left 6 lines and gave no error.

Two limits that the owner has accepted are still as stated. Losing both copies of a block of the
journal's last record loses that sync unreported, and losing the first 32 KiB gives `not_formatted`.

### What's called proved
These six slips, made together in a scratch copy, left all 292 claims proved. The tests weren't run
on them. README.md now says that each of these jobs is only tested.
- `rename` moves a file to a name that it wasn't given.
- Releasing a file loses count of the others that share its block.
- The journal doesn't note where a record ends, so a later one goes over it.
- A journal that's too long for the first read is taken for an empty one.
- `discard_listing` discards a healthy listing, without trying to read it.
- `replace_in_folder` counts room for half of each file's size.

The claim that a failed replacement changes nothing only covers records that were loaded before the
call. Just after a mount, that's none of the folder's unlinked files. README.md now says that too.

## 2027-01-08, a second review, of 1457918
Two new bugs, and another way into bug 1. The numbers go on from the review above, whose bugs aren't
fixed yet. No call returned wrong bytes or panicked.

### What was tried
- About 7,000 drawn histories of 14 mounts each, with torn writes, failed flushes, a disk that
  grows, and remounts with and without a power cut. No synced call was lost, and none was half done.
- About 1,350 more, starting from 18 full disks that the code of versions 1 to 3 wrote.
- About 2,800 histories of crowded disks with links and files cut short. Calling `regroup_folder`
  until none was waiting always ended, and rule 8 of NOTES.md held.
- Regrouping full disks of up to 256 MiB, 111,000 files and 1,000 folders, and a sparse disk of 4 TB.
- `any_case` on each of the 2,905 characters that have a case. It agreed with Python's tables on all
  those that Python knows.

### Bugs
**1, again. A refused write of another file destroys a linked file's last sound copy.**
Make the volume of bug 1, but only flip the lowest bit of byte 131,072, which starts the original.
Mount. `search("eu", "gorde")` gives `a.po` and `b.po`. Now write `f0`, `f1` and so on in the root,
each of 32 KiB, until one gives `no_space`, as `f234` does.

- Right: `scan("eu")` still gives both files, by rules 7 and 10. The refused call named neither.
- Seen: the search works up to that call. After it, `scan("eu")` fails with `damaged`, also after an
  unmount and a mount.

**4. The room that copies of linked files take isn't given back, so the disk is full too early.**
Format 32 MiB. Make `review`, and then `eu`. For N from 0 to 399, write `eu/N.po` as 20,000 random
bytes, link it as `review/N.po`, and write `review/N.txt` as 5,000 random bytes. Regroup, unmount
and mount. Write new files of 1 MiB of random bytes in the root, until one is refused.

- Right: 16 fit, as they do with no regrouping, or if `eu` is made before `review`. NOTES.md says
  that copies are "given up when a call needs their room".
- Seen: **12 fit**, and one file of 15 MiB is refused too. Only `/` is waiting, and after `regroup`
  and a new mount no more fit. `regroup_folder("review")` frees the room, but nothing says to call it.
- With N up to 1,999, and 4,000 bytes of bug 2's text in each file, 21 fit, against 27 if `eu` is
  made first. There `regroup_folder("review")` doesn't make room for another either.
- Twelve of the drawn checks also ended with under three quarters of the room that a new volume has
  for the same files. All had many links.

**5. One unreadable block in the journal makes a mount take 10,886 requests.**
Format 64 MiB, and make `eu`. For N from 0 to 299, write `eu/N.po` as bug 2's 550 bytes, and sync.
Abandon. Have the device fail each read that includes block 4,297, which is in a record. Mount.

- Right: seconds. NOTES.md says that "one bad block there is harmless". With that block zeroed, or
  sound, the mount takes 6 requests. A power cut and a bad sector are what an old laptop gets.
- Seen: all 300 files are there, but after **10,886 requests**, which is 109 s on the month's disk.
- An unreadable block 8,000, which nothing was ever written to, costs 8,198 requests. On a sound
  disk that fails just the mount's sixth read, once, it's 8,197.

### For the owner to decide
6. **Should `discard_listing` tell a passing failure from damage?** On a sound folder of 100 files,
   with just the next two reads failing, it succeeds, and after an unmount all 100 are gone. NOTES.md
   lets it take a listing "that the device won't read". A program that discards whenever `list`
   fails would lose a folder to a loose cable.
7. **Should regrouping pack a folder that has filled the disk?** On 16 MiB, 13,665 files of 550 bytes
   of text fit in one folder. `regroup` then succeeds, and makes room for none. If it's called after
   every 1,000 files, 41,245 fit. README.md says that packing needs room for a second copy, but not
   that waiting until the disk is full can cost two thirds of it.
