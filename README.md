# folderfs
This Stet package is a file system for thousands of small files on a slow disk, such as the message
files that translators search on an old laptop. Each file's record sits beside its name, and a
folder's small files are gathered in groups of blocks that are read together. So a folder of 5,000
files is listed with sizes, or searched, in **one device request**.

## An example
This program, demo/glossary.stet, searches 5,002 files in two folders and then replaces a term:

```stet
// Finds an old term in a tree of message files, and replaces it in one folder.

import folderfs { SearchOptions, SimulatedDisk }

fn main() {
  var volume = folderfs.format(SimulatedDisk.new(16 << 20))
  volume.make_folder("eu")
  volume.make_folder("eu/gtk")
  for number in 0..5000 { volume.write_file("eu/{number}.po", "{number}. mezua\n") }
  volume.write_file("eu/open.po", "Open file\nIreki artxiboa\n")
  volume.write_file("eu/gtk/menu.po", "Artxiboa\n")
  volume.regroup()

  volume = folderfs.mount(volume.unmount())  // Now nothing is cached.
  before = volume.device().traffic
  found = volume.search_tree("eu", "artxibo", SearchOptions { any_case: true })
  for hit in found.hits {
    Console.print("{hit.path}:{hit.line_number}: {hit.line.utf8_lossy()}")
  }

  for path in found.skipped { Console.print("Couldn't read {path}") }
  Console.print("Read requests: {volume.device().traffic.since(before).reads}")

  names = volume.replace_in_folder("eu", "artxibo", "fitxategi")
  volume.sync()
  Console.print("Changed: {names.join(", ")}")
}
```

Run it from this folder with `stet run demo/glossary.stet`. It prints:

```text
/eu/gtk/menu.po:1: Artxiboa
/eu/open.po:2: Ireki artxiboa
Read requests: 2
Changed: open.po
```

To use the package in your own program, run `stet add PATH/TO/THIS/FOLDER local/folderfs`, and
import `local/folderfs`. Write `may use Random` below its entry in your package.stet, since each
mount draws a number to tell its handles from another's. demo/main.stet shows moves, links and
handles, and demo/image_file.stet shows how to implement `Device` for a disk of your own.

## The calls
Calls fail with a `folderfs.Error`, whose cases are in src/errors.stet. NOTES.md has the finer
rules.

| Call | What it does |
|-|-|
| `format`, `mount` | They make or open a `Volume`. `Options` sets the size of its cache. |
| `sync`, `unmount`, `abandon` | The first two make all changes durable, and the last two return the disk. |
| `make_folder`, `remove_folder`, `list`, `kind_of` | They work on folders, and say what a path names. |
| `write_file`, `read_file`, `remove`, `rename`, `link` | They work on whole files and their names. `rename` also moves folders. |
| `open`, `read_at`, `write_at`, `resize`, `size_of`, `close` | They work through a handle, which survives renames, links and removal. |
| `search`, `scan` | They name the files directly in a folder that contain some bytes, or visit each with its contents. |
| `search_tree` | It finds the matching lines in a folder and all below it. |
| `replace_in_folder` | It replaces a phrase in the files that are directly in a folder. |
| `regroup` | It brings moved files home, and packs and compresses what has changed. Nothing runs in the background, so call it when you're idle. |
| `folders_to_regroup`, `regroup_folder` | They do that for one waiting folder at a time. |
| `details` | It says whether a file's record is embedded, and which groups hold its data. |
| `discard_listing` | It gives up the files of a folder whose listing can't be read. Subfolders stay, and so do files that are open or have a name elsewhere. |
| `mount_discarding_damage` | It mounts a volume whose journal is damaged, without the syncs from the damage on. |

**`search_tree`** gives a `Hit` for each matching line, in which `line[start..end]` is the first
match. A line ends at LF, and comes without that or one CR before it. Hits are sorted by their
paths' bytes and then by line, and a linked file gives them under each name. Unsynced changes count.
Always look at `skipped`, which has each file and each folder's listing that couldn't be read. Such
a folder's subfolders are still searched.

Its options are off by default. `any_case` uses Unicode's simple case folding, so accents still
matter. `name_ending` chooses among files, and not folders. `limit` keeps the first hits, and
doesn't change `total` or `skipped`.

**`replace_in_folder`** compares bytes exactly, and replaces matches from left to right without
searching the new bytes. It changes all the matching files or none, and returns their sorted names.
Both calls refuse a phrase that's empty, or holds CR or LF, with `invalid_phrase`.

## How it's stored
- A **group** is 64 blocks of 512 bytes, and its blocks are only handed out to one folder.
- A file is a list of checksummed **pieces** of up to 32 KiB. Regrouping packs them end to end. Once
  it has met a megabyte of text, it also compresses them with a **codebook**, which is stored twice.
- A folder's **listing** has its files' names and records. It's *loaded* once a call has read it.
- A linked file is kept with its oldest name. If it's one piece, regrouping gives each of its other
  folders a **copy**. A file is **rescued** when a copy takes the place of its damaged original.
- The **catalog** has the tree of folders, each group's owner, and the **shared table** of records
  that have several names.
- A **commit** writes a new catalog, and points two **headers** at it. A small sync just adds a
  record to the **journal**. Nothing that a mount needs is written over, apart from one header at a
  time, so a power cut needs no repair.

Start reading at folderfs.stet. Below the calls, src/tree.stet keeps the names and records, and
src/store.stet keeps the bytes.

This is version 4 of the format. An earlier volume still mounts. Its first commit makes it version
4, which older packages take for `not_formatted`.

## Speed
test/month.stet runs a month of translators' work on 69,000 files, on a disk that takes 10 ms for a
request and transfers 25 MB a second. The month takes 10,824 requests and 151 s of the disk's time.
Saving and syncing 9,000 files takes 9,241 of those requests, and listing and searching 200 folders
on each of 30 days takes 481. It needs about 30 MiB of memory, of which the cache is 16 MiB.

In test/scale.stet, a regrouped folder of 100,000 very short files is listed or searched in one
request, and a tree of 2,000 folders in four.

## Limits
### What can lose data
- **A disk must have one mount at a time, and your program has to see to that.** Two mounts lose
  each other's synced writes with no error. demo/image_file.stet locks its file.
- **After `device_failed`, check the device before you discard.** `discard_listing` can't tell a
  passing read failure from a lasting one.
- **`not_formatted` can mean a damaged volume,** so don't format a disk just for that. Both headers
  are in the first 32 KiB, and a disk that has lost them looks blank.
- Losing a sector that holds part of the catalog loses the volume, even if the codebook shares that
  sector. So does damage to both copies of the codebook.
- Damage is reported, but only a header, a copy of the codebook, or a linked file that's about to
  lose its copies is repaired. A bad block loses every other file that's in it, and a damaged
  listing loses its folder's files.
- If no copy of a damaged file can be read just when its copies are dropped, the wrong one may be
  kept.
- If a volume wasn't unmounted, two bad blocks in the journal can lose the syncs from there on. Only
  `mount_discarding_damage` then mounts it.
- Damage that starts inside the journal's last record, and garbles both copies of a block, can look
  just like a power cut. That one sync is then lost unreported, since telling the two apart would
  double each sync's time. The loss of an aligned sector or group never looks so, and nor do
  unreadable blocks.
- Damage can cut the journal of a version 2 volume short unreported.

### Room
- Each file takes whole blocks until it's regrouped, and each folder that has files takes a group.
- A reserve lets syncs and removals always fit. It's about 400 KiB, 0.25% of the disk, 64 KiB for
  each folder, and 128 bytes and four times its length for each name.
- Regrouping may need 4 groups (128 KiB) to spare, beside the reserve, the codebook and the files as
  they're stored. It splits no piece and doesn't search for the best order, so files of 9 to 20 KB
  can need a few percent more.
- A folder is only packed and compressed whole if there's room for a second copy of it, so regroup
  while you fill a disk. A scattered folder stays so if the free room is too small or broken up.
- Copies may cost two groups for each folder that has them, even once they've given way. On a volume
  that an earlier package wrote, their room may wait until that folder or the whole volume is
  regrouped, though the folder isn't listed as waiting.
- A `regroup` that fails for damage has still taken the room to do the other folders. Groups that
  hold a damaged file, or a damaged folder's, only come free once that's removed or discarded.

### Replacing
- A replacement needs room for all the new contents, uncompressed and in whole blocks, beside the
  old. Free blocks in the groups of the files' folders count. A mix of sizes can need up to twice
  its room, so a replacement may be refused where editing each file wouldn't be.
- One damaged file stops it, even one that never had the phrase. `search_tree` names that file in
  `skipped`.

### Requests
- A search takes more requests for large files, for files that were moved in or linked since the
  last regrouping, for a linked file of over 32 KiB that's kept elsewhere, and for a folder that's
  scattered or holds over 8 MiB. A replacement takes as many, but may read the matching files again
  if the folder doesn't fit in the cache.
- A tree that's spread among other trees or large files may take a request for each folder.
  Regrouping doesn't bring a tree together, so one of 300 folders went from 1 request to 60 in a
  month of edits.
- A search asks again for an unreadable block once for each file in it. One unreadable group cost a
  tree search 626 failed requests.
- An unreadable block in the journal can cost a mount a request for each of the journal's blocks.
- If a file has copies, renaming, removing or partly writing it takes a request to check its
  original. If that's damaged, it takes one more for each copy that it tries.
- The first small sync of a mount starts the journal, and its unmount then takes another commit.

### Time and memory
- A commit rewrites the whole catalog, and each listing of which over an eighth has changed.
- Loaded listings stay in memory, and `search_tree` loads all of its tree's. It also holds the whole
  line that it's reading, and up to three times its limit of hits. A replacement holds all the
  matching files, and the new contents of one.
- Two jobs take time that grows with the square of their size. Writing 40,000 files of 17 KB to one
  folder takes 7 s, and removing 40,000 names of one file takes 2 s.

### Trust
- Mount only images that you trust. A forged one with valid checksums may cause a panic.
- Another mount mistakes a handle for its own with a chance of one in 2^62 for each that it has
  open.

## What's proved, and what's only tested
`stet prove --thorough` proves the claims, and `stet test --thorough --scripts` runs the tests. The
proofs are about what a volume holds in memory, after calls that don't panic. It's only tested that
this reaches the disk and reads back the same. Where a rule is proved of a *step* inside a call,
it's only tested that the call takes that step on the right file. So is looking up paths, and when a
call is refused.

### The spec's three rules
The first two are proved of every call, as long as what's read from the disk agrees with what's in
memory. If a discard leaves a file's only name in another unreadable folder, they're only tested
until the next mount.

- **A record is embedded exactly when it has one name.** This is proved for the names in loaded
  listings and in the shared table.
- **Open handles keep working.** It's proved that a handle leads to the same record as its file's
  names, and that only `close` closes it. Only a write, a replacement, a resize, a close or
  regrouping changes that record, unless that very file is rescued. Calls that only read, open,
  close or sync rescue none. It's only tested that the right bytes are read, written and moved, and
  that another mount's handles are refused.
- **A group holds data for only one folder once regrouping finishes.** Each regrouping checks this
  for the folders that it was to do, and panics if it's false. It's proved that the check misses no
  file, that no folder is waiting after `regroup` succeeds, and that the steps that change a file or
  its names leave its folder waiting. It's only tested that the check never fails, and that other
  folders, listings, copies and whole-group pieces are where they should be.

### Other rules
The proofs about journals leave out those of version 2.

| Subject | This is proved | This is only tested |
|-|-|-|
| Names | The steps that rename, link, remove or write change only the names or the record that they're given. They only give up a file that has no name or handle left. | Giving up a file frees no block that another shares. |
| Room | The steps that store or move a piece put it over no block that's marked as in use or as kept for the last commit. A new piece goes in a group of its owner's, or has one to itself. | The right blocks are marked, and a commit is durable before the marks change. Regrouping gives room back, and only runs out as the limits say. |
| The journal | If checksums catch all damage, the step that finds records either refuses them, or finds every durable one but perhaps the last. One bad block in a record is harmless. An unmount leaves no journal. | No record is written over another, and a mount reads and replays them all. |
| Discarding | A loaded listing is never discarded. The step that salvages a journal skips no record. | No other healthy listing is discarded, the right files go, and the loss is final. |
| Compression | Expanding any bytes ends without a panic. | Either copy of the codebook is enough. Each piece is also checked as it's compressed. |
| Copies | The step that changes a file drops all its copies, and keeps them if it fails. The step that rescues a file gives it one of its own copies, and changes no other record. | A copy has the file's bytes, a sound one is picked before any are dropped, and their room comes back. |
| `search_tree` | It frees no block, and never writes to a `SimulatedDisk`. It returns as many hits as it counted, up to the limit. | It finds the right lines in order, lists what it skips, and writes to no other device. |
| Replacing | If it finds nothing, or fails without stopping the volume, it changes no record that was already loaded, but for files that it rescued. Its writing step changes only the files that it's given, never syncs, and only fails if the volume stops. | The right files get the right bytes once, and it asks for the right room. A failed call that first loads the folder changes nothing either. |

### The tests
All the rules in NOTES.md are tested, and all counts of requests are only tested. The files
drawn_*.tests compare random calls with the plain model in model.tests, through full disks, power
cuts, failed reads and damage. Other tests draw histories to count requests and room, and
old_volumes.tests reads and changes volumes of versions 1 to 3.
