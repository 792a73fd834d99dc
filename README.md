# folderfs
A file system for many small files on a slow disk, as a Stet package. Each file's record sits beside
its name, and a folder's small files are gathered in aligned groups of blocks that are read together.
So a regrouped folder of 5,000 message files is listed with sizes, or searched, in **one device
request**.

## Using it
Add it with `stet add PATH/TO/THIS/FOLDER local/folderfs`.

```stet
import local/folderfs { SimulatedDisk }

fn main() {
  var volume = folderfs.format(SimulatedDisk.new(16 << 20))
  volume.make_folder("eu")
  for number in 0..5000 { volume.write_file("eu/{number}.po", "{number}. mezua") }
  volume.regroup()

  volume = folderfs.mount(volume.unmount())  // Now nothing is cached.
  before = volume.device().traffic
  names = volume.search("eu", "4999. mezua")
  reads = volume.device().traffic.since(before).reads
  Console.print("Found {names.join(", ")} in {reads} request")  // Found 4999.po in 1 request
}
```

demo/main.stet goes on to moves, links and handles. For a disk of your own, implement the four
members of `Device`, as demo/image_file.stet does for a file.

| Call | What it does |
|-|-|
| `format(disk)`, `mount(disk)` | Make or open a `Volume`, which has the calls below. `Options` sets the cache's size. |
| `sync`, `unmount`, `abandon` | Make all changes durable; sync and return the disk; return it without syncing. |
| `make_folder`, `remove_folder`, `kind_of` | Make a folder; remove an empty one; say what a path names. |
| `list` | Return a folder's names and sizes. |
| `search`, `scan` | Name a folder's files that contain some bytes; visit each with its contents. Neither enters subfolders. |
| `write_file`, `read_file`, `remove` | Work on whole files. |
| `rename`, `link` | Move a file or a folder; give a file another name. |
| `open`, `read_at`, `write_at`, `resize`, `size_of`, `close` | Work through a handle, which survives renames, links and removal. |
| `regroup` | Bring moved files into their new folder's groups, and pack scattered folders. Call it when idle. |
| `folders_to_regroup`, `regroup_folder` | Do that one folder at a time. |
| `details` | Say whether a file's record is embedded, and which groups hold its data. |

Calls fail with a `folderfs.Error`, whose cases are in src/errors.stet.

## How it's stored
- A **group** is 64 blocks of 512 bytes. Its blocks are only handed out to one folder.
- A file is a list of checksummed **pieces**. Each fills a group, except the last, which shares one
  of the folder's groups. A small file is just that last piece.
- A folder's **listing** has its files' names and records. Regrouping keeps it beside their data.
- The **catalog** has the tree of folders, each group's owner, and the **shared table** of records
  that have several names. It's read when the volume is mounted.
- Nothing is written over until a later sync has replaced it, apart from the two copies of the
  **header**, which point to the catalog. So a power cut needs no repair.

The calls are in the .stet files at the top. Below them, src/tree.stet keeps the names and records,
and src/store.stet keeps the bytes.

## Speed
These are read requests after a fresh mount, with the default cache of 8 MiB, from test/scale.stet.
The times are on a disk in memory, so they only show the processor's share.

| One regrouped folder | List with sizes | Search | `read_file` on each, in the order written |
|-|-|-|-|
| 5,000 files | 1 request, 1 ms | 1 request, 2 ms | 80 requests, 2 ms |
| 100,000 files | 1 request, 19 ms | 8 requests, 50 ms | 1,565 requests, 55 ms |

A search takes more for files that were moved in since the last regrouping, for large files, and for
links to files in other folders. Writing to more folders in turn than the cache has groups takes
about a request for each file.

## Limits
- Each file takes whole blocks, and each folder that has files takes at least a group.
- A reserve is kept so that syncs and removals always fit: about 400 KiB, 0.25% of the disk, 64 KiB
  for each folder, and 128 bytes and four times its length for each name.
- A sync rewrites the catalog and each changed listing whole. Loaded listings stay in memory.
- Damage is reported, but not repaired. A damaged listing loses its folder's files, and a damaged
  catalog loses the volume.
- Mount only images that you trust. One that's forged, with valid checksums, may cause a panic.

## What's proved, and what's tested
**Proved:**
- No row of the shared table ever has exactly one name. Taking a name from a row leaves its record
  unchanged, and gives the record back just when one name is left. That the rows agree with the
  folders' listings is only tested.
- When room is found in a group, it's inside that group and overlaps no block that's marked as taken.
  That the marks are right, and that room is found whenever there is some, is only tested.

**Tested:** all the rules in NOTES.md, including the spec's three: one folder to a group after
regrouping, a record embedded exactly when it has one name, and handles that follow it. rules.tests
compares random calls with a plain model, also with full disks, power cuts, failed reads and flipped
bits. Request counts are tested on examples.

**Checked at run time:** each piece's checksum when it's read, and that a group's blocks only go to
its owner. Indexes and arithmetic that the compiler couldn't prove keep their guards.
