# folderfs
A file system for many small files on a slow disk, as a Stet package. Each file's record sits beside
its name, and a folder's small files are gathered in aligned groups of blocks that are read together.
So a regrouped folder of 5,000 message files is listed with sizes, or searched, in **one device
request**.

## Using it
Add it with `stet add PATH/TO/THIS/FOLDER local/folderfs`.

```stet
import local/folderfs { SimulatedDisk }

fn main() {
  var volume = folderfs.format(SimulatedDisk.new(16 << 20))
  volume.make_folder("eu")
  for number in 0..5000 { volume.write_file("eu/{number}.po", "{number}. mezua") }
  volume.regroup()

  volume = folderfs.mount(volume.unmount())  // Now nothing is cached.
  before = volume.device().traffic
  names = volume.search("eu", "4999. mezua")
  reads = volume.device().traffic.since(before).reads
  Console.print("Found {names.join(", ")} in {reads} request")  // Found 4999.po in 1 request
}
```

demo/main.stet goes on to moves, links and handles. For a disk of your own, implement the four
members of `Device`, as demo/image_file.stet does for a file.

| Call | What it does |
|-|-|
| `format(disk)`, `mount(disk)` | Make or open a `Volume`, which has the calls below. `Options` sets the cache's size. |
| `sync`, `unmount`, `abandon` | Make all changes durable; sync and return the disk; return it without syncing. |
| `make_folder`, `remove_folder`, `kind_of` | Make a folder; remove an empty one; say what a path names. |
| `list` | Return a folder's names and sizes. |
| `search`, `scan` | Name a folder's files that contain some bytes; visit each with its contents. Neither enters subfolders. |
| `write_file`, `read_file`, `remove` | Work on whole files. |
| `rename`, `link` | Move a file or a folder; give a file another name. |
| `open`, `read_at`, `write_at`, `resize`, `size_of`, `close` | Work through a handle, which survives renames, links and removal. |
| `regroup` | Bring moved files into their new folder's groups, and pack and compress what has changed. Call it when idle. |
| `folders_to_regroup`, `regroup_folder` | Do that one folder at a time. |
| `details` | Say whether a file's record is embedded, and which groups hold its data. |

Calls fail with a `folderfs.Error`, whose cases are in src/errors.stet.

## How it's stored
- A **group** is 64 blocks of 512 bytes. Its blocks are only handed out to one folder.
- A file is a list of checksummed **pieces** of 32 KiB, and a shorter last one. A piece is written
  in whole blocks, and regrouping packs it end to end with the folder's others.
- Regrouping also compresses each piece by itself, with the volume's **codebook** of common strings.
  That's trained once, when a megabyte of text is first regrouped together. Real Spanish message
  files shrink to about a quarter.
- A folder's **listing** has its files' names and records. Regrouping keeps it beside their data.
- The **catalog** has the tree of folders, each group's owner, the **shared table** of records that
  have several names, and each listing's few latest changes. It's read when the volume is mounted.
- A **commit** writes a new catalog, and points the two copies of the **header** at it. Between
  commits, a small sync just adds a record to the **journal**, in one request.
- Nothing that a mount would need is written over, apart from one header at a time. So a power cut
  needs no repair.

The calls are in the .stet files at the top. Below them, src/tree.stet keeps the names and records,
and src/store.stet keeps the bytes.

This is version 3 of the format. A volume of an earlier version still mounts, and its first commit
makes it version 3, which the older packages take for `not_formatted`.

## Speed
test/month.stet runs a month of translators' work on 69,000 files, as TICKET.md describes it. Its
disk takes 10 ms for a request and transfers 25 MB a second. The times include the processor's 9 s.

| Part of the month | Requests | Time |
|-|-|-|
| Fill the volume and regroup it | 131 | 12.8 s |
| Mount it, 30 times | 120 | 1.6 s |
| List and search 200 folders, 30 times | 482 | 26.5 s |
| Search a large folder again, 1,500 times | 0 | 2.7 s |
| Read, save and sync a file, 9,000 times | 9,199 | 95.1 s |
| Move, link, remove, regroup and unmount, 30 times | 618 | 16.6 s |
| **All** | **10,550** | **155.3 s** |

It takes about 29 MiB of memory beside the disk's image, of which the default cache is 16 MiB.
Before tuning, it took 1,621 s and 47 MiB. Its made-up text shrinks to a fifth, and then just fits
in the cache. With real Spanish messages the month takes 178 s, and with random bytes 488 s. If the
folders are filled in turns, it takes 203 s.

These are read requests after a fresh mount, for the very short files of test/scale.stet. The times
only show the processor's share.

| One regrouped folder | List with sizes | Search | `read_file` on each, in the order written |
|-|-|-|-|
| 5,000 files | 1 request, 1 ms | 1 request, 1 ms | 4 requests, 2 ms |
| 100,000 files | 1 request, 10 ms | 1 request, 17 ms | 51 requests, 59 ms |

A search takes more for files that were moved in or linked since the last regrouping, for large
files, and for a folder that holds over 8 MiB. The first small sync of a mount starts the journal,
which is wasted on a program that syncs only once: it takes about a fifth longer than before tuning.

## Limits
- Each file takes whole blocks until it's regrouped, and each folder that has files takes at least a
  group.
- A reserve is kept so that syncs and removals always fit: about 400 KiB, 0.25% of the disk, 64 KiB
  for each folder, and 128 bytes and four times its length for each name.
- A commit rewrites the catalog whole, and each listing of which over an eighth has changed. Loaded
  listings stay in memory.
- Damage is reported, but not repaired. A bad block loses each file that's in it, which after
  regrouping can be several. A damaged listing loses its folder's files, and a damaged catalog or
  codebook loses the volume.
- Mount only images that you trust. One that's forged, with valid checksums, may cause a panic.

## What's proved, and what's tested
**Proved:**
- No row of the shared table ever has exactly one name. Taking a name from a row leaves its record
  unchanged, and gives the record back just when one name is left. That the rows agree with the
  folders' listings is only tested.
- When room is found in a group for a newly written piece, it's inside that group and overlaps no
  block that's marked as taken. That the marks are right, that room is found whenever there is some,
  and where regrouping packs pieces, is only tested.

**Tested:** all the rules in NOTES.md, including the spec's three: one folder to a group after
regrouping, a record embedded exactly when it has one name, and handles that follow it. rules.tests
compares random calls with a plain model, also with compression, full disks, power cuts, failed
reads and flipped bits. The month's answers are compared with those from before tuning, and a volume
of version 1 is read and changed. Request counts are tested on examples.

**Checked at run time:** each piece's checksum when it's read, that each piece that's compressed
expands to the same bytes, and that a group's blocks only go to its owner. Indexes and arithmetic
that the compiler couldn't prove keep their guards.
