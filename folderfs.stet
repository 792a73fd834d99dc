// A file system that keeps each file's record beside its name, and a folder's small files together,
// so that a whole folder can be listed or searched in very few device requests.
//
// This file has the volume, and how one is made, mounted and unmounted. Its other calls are in
// folders, files, names, handles, scanning, searching, replacing, syncing, regrouping and
// discarding. The rest of the parts are the steps that those take.

pub module

part batches
part crowding
part discarding
part files
part folders
part gathering
part giving_way
part handles
part listings
part making_room
part mixed_copies
part names
part packing
part reading
part reading_ahead
part regrouping
part repacking
part replacing
part rescuing
part sampling
part scanning
part searching
part small_folders
part sweeping
part syncing

import ./src/cache { BlockSet, add_extent, count_blocks, long_request, max_gap, time_between }
import ./src/codebook { max_codebook_size }
import ./src/contents { Contents, Piece, block_count, max_address_size, piece_count }
import ./src/device
import ./src/errors
import ./src/findings { Collector }
import ./src/geometry { Run, group_blocks }
import ./src/layout { Layout }
import ./src/line_finder { LineFinder }
import ./src/listing { FileId, Record }
import ./src/phrase { Phrase, check_phrase }
import ./src/space { FolderId, Owner, Space, first_usable_group }
import ./src/store { Aim, Health, Loaded, Store, blocks_in, packed_group_count }
import ./src/tree {
  Location, NamedFile, Part, Place, Tree, changes_weight, folder_weight, name_weight, root,
  row_weight,
}

pub type Capacity = cache.Capacity

pub const block_size = device.block_size
pub const group_size = geometry.group_size

pub trait Device = device.Device
pub type DeviceError = device.DeviceError
pub type SimulatedDisk = device.SimulatedDisk
pub type Traffic = device.Traffic
pub type Error = errors.Error

// `cache_groups` is how many groups' worth of blocks are kept after they're read, and how many more
// may wait to be written. Reads borrow the room that writes aren't using. The default comes to 8
// MiB for each.
pub data Options { cache_groups: Capacity = 256 }

// A mounted file system. Its changes are durable once `sync` or `unmount` returns.
pub unique type Volume<D: Device> {
  store: Store<D>,
  tree: Tree,
  ahead: ReadAhead = ReadAhead {},

  // Whether the tree was sound each time that a part of it had just been read from the disk. It's
  // only set by a mount, `load_listing` and `discard_listing`. That what's saved is read back the
  // same is only tested.
  has_read_well: ProofOnly<Bool> = proof_only(true),

  // A file's id is added each time that it's rescued, by a copy taking its damaged original's
  // place.
  rescued: ProofOnly<List<FileId>> = proof_only([]),
}
  // After every call, a record is embedded exactly when it has one name, and each open handle leads
  // to its file's record. src/soundness.stet draws those two rules from this.
  claim if @has_read_well { @tree.is_sound() }
  // Only `close` closes a handle.
  claim every method except [close] {
    every handle: Handle { @tree.is_open(handle) or not (old self).tree.is_open(handle) }
  }
  // Calls that only read, open, close or sync never rescue a file.
  claim every pub method except [
    write_file,
    replace_in_folder,
    write_at,
    resize,
    make_folder,
    link,
    rename,
    remove,
    discard_listing,
    regroup,
    regroup_folder,
  ] { @rescued == old @rescued }
  // Only calls that write, close or regroup change the record that a handle leads to, apart from
  // that of a file which they rescue.
  claim every pub method except [
    write_file,
    replace_in_folder,
    write_at,
    resize,
    close,
    regroup,
    regroup_folder,
  ] { @keeps_handles(old self) }

// Makes an empty volume, in place of whatever the device held.
pub fn format<D: Device>(take disk: D, options: Options = Options {}) -> Volume<D> fails Error
    uses Random {
  if disk.block_count() < group_blocks { fail Error.no_space }
  var volume = Volume { store: Store.new(disk, options.cache_groups), tree: Tree.new() }
  if not volume.has_room(0, 0) { fail Error.no_space }
  volume.store.erase_headers()
  volume.sync()
  volume
}

// Opens the volume that's on a device, without writing to it. A disk must have one mount at a time,
// and the caller has to see to that.
pub fn mount<D: Device>(take disk: D, options: Options = Options {}) -> Volume<D> fails Error
    uses Random {
  var (volume, _) = load(disk, options, discards: false)
  volume
}

// Mounts a volume even if its journal is damaged, and says whether it was. If so, the syncs from
// the damage on are dropped, and the next sync makes that final. Like `mount`, it doesn't write.
pub fn mount_discarding_damage<D: Device>(
  take disk: D,
  options: Options = Options {},
) -> (Volume<D>, Bool) fails Error uses Random {
  load(disk, options, discards: true)
}

fn load<D: Device>(take disk: D, options: Options, discards: Bool) -> (Volume<D>, Bool) {
  if disk.block_count() < group_blocks { fail Error.not_formatted }
  var loaded = Store.new(disk, options.cache_groups)
  Loaded { version, committed, logged, met_damage } = loaded.load(discards)
  var names = Tree.decode(committed, version)
  for edits in logged { names.replay(edits) }

  // Only a commit gets rid of the damaged journal.
  if met_damage { names.note_other_edit() }
  for unused in names.drop_nameless() { loaded.release(unused) }
  loaded.keep_apart(names.all_copies())
  spec is_sound = names.is_sound()
  (Volume { store: loaded, tree: names, has_read_well: proof_only(is_sound) }, met_damage)
}

// Syncs, and gives the device back.
pub fn Volume.unmount(take self) -> D fails Error {
  var volume = take self
  volume.prepare_to_unmount()
  volume.abandon()
}

// Gives the device back without syncing. It's how to start again after a failed write.
pub fn Volume.abandon(take self) -> D { (take @store).into_device() }

pub fn Volume.device(self) -> read D { @store.cache.device }

// A failed write may have left a call half done in memory, so reads are refused too.
fn Volume.check_running(self) {
  if @store.cache.is_stopped { fail Error.stopped }
}

// Each call that may read starts here. A read failure may have passed since the last.
fn Volume.begin_call(edit self) {
  @check_running()
  @store.retry_failed()
}
