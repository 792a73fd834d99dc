// Finding paths, and making, listing and removing folders.

part of folderfs

pub type Kind = file | folder

// One name in a folder. A folder's size is 0.
pub data Item { name: Text, kind: Kind, size: Size }

// Makes a folder, inside one that already exists.
pub fn Volume.make_folder(edit self, path: Str) fails Error {
  place = @find_place(path) else fail Error.already_exists
  if @kind_at(place) is not none { fail Error.already_exists }
  @make_room(weight: name_weight(place.name) + folder_weight)
  @tree.add_folder(place)
}

// Removes an empty folder.
pub fn Volume.remove_folder(edit self, path: Str) fails Error {
  place = @find_place(path) else fail Error.invalid_path
  folder = @folder_at(place)
  @load_listing(folder)
  if not @tree.is_empty(folder) { fail Error.not_empty }
  @store.release(@tree.remove_folder(place))
}

// Returns what's in a folder, sorted by name. The sizes are in the listing, so no file is read.
pub fn Volume.list(edit self, path: Str) -> List<Item> fails Error {
  folder = @find_folder(path)
  @prepare_to_list(folder)
  subfolders = @tree.folders[folder].subfolders
  var items = subfolders.map((name, _) => Item { name, kind: :folder, size: 0 })
  for file in @tree.files_in(folder) {
    items.push(Item { name: file.name, kind: :file, size: file.contents.size() })
  }

  if not subfolders.is_empty() { items.sort_by(item => item.name[..]) }
  items
}

// Says what a path names, if anything.
pub fn Volume.kind_of(edit self, path: Str) -> Kind? fails Error {
  @begin_call()
  match @tree.walk(path) {
    :root => :folder
    :reached(place) => @kind_at(place)
    :blocked(_) => none
  }
}

// Finds the folder and the name that a path ends in. The root has neither.
fn Volume.find_place(edit self, path: Str) -> Place? {
  @begin_call()
  match @tree.walk(path) {
    :root => none
    :reached(place) => place
    :blocked(place) => fail @missing_folder(place)
  }
}

fn Volume.find_folder(edit self, path: Str) -> FolderId {
  place = @find_place(path) else return root
  @folder_at(place)
}

fn Volume.folder_at(edit self, place: Place) -> FolderId {
  @tree.folder_at(place) else fail @missing_folder(place)
}

// Says why there's no folder at a place.
fn Volume.missing_folder(edit self, place: Place) -> Error {
  if @kind_at(place) is none { :not_found } else { :not_a_folder }
}

fn Volume.kind_at(edit self, place: Place) -> Kind? {
  if @tree.folder_at(place) is not none { return :folder }
  @load_listing(place.folder)
  if @tree.has_file(place) { :file } else { none }
}
