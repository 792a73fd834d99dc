// Changing the names of files and folders. None of this moves a file's data.

part of folderfs

// Gives a file another name. With its second, its record moves to the shared table.
pub fn Volume.link(edit self, existing: Str, new: Str) fails Error {
  source = @find_file(existing)
  target = @find_place(new) else fail Error.already_exists
  if @kind_at(target) is not none { fail Error.already_exists }
  @make_room(weight: name_weight(target.name) + row_weight)
  @tree.link_file(source, target)
}

// Moves a file or a folder. A file replaces any file that's at `to`, but a folder replaces nothing.
pub fn Volume.rename(edit self, from: Str, to: Str) fails Error {
  source = @find_place(from) else fail Error.invalid_path
  kind = @kind_at(source) else fail Error.not_found
  target = @find_place(to) else fail Error.invalid_path
  if source == target { return }
  match kind {
    :file => @rename_file(source, target)
    :folder => @rename_folder(source, target)
  }
}

fn Volume.rename_file(edit self, source: Place, target: Place) {
  claim @keeps_handles(old self)

  match @kind_at(target) {
    some(:folder) => fail Error.is_a_folder
    some(:file) => @remove_name(target)
    none => @make_room(weight: name_weight(target.name) - name_weight(source.name))
  }

  @rescue(@tree.locate(source))
  @tree.move_file(source, target)
}

fn Volume.rename_folder(edit self, source: Place, target: Place) {
  if @tree.is_inside(target, source) { fail Error.inside_itself }
  if @kind_at(target) is not none { fail Error.already_exists }
  @make_room(weight: name_weight(target.name) - name_weight(source.name))
  @tree.move_folder(source, target)
}
