import ./helpers { names_in, new_volume, remount }

test "folders are listed by name, whatever slashes the path has" {
  var volume = new_volume(folders: ["eu", "/eu/zerrenda", "eu//menua/", "eu/ñabardura"])
  remount(edit volume)
  expect volume.list("") == [Item { name: "eu", kind: :folder, size: 0 }]
  expect names_in(edit volume, each("eu", "/eu/", "//eu")) == "menua zerrenda ñabardura"
}

test "a folder needs a new name inside an existing folder" {
  var volume = new_volume(folders: ["eu"])
  expect volume.make_folder(each("eu", "/")) fails :already_exists
  expect volume.make_folder("es/menu") fails :not_found
  expect volume.make_folder(each("eu/..", "./es")) fails :invalid_path
}

test "only an empty folder is removed" {
  var volume = new_volume(folders: ["eu", "eu/menua"])
  expect volume.remove_folder("eu") fails :not_empty
  expect volume.remove_folder("/") fails :invalid_path
  volume.remove_folder("eu/menua")
  volume.remove_folder("eu")
  remount(edit volume)
  expect volume.list("eu") fails :not_found
}
