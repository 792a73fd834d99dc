import ./helpers { cold_reads, names_in, new_volume, remount }

test "a renamed file replaces the one at its new name" {
  var volume = new_volume(folders: ["eu", "zirriborroak"])
  volume.write_file("eu/agurra", "hello")
  volume.write_file("zirriborroak/berria", "kaixo")
  remount(edit volume)
  volume.rename("zirriborroak/berria", "eu/agurra")
  volume.rename("eu/agurra", "/eu/agurra")
  remount(edit volume)
  expect volume.read_file("eu/agurra") == "kaixo" and names_in(edit volume, "zirriborroak") == ""
}

test "a folder moves with all that's in it" {
  var volume = new_volume(folders: ["eu", "eu/menua", "locale"])
  volume.write_file("eu/menua/irten", "quit")
  volume.rename("eu", "locale/euskara")
  remount(edit volume)
  expect volume.read_file("locale/euskara/menua/irten") == "quit"
  expect names_in(edit volume, "/") == "locale"
}

test "a rename never loses a folder" {
  var volume = new_volume(folders: ["eu", "eu/menua", "es"])
  volume.write_file("oharra", "")
  expect volume.rename("eu", each("eu/barruan", "eu/menua/barruan")) fails :inside_itself
  expect volume.rename("eu", each("es", "oharra")) fails :already_exists
  expect volume.rename("oharra", "es") fails :is_a_folder
  expect volume.rename("/", "erroa") fails :invalid_path
  expect volume.rename("fr", "fr") fails :not_found
}

test "a record moves to the shared table with a second name, and back when one is left" {
  var volume = new_volume(folders: ["eu", "es", "fr"])
  var paths: List<Str> = ["eu/ok", "es/ok", "fr/ok"]
  volume.write_file("eu/ok", "OK")
  expect volume.details("eu/ok") is Details { name_count: 1, is_embedded: true, .. }
  volume.link("eu/ok", "es/ok")
  volume.link("es/ok", "fr/ok")
  volume.write_file("fr/ok", "Ados")
  expect volume.details("eu/ok") is Details { name_count: 3, is_embedded: false, .. }

  remount(edit volume)
  volume.remove(paths.remove(each(0..3)))
  expect volume.details(paths[0]) is Details { name_count: 2, is_embedded: false, .. }

  remount(edit volume)
  volume.remove(paths.remove(each(0..2)))
  remount(edit volume)
  expect volume.details(paths[0]) is Details { name_count: 1, is_embedded: true, .. }
  expect volume.read_file(paths[0]) == "Ados"
}

test "renaming one of a file's two names onto the other leaves it embedded" {
  var volume = new_volume()
  volume.write_file("bat", "kaixo")
  volume.link("bat", "bi")
  volume.rename("bat", "bi")
  expect names_in(edit volume, "/") == "bi" and volume.details("bi").is_embedded
  expect volume.read_file("bi") == "kaixo"
}

test "a link needs a file and a free name" {
  var volume = new_volume(folders: ["eu"])
  volume.write_file("bat", "")
  expect volume.link("bat", each("bat", "eu", "/")) fails :already_exists
  expect volume.link("eu", "es") fails :is_a_folder
}

test "the size of a shared file costs a listing no more requests" {
  var volume = new_volume(folders: ["eu", "es"])
  volume.write_file("es/ok", "OK")
  volume.link("es/ok", "eu/ok")
  expect cold_reads(edit volume, (edit cold) => { expect cold.list("eu")[0].size == 2 }) == 1
}
