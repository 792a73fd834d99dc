import ./helpers { names_in, new_volume, remount }

test "a renamed file replaces the one at its new name" {
  var volume = new_volume(folders: ["eu", "zirriborroak"])
  volume.write_file("eu/agurra", "hello")
  volume.write_file("zirriborroak/berria", "kaixo")
  remount(edit volume)
  volume.rename("zirriborroak/berria", "eu/agurra")
  volume.rename("eu/agurra", "/eu/agurra")
  remount(edit volume)
  expect volume.read_file("eu/agurra") == "kaixo" and names_in(edit volume, "zirriborroak") == ""
}

test "a folder moves with all that's in it" {
  var volume = new_volume(folders: ["eu", "eu/menua", "locale"])
  volume.write_file("eu/menua/irten", "quit")
  volume.rename("eu", "locale/euskara")
  remount(edit volume)
  expect volume.read_file("locale/euskara/menua/irten") == "quit"
  expect names_in(edit volume, "/") == "locale"
}

test "a rename never loses a folder" {
  var volume = new_volume(folders: ["eu", "eu/menua", "es"])
  volume.write_file("oharra", "")
  expect volume.rename("eu", each("eu/barruan", "eu/menua/barruan")) fails :inside_itself
  expect volume.rename("eu", each("es", "oharra")) fails :already_exists
  expect volume.rename("oharra", "es") fails :is_a_folder
  expect volume.rename("/", "erroa") fails :invalid_path
  expect volume.rename("fr", "fr") fails :not_found
}
