// Shows a device of your own. It keeps a volume in the file volume.img, and adds a line to one of
// that volume's files each time that it runs.

import folderfs { Device, DeviceError, block_size }
import io

const image_size = 4 << 20

type ImageFile { file: io.File }

ImageFile is Device {
  fn block_count(self) -> Size { image_size / block_size }

  fn read(edit self, first_block: Size, edit into: [u8]) {
    size = @file.read_at(first_block * block_size, edit into) catch e { fail device_error(e) }
    if size < into.size { fail DeviceError { message: "the image is cut short" } }
  }

  fn write(edit self, first_block: Size, bytes: [u8]) {
    @file.write_at(first_block * block_size, bytes) catch e { fail device_error(e) }
  }

  fn flush(edit self) {
    @file.sync() catch e { fail device_error(e) }
  }
}

fn device_error(cause: io.Error) -> DeviceError { DeviceError { message: "{cause}" } }

fn main() {
  file = io.open_to_write("volume.img")

  // A disk must have one mount at a time. The lock lasts until the file is closed, and comes before
  // the look at its size, so that only one run formats a new image.
  file.lock()
  is_new = file.size() == 0
  if is_new { file.resize(image_size) }
  image = ImageFile { file }
  var volume = if is_new { folderfs.format(image) } else { folderfs.mount(image) }

  if volume.kind_of("visits") is none { volume.write_file("visits", "") }
  visits = volume.open("visits")
  volume.write_at(visits, volume.size_of(visits), "Kaixo!\n")
  volume.close(visits)
  volume.sync()
  Console.print("This is visit {volume.read_file("visits").lines().size}.")
}
