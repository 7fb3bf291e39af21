// The two ways in which a result is saved. Either replaces the file with the whole of the new one,
// or leaves it as it was.
import cli
import file_changes { Writer }
import io
import ./netpbm
import ./picture { Picture }

pub fn save(file: cli.File, picture: Picture) {
  io.save_with(file.path(), add => {
    add(netpbm.header(picture))
    add(picture.samples)
  })
}

// Saves what `fill` writes. `file_changes.save_by_writer` writes a hidden file and renames it over
// the result, which can't be done to /dev/null. So that one name is opened and written directly.
pub fn save_by_writer<E>(file: cli.File, fill: fn(edit Writer) fails E | io.Error) {
  if file.text() == "/dev/null" {
    file_changes.write_from(io.open_to_write(file.path(), create: false, durable: false), 0, fill)
  } else {
    file_changes.save_by_writer(file.path(), true, fill)
  }
}
