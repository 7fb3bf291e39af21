// Reads the table, and a photo that has to be held whole. streaming.stet reads any other photo.
import cli
import io
import ./command_line { Options }
import ./grain_table
import ./netpbm
import ./noise { Curve }
import ./picture { Channels }

// This doesn't open the table, since that would take a named pipe's writer away.
pub fn refuse_unless_file(table: cli.File) {
  found = io.stat(table.path()) else fail io.error(table.path(), :missing)
  if found.kind is :folder { fail io.error(table.path(), :is_folder) }
  if found.kind is not :file { fail io.error(table.path(), :not_file) }
}

// Returns none if there's no table, so that the photo has to be measured.
pub fn read_table(options: Options, channels: Channels) -> List<Curve>? {
  claim if succeeds { (result is none) == (options.grain is none) }

  table = try options.grain
  var parser = grain_table.Parser.new(channels)
  io.open(table.path()).read_with(piece => parser.add(piece))
  parser.finish()
}

// Reads a photo's header first, so that a wrong file is refused however large it is.
pub fn read_whole(path: Path) -> List<u8> {
  var reader = io.reader(path)
  whole_size = peek_whole_size(edit reader)
  if reader.size() is some(file_size) {
    _ = netpbm.read_layout(reader.buffered(), file_size)

    // Unlike the reader, this starts over if the file changes.
    return io.read(path)
  }

  reader.read_all(whole_size) catch io.Error { reason: :too_large, .. } {
    fail netpbm.Problem.trailing_bytes
  }
}

// Fills the reader's buffer with the header, and returns the size that it gives for the file.
fn peek_whole_size(edit reader: io.Reader) -> Size {
  var wanted = netpbm.header_room
  loop {
    has_ended = reader.fill(wanted) < wanted
    (_, whole_size) = netpbm.read_header(reader.buffered()) catch problem {
      if has_ended or problem is not :cut_header { fail problem }
      wanted *= 2
      continue
    }

    return whole_size
  }
}
