// The command: it reads the photo and saves the results. Only streaming.stet also reads a file.
import cli
import file_changes { Writer }
import file_trees
import io
import ./blend { Amount, full_amount }
import ./fitting
import ./grain_model
import ./grain_table
import ./matching
import ./model
import ./netpbm
import ./noise { Curve }
import ./picture { Channels, Picture }
import ./rectangles { Rectangle }
import ./removed
import ./streaming
import ./strips

// Removes the grain from a photo, which is a binary PGM or PPM file.
data Options {
  photo: cli.File,               // the grainy photo
  cleaned: cli.File,             // where to save the result
  removed: cli.File,             // where to save a picture of what was removed
  strength: u16 = 100,           // scale the noise limit: less keeps faint detail, more is smoother
  amount: Amount = full_amount,  // scale the change to each pixel: less keeps a share of the grain
  flat: List<cli.AnyText>,       // measure only this rectangle, which holds nothing but grain
  grain: cli.File?,              // take the grain from a saved copy of the printed table
  replace: Bool,                 // replace results that exist, even if the photo comes from a pipe
} where flat.is_empty() or grain is none, "--flat and --grain can't be used together"

Options is cli.Cli {
  photo as "PHOTO",
  cleaned as "CLEANED",
  removed as "REMOVED",
  strength as "-s --strength PERCENT",
  amount as "--amount PERCENT",
  flat as "--flat X,Y,WIDTH,HEIGHT",
  grain as "--grain TABLE"
}

// These are the only ways in which the command changes a file. `run` says which paths they get.
claim never uses files except [
  files.read,
  io.save_with,
  io.open_to_write,
  file_changes.save_by_writer,
  file_changes.write_from,
  Writer.add,
]

fn save(file: cli.File, picture: Picture) {
  io.save_with(file.path(), add => {
    add(netpbm.header(picture))
    add(picture.samples)
  })
}

// The library's can't save to /dev/null.
fn save_by_writer<E>(file: cli.File, fill: fn(edit Writer) fails E | io.Error) {
  if file.text() == "/dev/null" {
    file_changes.write_from(io.open_to_write(file.path(), create: false, durable: false), 0, fill)
  } else {
    file_changes.save_by_writer(file.path(), true, fill)
  }
}

// Whether two names lead to the same file, even one that doesn't exist yet.
fn is_same(first: cli.File, second: cli.File) -> Bool {
  (a, b) = (first.path(), second.path())
  io.is_same_file(a, b) or (io.is_within(a, b) and io.is_within(b, a))
}

// The system has said that these aren't one file, and don't lead to one name.
spec fn were_apart(a: Path, b: Path) -> Bool {
  io.is_same_file(a, b) returned false
    and (io.is_within(a, b) returned false or io.is_within(b, a) returned false)
}

spec fn was_apart_from_table(options: Options, path: Path) -> Bool {
  if options.grain is some(table) { were_apart(table.path(), path) } else { true }
}

spec fn may_replace(options: Options, path: Path) -> Bool {
  were_apart(options.photo.path(), path)
    and was_apart_from_table(options, path)
    and not is_same returned true
    and (options.replace or cannot_feed_photo(options, path))
}

fn refuse_overlap(options: Options) {
  claim if succeeds {
    were_apart(options.photo.path(), options.cleaned.path())
      and were_apart(options.photo.path(), options.removed.path())
      and were_apart(options.cleaned.path(), options.removed.path())
      and was_apart_from_table(options, options.cleaned.path())
      and was_apart_from_table(options, options.removed.path())
  }

  // It refuses just when two of the names are one file.
  claim (fails cli.Error) == (is_same returned true)

  if is_same(options.photo, options.cleaned) or is_same(options.photo, options.removed) {
    fail cli.invalid("degrain", "a result would overwrite the photo")
  }

  if options.grain is some(table)
      and (is_same(table, options.cleaned) or is_same(table, options.removed)) {
    fail cli.invalid("degrain", "a result would overwrite the table")
  }

  if is_same(options.cleaned, options.removed) {
    fail cli.invalid("degrain", "one result would overwrite the other")
  }
}

// A save removes the drafts that a killed run left beside it, so no file may be named like one.
fn refuse_draft(file: cli.File, kind: LogLine) {
  // A pipe or a result that isn't saved yet only has the name that it was given.
  path = io.real_path(file.path()) catch io.Error { reason: :missing, .. } { Text(file.text()) }
  (before, after) = path.cut_last('/')
  if file_trees.is_unfinished(after else before) {
    fail cli.invalid("degrain", "a {kind} can't be named like an unfinished save")
  }
}

// Refuses names with which a save would destroy the photo, the table or the other result.
fn check_names(options: Options) {
  refuse_overlap(options)
  refuse_draft(options.photo, "picture")
  refuse_draft(options.cleaned, "picture")
  refuse_draft(options.removed, "picture")
  if options.grain is some(table) { refuse_draft(table, "table") }
}

spec fn were_checked(options: Options) -> Bool {
  refuse_overlap returned _
    and refuse_draft(file: options.photo) returned _
    and refuse_draft(file: options.cleaned) returned _
    and refuse_draft(file: options.removed) returned _
    and if options.grain is some(table) { refuse_draft(file: table) returned _ } else { true }
}

fn is_pipe(file: cli.File) -> Bool { io.stat(file.path())?.kind == :pipe }

fn is_taken(result_file: cli.File) -> Bool {
  path = result_file.path()
  io.stat(path) is not none and io.real_path(path) != "/dev/null"
}

// Nothing can tell what feeds a pipe, so any file that's there already may be the photo.
fn refuse_old_results(options: Options) {
  if options.replace or not is_pipe(options.photo) { return }
  if is_taken(options.cleaned) or is_taken(options.removed) {
    fail cli.invalid(
      "degrain",
      "a result exists already, and may be the piped photo: add --replace to overwrite it",
    )
  }
}

// The system has said that the photo isn't a pipe, or that there's nothing to lose at this path.
spec fn cannot_feed_photo(options: Options, path: Path) -> Bool {
  (any io.stat(asked) returned found { asked == options.photo.path() and found?.kind != :pipe })
    or io.stat(path) returned none
    or io.real_path(path) returned "/dev/null"
}

fn read_rectangle(typed: cli.AnyText) -> Rectangle {
  rectangle = rectangles.parse(typed.text())
    else fail wrong_rectangle(typed, "it has to be X,Y,WIDTH,HEIGHT, in whole pixels")
  if not rectangle.has_a_square() {
    fail wrong_rectangle(typed, "it holds no square of 22 by 22 that starts at multiples of 16")
  }

  rectangle
}

// `marked` has the rectangle that was read from each `--flat`.
fn refuse_outside(options: Options, marked: [Rectangle], width: Size, height: Size) {
  claim succeeds == every each in marked { each.is_within(width, height) }

  if marked.find_where(each => not each.is_within(width, height)) is some(i) {
    fail wrong_rectangle(
      options.flat[i],
      "it reaches outside the photo, which is {width} by {height}",
    )
  }
}

fn wrong_rectangle(typed: cli.AnyText, reason: LogLine) -> cli.Error {
  cli.invalid("degrain", "--flat {typed.text()}: {reason}")
}

// This doesn't open it, since that would take a named pipe's writer away.
fn refuse_unless_file(table: cli.File) {
  found = io.stat(table.path()) else fail io.error(table.path(), :missing)
  if found.kind is :folder { fail io.error(table.path(), :is_folder) }
  if found.kind is not :file { fail io.error(table.path(), :not_file) }
}

// Returns none if there's no table, so that the photo has to be measured.
fn read_table(options: Options, channels: Channels) -> List<Curve>? {
  claim if succeeds { (result is none) == (options.grain is none) }

  table = try options.grain
  var parser = grain_table.Parser.new(channels)
  io.open(table.path()).read_with(piece => parser.add(piece))
  parser.finish()
}

fn run(options: Options) {
  claim before save(_, _) { were_checked(options) }
  claim before save_by_writer(_, _) { were_checked(options) }

  // Rules 6 and 8: each path that's written was found not to be the photo or the table, and no
  // check said otherwise.
  claim before io.save_with(path, _, _) { may_replace(options, path) }
  claim before io.open_to_write(path: path) { may_replace(options, path) }
  claim before file_changes.save_by_writer(path, _, _) { may_replace(options, path) }

  // And nothing is saved from a file whose header or size is wrong.
  claim before save(_, _) { netpbm.decode returned _ }
  claim before save_by_writer(_, _) { netpbm.read_layout returned _ }

  // Or with a rectangle that reaches outside the photo, or a table that's wrong.
  claim before save(_, _) { refuse_outside returned _ and read_table returned _ }
  claim before save_by_writer(_, _) { refuse_outside returned _ and read_table returned _ }

  marked = options.flat.map(typed => read_rectangle(typed))
  if options.grain is some(table) { refuse_unless_file(table) }
  refuse_old_results(options)
  check_names(options)
  curves = clean_streaming(options, marked) else clean_whole(options, marked)
  io.write_stdout(noise.report(curves))
}

// Writes both results as the photo is filtered. If that can't be done, or fails before the cleaned
// picture is saved, this returns none. `clean_whole` then saves what it can, and reports the rest.
fn clean_streaming(options: Options, marked: [Rectangle]) -> List<Curve>? {
  // The photo is filtered by the table's grain or else by its own, at the strength and the amount
  // that were asked for.
  claim before streaming.open(path) { path == options.photo.path() }
  claim before streaming.Source.measure(_, given) { given == marked }
  claim before streaming.Source.clean(amount: given) { given == options.amount }
  claim before streaming.Source.clean(tolerances: given) {
    if options.grain is none {
      any streaming.Source.measure returned found {
        given == matching.tolerances(found, options.strength)
      }
    } else {
      any read_table returned found {
        found is some(curves) and given == matching.tolerances(curves, options.strength)
      }
    }
  }

  source = try (streaming.open(options.photo.path()) catch io.Error(_) { none })
  refuse_outside(options, marked, source.layout.width, source.layout.height)
  from_table = read_table(options, source.layout.channels)

  var curves = List<Curve>(), is_cleaned_saved = false
  {
    save_by_writer(options.removed, (edit removed_file) => {
      save_by_writer(options.cleaned, (edit cleaned_file) => {
        curves = from_table else source.measure(marked)
        tolerances = matching.tolerances(curves, options.strength)
        source.clean(tolerances, options.amount, edit cleaned_file, edit removed_file)
      })

      is_cleaned_saved = true
      check_names(options)  // See `clean_whole` for why.
    })
  } catch io.Error(failure) {
    if is_cleaned_saved { fail failure }
    return none
  }

  curves
}

// Reads the header first, so that a wrong file is refused however large it is.
fn read_whole(path: Path) -> List<u8> {
  var reader = io.reader(path)
  whole_size = peek_whole_size(edit reader)
  if reader.size() is some(file_size) {
    _ = netpbm.read_layout(reader.buffered(), file_size)

    // Unlike the reader, this starts over if the file changes.
    return io.read(path)
  }

  reader.read_all(whole_size) catch io.Error { reason: :too_large, .. } {
    fail netpbm.Problem.trailing_bytes
  }
}

// Fills the reader's buffer with the header, and returns the size that it gives for the file.
fn peek_whole_size(edit reader: io.Reader) -> Size {
  var wanted = netpbm.header_room
  loop {
    has_ended = reader.fill(wanted) < wanted
    (_, whole_size) = netpbm.read_header(reader.buffered()) catch problem {
      if has_ended or problem is not :cut_header { fail problem }
      wanted *= 2
      continue
    }

    return whole_size
  }
}

fn clean_whole(options: Options, marked: [Rectangle]) -> List<Curve> {
  claim if succeeds {
    any netpbm.decode returned photo {
      tolerances = matching.tolerances(result, options.strength)
      is_the_grain = if options.grain is none {
        grain_model.are_curves_of(result, photo, marked)
      } else {
        any read_table returned found { found == result }
      }

      is_the_grain
        and (any save(file, saved) returned _ {
          file == options.cleaned
            and saved.samples.size == photo.samples.size
            and model.are_cleaned(saved.samples, photo, tolerances, options.amount, 0)
        })
        and any save(file, saved) returned _ {
          file == options.removed
            and saved.samples.size == photo.samples.size
            and removed.is_drawn_at(saved.samples, 0, photo, tolerances, options.amount)
        }
    }
  }

  photo = netpbm.decode(read_whole(options.photo.path()))
  refuse_outside(options, marked, photo.width, photo.height)
  curves = read_table(options, photo.channels) else fitting.measure(photo, marked)
  cleaned = strips.denoise(photo, matching.tolerances(curves, options.strength), options.amount)

  // What feeds a pipe may have saved the photo meanwhile, as `tee` does.
  refuse_old_results(options)
  save(options.cleaned, cleaned)

  // Some names only show what they lead to once it exists: a link that led nowhere, or another
  // spelling on a disk that ignores case.
  check_names(options)
  save(options.removed, removed.between(photo, cleaned))
  curves
}

fn main() -> u8 {
  options = cli.read<Options>("degrain") catch e { return cli.report(e) }
  run(options) catch e {
    return match e {
      cli.Error(mistake) => cli.report(mistake)
      netpbm.Problem(problem) => io.report(1, "degrain: {options.photo}: {problem.message}")
      grain_table.Problem(problem) => {
        table = options.grain else panic("only a table that was given is read")
        io.report(1, "degrain: {table}: {problem}")
      }
      io.Error(failure) => io.report(1, "degrain: {failure}")
    }
  }

  0
}
