// The command: it checks what was asked for, cleans the photo in one of two ways, and prints the
// grain.
import cli
import file_changes { Writer }
import io
import ./command_line { Options, read_rectangle, refuse_outside }
import ./fitting
import ./grain_model
import ./grain_table
import ./inputs { read_table, read_whole, refuse_unless_file }
import ./matching
import ./model
import ./netpbm
import ./noise { Curve }
import ./overwriting { check_names, may_replace, refuse_old_results, were_checked }
import ./rectangles { Rectangle }
import ./removed
import ./saving { save, save_by_writer }
import ./streaming
import ./strips

// These are the only ways in which the command changes a file. `run` says which paths they get.
claim never uses files except [
  files.read,
  io.save_with,
  io.open_to_write,
  file_changes.save_by_writer,
  file_changes.write_from,
  Writer.add,
]

fn run(options: Options) {
  claim before save(_, _) { were_checked(options) }
  claim before save_by_writer(_, _) { were_checked(options) }

  // Rules 6 and 8: each path that's written was found not to be the photo or the table, and no
  // check said otherwise.
  claim before io.save_with(path, _, _) { may_replace(options, path) }
  claim before io.open_to_write(path: path) { may_replace(options, path) }
  claim before file_changes.save_by_writer(path, _, _) { may_replace(options, path) }

  // And nothing is saved from a file whose header or size is wrong.
  claim before save(_, _) { netpbm.decode returned _ }
  claim before save_by_writer(_, _) { netpbm.read_layout returned _ }

  // Or with a rectangle that reaches outside the photo, or a table that's wrong.
  claim before save(_, _) { refuse_outside returned _ and read_table returned _ }
  claim before save_by_writer(_, _) { refuse_outside returned _ and read_table returned _ }

  marked = options.flat.map(typed => read_rectangle(typed))
  if options.grain is some(table) { refuse_unless_file(table) }
  refuse_old_results(options)
  check_names(options)
  curves = clean_streaming(options, marked) else clean_whole(options, marked)
  io.write_stdout(noise.report(curves))
}

// Writes both results as the photo is filtered. If that can't be done, or fails before the cleaned
// picture is saved, this returns none. `clean_whole` then saves what it can, and reports the rest.
fn clean_streaming(options: Options, marked: [Rectangle]) -> List<Curve>? {
  // The photo is filtered by the table's grain or else by its own, at the strength and the amount
  // that were asked for.
  claim before streaming.open(path) { path == options.photo.path() }
  claim before streaming.Source.measure(_, given) { given == marked }
  claim before streaming.Source.clean(amount: given) { given == options.amount }
  claim before streaming.Source.clean(tolerances: given) {
    if options.grain is none {
      any streaming.Source.measure returned found {
        given == matching.tolerances(found, options.strength)
      }
    } else {
      any read_table returned found {
        found is some(curves) and given == matching.tolerances(curves, options.strength)
      }
    }
  }

  source = try (streaming.open(options.photo.path()) catch io.Error(_) { none })
  refuse_outside(options, marked, source.layout.width, source.layout.height)
  from_table = read_table(options, source.layout.channels)

  var curves = List<Curve>(), is_cleaned_saved = false
  {
    save_by_writer(options.removed, (edit removed_file) => {
      save_by_writer(options.cleaned, (edit cleaned_file) => {
        curves = from_table else source.measure(marked)
        tolerances = matching.tolerances(curves, options.strength)
        source.clean(tolerances, options.amount, edit cleaned_file, edit removed_file)
      })

      is_cleaned_saved = true
      check_names(options)  // See `clean_whole` for why.
    })
  } catch io.Error(failure) {
    if is_cleaned_saved { fail failure }
    return none
  }

  curves
}

// Holds the whole photo and its result, and then saves one picture after the other.
fn clean_whole(options: Options, marked: [Rectangle]) -> List<Curve> {
  claim if succeeds {
    any netpbm.decode returned photo {
      tolerances = matching.tolerances(result, options.strength)
      is_the_grain = if options.grain is none {
        grain_model.are_curves_of(result, photo, marked)
      } else {
        any read_table returned found { found == result }
      }

      is_the_grain
        and (any save(file, saved) returned _ {
          file == options.cleaned
            and saved.samples.size == photo.samples.size
            and model.are_cleaned(saved.samples, photo, tolerances, options.amount, 0)
        })
        and any save(file, saved) returned _ {
          file == options.removed
            and saved.samples.size == photo.samples.size
            and removed.is_drawn_at(saved.samples, 0, photo, tolerances, options.amount)
        }
    }
  }

  photo = netpbm.decode(read_whole(options.photo.path()))
  refuse_outside(options, marked, photo.width, photo.height)
  curves = read_table(options, photo.channels) else fitting.measure(photo, marked)
  cleaned = strips.denoise(photo, matching.tolerances(curves, options.strength), options.amount)

  // What feeds a pipe may have saved the photo meanwhile, as `tee` does.
  refuse_old_results(options)
  save(options.cleaned, cleaned)

  // Some names only show what they lead to once it exists: a link that led nowhere, or another
  // spelling on a disk that ignores case.
  check_names(options)
  save(options.removed, removed.between(photo, cleaned))
  curves
}

fn main() -> u8 {
  options = cli.read<Options>("degrain") catch e { return cli.report(e) }
  run(options) catch e {
    return match e {
      cli.Error(mistake) => cli.report(mistake)
      netpbm.Problem(problem) => io.report(1, "degrain: {options.photo}: {problem.message}")
      grain_table.Problem(problem) => {
        table = options.grain else panic("only a table that was given is read")
        io.report(1, "degrain: {table}: {problem}")
      }
      io.Error(failure) => io.report(1, "degrain: {failure}")
    }
  }

  0
}
