// The command: it reads the photo and saves the results. The other modules use no files.
import cli
import io
import ./matching
import ./netpbm
import ./noise
import ./picture { Picture }
import ./removed
import ./strips
import ./survey

// Removes the grain from a photo, which is a binary PGM or PPM file.
data Options {
  photo: cli.File,      // the grainy photo
  cleaned: cli.File,    // where to save the result
  removed: cli.File,    // where to save a picture of what was removed
  strength: u16 = 100,  // scale the noise limit: less keeps faint detail, more is smoother
}

Options is cli.Cli {
  photo as "PHOTO", cleaned as "CLEANED", removed as "REMOVED", strength as "-s --strength PERCENT"
}

fn save(file: cli.File, picture: Picture) {
  io.save_with(file.path(), add => {
    add(netpbm.header(picture))
    add(picture.samples)
  })
}

// Whether two names lead to the same file, even one that doesn't exist yet.
fn is_same(first: cli.File, second: cli.File) -> Bool {
  (a, b) = (first.path(), second.path())
  io.is_same_file(a, b) or (io.is_within(a, b) and io.is_within(b, a))
}

fn refuse_overlap(options: Options) {
  if is_same(options.photo, options.cleaned) or is_same(options.photo, options.removed) {
    fail cli.invalid("degrain", "a result would overwrite the photo")
  }

  if is_same(options.cleaned, options.removed) {
    fail cli.invalid("degrain", "one result would overwrite the other")
  }
}

fn run(options: Options) {
  claim before save(_, _) { refuse_overlap returned _ }

  refuse_overlap(options)
  photo = netpbm.decode(io.read(options.photo.path()))
  curves = survey.measure(photo)
  cleaned = strips.denoise(photo, matching.tolerances(curves, options.strength))
  save(options.cleaned, cleaned)

  // Some names only turn out to be one file once it exists: a link that led nowhere, or another
  // spelling on a disk that ignores case.
  refuse_overlap(options)
  save(options.removed, removed.between(photo, cleaned))
  io.write_stdout(noise.report(curves))
}

fn main() -> u8 {
  options = cli.read<Options>("degrain") catch e { return cli.report(e) }
  run(options) catch e {
    return match e {
      cli.Error(mistake) => cli.report(mistake)
      netpbm.Problem(problem) => io.report(1, "degrain: {options.photo}: {problem.message}")
      io.Error(failure) => io.report(1, "degrain: {failure}")
    }
  }

  0
}
