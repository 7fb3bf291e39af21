// The command: it reads the photo and saves the results. The other modules use no files.
import cli
import io
import ./matching
import ./netpbm
import ./noise
import ./picture { Picture }
import ./plain
import ./removed

// Removes the grain from a photo, which is a binary PGM or PPM file.
data Options {
  photo: cli.File,    // the grainy photo
  cleaned: cli.File,  // where to save the result
  removed: cli.File,  // where to save a picture of what was removed
}

Options is cli.Cli { photo as "PHOTO", cleaned as "CLEANED", removed as "REMOVED" }

fn save(file: cli.File, picture: Picture) {
  io.save_with(file.path(), add => {
    add(netpbm.header(picture))
    add(picture.samples)
  })
}

fn run(options: Options) {
  photo = netpbm.decode(io.read(options.photo.path()))
  curves = noise.measure(photo)
  cleaned = plain.denoise(photo, matching.tolerances(curves))
  save(options.cleaned, cleaned)
  save(options.removed, removed.between(photo, cleaned))
  io.write_stdout(noise.report(curves))
}

fn main() -> u8 {
  options = cli.read<Options>("degrain") catch e { return cli.report(e) }
  run(options) catch e {
    return match e {
      netpbm.Problem(problem) => io.report(1, "degrain: {options.photo}: {problem.message}")
      io.Error(failure) => io.report(1, "degrain: {failure}")
    }
  }

  0
}
