// Cleans a photo that's in a file without holding all of it. The file is read twice, a few rows at
// a time: once to measure its grain, and once to filter it.
import cores
import file_changes { Writer }
import io
import parallel
import ./flat { patch_side, reach }
import ./matching { Tolerances }
import ./netpbm { Layout }
import ./noise { Curve }
import ./picture { Picture }
import ./removed
import ./strips { Height, usual_height }
import ./survey
import ./tile { margin }

// An open photo, with what its file was like when the header was read.
pub type Source { file: io.File, stat: io.Stat, layout: Layout }

// Only a header with very long comments doesn't end within this many bytes.
const header_room = 4096

// Returns none for what has to be read whole: a pipe, or a file whose start isn't a good header.
pub fn open(path: Path) -> Source? {
  // Even opening a named pipe would take its writer away from the reader that comes next.
  if not (io.stat(path) is some(found) and found.kind is :file) { return none }

  file = io.open(path)
  stat = file.stat()
  start = try file.read_exact(0, min(stat.size, header_room))
  layout = netpbm.read_layout(start, stat.size) catch _ { return none }
  Source { file, stat, layout }
}

// Reads the rows from `top` up to `bottom`, as a picture of their own.
fn Source.rows(self, top: Size, bottom: Size) -> Picture {
  Layout { width, channels, header_size, .. } = @layout
  row_size = width * channels
  samples = @file.read_exact(header_size + top * row_size, (bottom - top) * row_size)
    else fail @file.error(:changed)
  Picture { width, height: bottom - top, channels, samples }
}

// A read has this many rows of patches, so that it stays in a core's cache.
const patch_rows_per_read = 3

pub fn Source.measure(self) -> List<Curve> {
  count = flat.patches_along(@layout.height)
  firsts = List.filled_by(count.ceil_div(patch_rows_per_read), i => i * patch_rows_per_read)
  found = cores.map(firsts, first => {
    end = min(first + patch_rows_per_read, count)
    part = @rows(first * patch_side, end * patch_side + reach)
    List.filled_by(end - first, i => survey.patch_row(part, i))
  })

  var rows = List<List<survey.Patch>>()
  for some_rows in take found { rows.append(some_rows) }
  survey.fit(rows, @layout.channels)
}

// A strip to filter, which is `height` rows of `part` from `top` on. The part also has the strip's
// margins, so the filter only mirrors it where the photo ends too.
type Job { part: Frozen<Picture>, top: Size, height: Size, tolerances: Tolerances }
  claim @top + @height <= @part.height

type Filtered { job: Job, samples: List<u8> }

// A job has one stage, and needs nothing from another.
Job is parallel.Step {
  fn reads(self, _stage: Size, _slot: Size, _earlier: [Filtered?]) -> Size? { none }
  fn writes(self, _slot: Size) -> Bool { false }

  fn run(
    take self,
    _stage: Size,
    take _work: ()?,
    take _inputs: List<Filtered?>,
  ) -> (Filtered, ()?) {
    var samples = List.filled(@height * @part.width * @part.channels, u8(0))
    strips.denoise_strip(@part, @tolerances, @top, edit samples)
    (Filtered { job: self, samples }, none)
  }
}

// The results are written in pieces that stay in the cache, and end where a file's pages do.
const piece_size = 256 * 1024

// Writes the two results. It fails with `changed` if the photo's file has changed since it was
// opened, and what it wrote is then of no use.
//
// This thread reads and writes while the others filter. `cores.fold` could do that too, but while a
// program has several tasks its saves don't start on the disk until they end, which is much slower.
pub fn Source.clean(
  self,
  tolerances: Tolerances,
  edit cleaned_file: Writer,
  edit removed_file: Writer,
  strip_height: Height = usual_height,
) {
  Layout { width, height, channels, .. } = @layout
  header = netpbm.header_for(width, height, channels)
  cleaned_file.add(header)
  removed_file.add(header)

  var slots = List<List<Filtered>>()
  _ = parallel.run_ahead(
    next: (number, _) => {
      top = number * strip_height
      if top >= height { return none }
      bottom = min(top + strip_height, height)
      first = max(top - margin, 0)
      part = Frozen.of(@rows(first, min(bottom + margin, height)))
      Job { part, top: top - first, height: bottom - top, tolerances }
    },
    planner: (),
    plan: (take _, job) => ((), [job]),
    edit slots,
    parallel.Limits { items: 2 * cores.count() },
    total: (),
    add: (take _, take strip) => strip.write(edit cleaned_file, edit removed_file),
  )

  if @file.stat() != @stat { fail @file.error(:changed) }
}

fn Filtered.write(take self, edit cleaned_file: Writer, edit removed_file: Writer) {
  var samples = take @samples, at: Size = 0
  before = @job.part.samples[@job.top * @job.part.width * @job.part.channels..]
  while at < samples.size {
    edit piece = samples[at..].first_items(piece_size - cleaned_file.position() % piece_size)
    cleaned_file.add(piece)
    removed.draw(before[at..][..piece.size], edit piece)
    removed_file.add(piece)
    at += piece.size
  }
}
