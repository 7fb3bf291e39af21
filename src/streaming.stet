// Cleans a photo that's in a file without holding all of it. The file is read twice, a few rows at
// a time: once to measure its grain, and once to filter it.
import cores
import file_changes { Writer }
import io
import parallel
import ./blend { Amount }
import ./fitting
import ./flat { square_side, reach }
import ./grain_model { squares_along }
import ./matching { Tolerances }
import ./model
import ./netpbm { Layout, header_room }
import ./noise { Curve }
import ./picture { Picture }
import ./rectangles { Rectangle }
import ./removed
import ./strips { Height, usual_height }
import ./survey
import ./tile { margin }

// An open photo, with what its file was like when the header was read.
pub type Source { file: io.File, stat: io.Stat, pub readonly layout: Layout }
  // Its samples fit in a file.
  claim @layout.width * @layout.height <= 1 << 56

// Returns none for what has to be read whole: a pipe, or a file whose start isn't a good header.
pub fn open(path: Path) -> Source? {
  // Even opening a named pipe would take its writer away from the reader that comes next.
  if not (io.stat(path) is some(found) and found.kind is :file) { return none }

  file = io.open(path)
  stat = file.stat()
  start = try file.read_exact(0, min(stat.size, header_room))
  layout = netpbm.read_layout(start, stat.size) catch _ { return none }
  Source { file, stat, layout }
}

// Whether each read so far found this photo's samples after the header. A proof can't know that a
// file stays as it is, so this is the condition of the claims about what's read.
spec fn Source.holds(self, photo: Picture) -> Bool {
  has_layout(photo, @layout) and every io.File.read_exact(file, at, _) returned found {
    if file.name == @file.name and found is some(samples) and @is_in_samples(at, samples.size) {
      appears_at(photo.samples, samples, at - @layout.header_size)
    }
  }
}

spec fn has_layout(photo: Picture, layout: Layout) -> Bool {
  photo.width == layout.width
    and photo.height == layout.height
    and photo.channels == layout.channels
}

spec fn Source.is_in_samples(self, at: Int, size: Int) -> Bool {
  at >= @layout.header_size
    and at + size <= @layout.header_size + @layout.width * @layout.height * @layout.channels
}

// Reads the rows from `top` up to `bottom`, as a picture of their own.
fn Source.rows(self, top: Size, bottom: Size) -> Picture {
  proved require top < bottom <= @layout.height
  claim never uses files except [files.read]
  claim if succeeds {
    result.width == @layout.width
      and result.height == bottom - top
      and result.channels == @layout.channels
  }

  claim every photo: Picture {
    if succeeds and @holds(photo) { result.is_part_of(photo, top) }
  }

  Layout { width, channels, header_size, .. } = @layout
  row_size = width * channels
  samples = @file.read_exact(header_size + top * row_size, (bottom - top) * row_size)
    else fail @file.error(:changed)
  Picture { width, height: bottom - top, channels, samples }
}

// A read has this many rows of squares, so that it stays in a core's cache.
const square_rows_per_read = 3

pub fn Source.measure(self, marked: [Rectangle] = []) -> List<Curve> {
  claim never uses files except [files.read]
  claim every photo: Picture {
    if succeeds and @holds(photo) { grain_model.are_curves_of(result, photo, marked) }
  }

  count = flat.squares_along(@layout.height)
  firsts = List.filled_by(count.ceil_div(square_rows_per_read), i => i * square_rows_per_read)
  found = cores.map(firsts, first => @square_rows(first, min(first + square_rows_per_read, count)))
  prove every photo: Picture {
    if @holds(photo) { are_reads_of(found, photo) }
  }

  fit_reads(found, @layout, marked)
}

spec fn are_reads_of(found: [List<List<survey.Square>>], photo: Picture) -> Bool {
  every i, rows in found { are_rows_from(rows, photo, i * square_rows_per_read) }
}

fn fit_reads(
  take found: List<List<List<survey.Square>>>,
  layout: Layout,
  marked: [Rectangle],
) -> List<Curve> {
  spec count = squares_along(layout.height)
  proved require layout.width * layout.height <= 1 << 56,
    found.size == count.ceil_div(square_rows_per_read)
  proved require every i, rows in found {
    rows.size == min(square_rows_per_read, count - i * square_rows_per_read)
      and every row in rows { row.size == squares_along(layout.width) }
  }

  claim every photo: Picture {
    if has_layout(photo, layout) and are_reads_of(found, photo) {
      grain_model.are_curves_of(result, photo, marked)
    }
  }

  var rows = List<List<survey.Square>>()
  for i, some_rows in take found {
    invariant rows.size == min(i * square_rows_per_read, count)
    invariant every row in rows { row.size == squares_along(layout.width) }
    invariant every photo: Picture {
      if are_reads_of(old found, photo) { are_rows_from(rows, photo, 0) }
    }

    rows.append(some_rows)
  }

  proof grain_model.has_few_squares(layout.width, layout.height)
  fitting.fit(rows, layout.channels, marked)
}

spec fn are_rows_from(rows: [List<survey.Square>], photo: Picture, first: Int) -> Bool {
  every i, row in rows { survey.is_row(row, photo, first + i) }
}

fn Source.square_rows(self, first: Size, end: Size) -> List<List<survey.Square>> {
  proved require first < end <= squares_along(@layout.height)
  claim if succeeds {
    result.size == end - first and every row in result { row.size == squares_along(@layout.width) }
  }

  claim every photo: Picture {
    if succeeds and @holds(photo) { are_rows_from(result, photo, first) }
  }

  part = @rows(first * square_side, end * square_side + reach)
  rows = List.filled_by(end - first, i => survey.square_row(part, i))
  prove every photo: Picture {
    every i, row in rows {
      if part.is_part_of(photo, first * square_side) { survey.is_row(row, photo, first + i) }
    }
  } by {
    survey.is_a_row_of_the_whole(row, part, photo, first, i)
  }

  rows
}

// A strip to filter, which is the photo's rows from `top` up to `bottom`. `part` has its rows from
// `first` on.
type Job {
  part: Frozen<Picture>,
  first: Size,
  top: Size,
  bottom: Size,
  tolerances: Tolerances,
  amount: Amount,
}
  claim @first <= @top < @bottom <= @first + @part.height

inline fn Job.row_size(self) -> Size { @part.width * @part.channels }

spec fn Job.is_from(self, photo: Picture) -> Bool {
  model.covers(@part, photo, @first, @top, @bottom)
}

// Reads a strip with its margins, so that the filter only mirrors it where the photo ends too.
fn Source.job(self, top: Size, bottom: Size, tolerances: Tolerances, amount: Amount) -> Job {
  proved require top < bottom <= @layout.height
  claim if succeeds {
    result.top == top
      and result.bottom == bottom
      and result.tolerances == tolerances
      and result.amount == amount
  }

  claim every photo: Picture {
    if succeeds and @holds(photo) { result.is_from(photo) }
  }

  first = max(top - margin, 0)
  part = Frozen.of(@rows(first, min(bottom + margin, @layout.height)))
  Job { part, first, top, bottom, tolerances, amount }
}

// Whichever thread made it, this has the cleaned samples of its job's strip.
type CleanedStrip { job: Job, samples: List<u8> }
  claim @samples.size == (@job.bottom - @job.top) * @job.part.width * @job.part.channels
  claim model.are_cleaned(@samples, @job.part, @job.tolerances, @job.amount, @job.top - @job.first)

// A job has one stage, and needs nothing from another.
Job is parallel.Step {
  fn reads(self, _stage: Size, _slot: Size, _earlier: [CleanedStrip?]) -> Size? { none }
  fn writes(self, _slot: Size) -> Bool { false }

  fn run(
    take self,
    _stage: Size,
    take _work: ()?,
    take _inputs: List<CleanedStrip?>,
  ) -> (CleanedStrip, ()?) {
    var samples = List.filled((@bottom - @top) * @row_size(), u8(0))
    strips.denoise_strip(@part, @tolerances, @amount, @top - @first, edit samples)
    (CleanedStrip { job: self, samples }, none)
  }
}

// The results are written in pieces that stay in the cache, and end where a file's pages do.
const usual_piece_size = 256 * 1024
pub type PieceSize = Size where it >= 1

// Writes the two results. It fails with `changed` if the photo's file has changed since it was
// opened, and what it wrote is then of no use.
//
// This thread reads and writes while the others filter. `cores.fold` could do that too, but while a
// program has several tasks its saves don't start on the disk until they end, which is much slower.
pub fn Source.clean(
  self,
  tolerances: Tolerances,
  amount: Amount,
  edit cleaned_file: Writer,
  edit removed_file: Writer,
  strip_height: Height = usual_height,
  piece_size: PieceSize = usual_piece_size,
) {
  Layout { width, height, channels, .. } = @layout
  header = netpbm.header_for(width, height, channels)
  cleaned_file.add(header)
  removed_file.add(header)

  var slots = List<List<CleanedStrip>>()
  _ = parallel.run_ahead(
    next: (number, _) => {
      top = number * strip_height
      if top >= height { return none }
      @job(top, min(top + strip_height, height), tolerances, amount)
    },
    planner: (),
    plan: (take _, job) => ((), [job]),
    edit slots,
    parallel.Limits { items: 2 * cores.count() },
    total: (),
    add: (take _, take strip) => strip.write(
      header.size,
      piece_size,
      edit cleaned_file,
      edit removed_file,
    ),
  )

  if cleaned_file.position() != header.size + width * height * channels {
    panic("a strip was lost")
  }

  if @file.stat() != @stat { fail @file.error(:changed) }
}

fn CleanedStrip.write(
  take self,
  header_size: Size,
  piece_size: PieceSize,
  edit cleaned_file: Writer,
  edit removed_file: Writer,
) {
  // `run_ahead` passes the strips on in order, which a proof can't see.
  require cleaned_file.position() == header_size + @job.top * @job.row_size()
  require removed_file.position() == cleaned_file.position()

  // Each byte is the right one for the place where it lands in its file.
  claim before add_cleaned(file, piece) {
    every photo: Picture {
      if @job.is_from(photo) {
        is_cleaned_at(piece, file.position() - header_size, photo, @job.tolerances, @job.amount)
      }
    }
  }

  claim before add_removed(file, piece) {
    every photo: Picture {
      if @job.is_from(photo) {
        removed.is_drawn_at(
          piece,
          file.position() - header_size,
          photo,
          @job.tolerances,
          @job.amount,
        )
      }
    }
  }

  // Each file gets its own picture, and all of the strip.
  claim before add_cleaned(file, _) { file.name == (old cleaned_file).name }
  claim before add_removed(file, _) { file.name == (old removed_file).name }
  claim never uses files except [add_cleaned, add_removed]
  claim if succeeds {
    end = header_size + @job.bottom * @job.part.width * @job.part.channels
    cleaned_file.position() == end and removed_file.position() == end
  }

  spec cleaned = @samples
  spec start = @job.top * @job.part.width * @job.part.channels
  spec job = @job
  var samples = take @samples, at: Size = 0
  before = @job.part.samples[(@job.top - @job.first) * @job.row_size()..]
  prove every photo: Picture {
    if job.is_from(photo) {
      is_cleaned_at(cleaned, start, photo, job.tolerances, job.amount)
        and appears_at(photo.samples, before, start)
    }
  } by {
    model.cleans_as_the_whole(
      job.part, photo, job.tolerances, job.amount, job.first, job.top, job.bottom,
    )
  }

  while at < samples.size {
    invariant at <= samples.size,
      samples.size == cleaned.size,
      every i in at..samples.size { samples[i] == cleaned[i] }
    invariant cleaned_file.position() == header_size + start + at
    invariant removed_file.position() == header_size + start + at

    edit piece = samples[at..].first_items(piece_size - cleaned_file.position() % piece_size)
    add_cleaned(edit cleaned_file, piece)
    removed.draw(before[at..][..piece.size], edit piece)
    add_removed(edit removed_file, piece)
    at += piece.size
  }
}

// These two let a claim tell one file's writes from the other's.
fn add_cleaned(edit file: Writer, piece: [u8]) {
  claim before Writer.add(_, added) { added == piece }
  claim if succeeds { file.position() == (old file).position() + piece.size }

  file.add(piece)
}

fn add_removed(edit file: Writer, piece: [u8]) {
  claim before Writer.add(_, added) { added == piece }
  claim if succeeds { file.position() == (old file).position() + piece.size }

  file.add(piece)
}

spec fn is_cleaned_at(
  piece: [u8],
  start: Int,
  photo: Picture,
  tolerances: Tolerances,
  amount: Int,
) -> Bool {
  every i, level in piece { level == model.cleaned(photo, tolerances, amount, start + i) }
}
