// Reads a saved copy of the table that `noise.report` prints, which may have been edited.
import ./flat { Grain, grain_per_level }
import ./noise { Curve, Point, band_count, band_width }
import ./picture { Channels }

pub type Problem = empty | no_rows | wrong_line(Size, Mistake)

pub Problem is Shown {
  fn text(self) -> LogLine {
    match self {
      :empty => "it has no table in it"
      :no_rows => "it has a heading and no rows"
      :wrong_line(number, mistake) => "line {number}: {mistake.message}"
    }
  }
}

pub table Mistake | message: LogLine {
  stray_byte      | "it has a character that doesn't belong in a table"
  too_many_words  | "it has more words than a line of a table can"
  wrong_heading   | "it isn't the heading that's printed for this photo's channels"
  wrong_size      | "it needs a band, and one cell for each channel"
  wrong_band      | "it doesn't start with a band, such as 16-31"
  out_of_order    | "its band isn't higher than the last"
  wrong_cell      | "a cell has to be -, or a number from 0 to 255 with at most one decimal"
  after_no_grain  | "nothing can follow \"No grain was found.\""
}

type Expected = heading | row(lowest_band: Int) | nothing

// This takes the file a piece at a time, so that a wrong one is refused without reading the rest.
pub type Parser {
  columns: List<List<Point>>,  // One for each channel
  expected: Expected = :heading,
  line_number: Size = 1,
  words: List<Text> = [],  // The line so far, apart from the word that's being read
  word: Text = "",
  is_after_return: Bool = false,
}

pub fn Parser.new(channels: Channels) -> Parser { Parser { columns: List.filled(channels, []) } }

pub fn Parser.add(edit self, piece: [u8]) {
  for byte in piece {
    match byte {
      '\n' => @end_line()
      _ if @is_after_return => fail @wrong(:stray_byte)
      '\r' => @is_after_return = true
      ' ' | '\t' => @end_word()
      '!'..='~' => @word.push(byte)
      else => fail @wrong(:stray_byte)
    }
  }
}

// Returns a curve for each channel, once the whole file has been added.
pub fn Parser.finish(edit self) -> List<Curve> {
  @end_line()
  if @expected is :heading { fail Problem.empty }
  if @expected is :row(0) { fail Problem.no_rows }  // Any row would have ruled out band 0.

  // allow(slow-guard): it checks the order of at most 16 points.
  @columns.map(points => Curve { points })
}

fn Parser.wrong(self, mistake: Mistake) -> Problem { :wrong_line(@line_number, mistake) }

// No line that's right has more words than this, so one is refused without waiting for its end.
const max_words = 4

fn Parser.end_word(edit self) {
  if @word.is_empty() { return }
  if @words.size == max_words { fail @wrong(:too_many_words) }
  @words.push(replace(edit @word, ""))
}

fn Parser.end_line(edit self) {
  @end_word()
  if not @words.is_empty() { @read_line(replace(edit @words, [])) }
  @line_number += 1
  @is_after_return = false
}

fn Parser.read_line(edit self, words: [Text]) {
  @expected = match @expected {
    :heading if words.join(" ") == noise.no_grain => :nothing
    :heading
      if words[0] == noise.band_heading and words[1..] == noise.channel_names(@columns.size) =>
        :row(0)
    :heading => fail @wrong(:wrong_heading)
    :row(lowest_band) => :row(@read_row(words, lowest_band) + 1)
    :nothing => fail @wrong(:after_no_grain)
  }
}

// Adds the row's numbers to their columns, and returns its band.
fn Parser.read_row(edit self, words: [Text], lowest_band: Int) -> Int {
  if words.size != 1 + @columns.size { fail @wrong(:wrong_size) }
  band = List.filled_by(band_count, noise.band_name).find(words[0]) else fail @wrong(:wrong_band)
  if band < lowest_band { fail @wrong(:out_of_order) }

  for channel, cell in words[1..] {
    if cell == "-" { continue }
    grain = read_grain(cell) else fail @wrong(:wrong_cell)
    @columns[channel].push(Point { brightness: u8(band * band_width + band_width / 2), grain })
  }

  band
}

fn read_grain(cell: Str) -> Grain? {
  (whole, after_point) = cell.cut('.')
  decimal = after_point else "0"
  if decimal.size != 1 { return none }

  levels = try u8.of(try whole.parse_digits(10))
  nearest_grain(try Tenths.of(10 * Int(levels) + try decimal.parse_digits(10)))
}

type Tenths = Int where 0 <= it <= 2550

fn nearest_grain(tenths: Tenths) -> Grain {
  // It's less than half of a 256th of a level off.
  claim (10 * result - 256 * tenths).abs() < 5

  (tenths * grain_per_level + 5) / 10
}
