// The command's options, and the rectangles that are typed in them.
import cli
import ./blend { Amount, full_amount }
import ./rectangles { Rectangle }

// Removes the grain from a photo, which is a binary PGM or PPM file.
pub data Options {
  photo: cli.File,               // the grainy photo
  cleaned: cli.File,             // where to save the result
  removed: cli.File,             // where to save a picture of what was removed
  strength: u16 = 100,           // scale the noise limit: less keeps faint detail, more is smoother
  amount: Amount = full_amount,  // scale the change to each pixel: less keeps a share of the grain
  flat: List<cli.AnyText>,       // measure only this rectangle, which holds nothing but grain
  grain: cli.File?,              // take the grain from a saved copy of the printed table
  replace: Bool,                 // replace results that exist, even if the photo comes from a pipe
} where flat.is_empty() or grain is none, "--flat and --grain can't be used together"

pub Options is cli.Cli {
  photo as "PHOTO",
  cleaned as "CLEANED",
  removed as "REMOVED",
  strength as "-s --strength PERCENT",
  amount as "--amount PERCENT",
  flat as "--flat X,Y,WIDTH,HEIGHT",
  grain as "--grain TABLE"
}

pub fn read_rectangle(typed: cli.AnyText) -> Rectangle {
  rectangle = rectangles.parse(typed.text())
    else fail wrong_rectangle(typed, "it has to be X,Y,WIDTH,HEIGHT, in whole pixels")
  if not rectangle.has_a_square() {
    fail wrong_rectangle(typed, "it holds no square of 22 by 22 that starts at multiples of 16")
  }

  rectangle
}

// `marked` has the rectangle that was read from each `--flat`.
pub fn refuse_outside(options: Options, marked: [Rectangle], width: Size, height: Size) {
  claim succeeds == every each in marked { each.is_within(width, height) }

  if marked.find_where(each => not each.is_within(width, height)) is some(i) {
    fail wrong_rectangle(
      options.flat[i],
      "it reaches outside the photo, which is {width} by {height}",
    )
  }
}

fn wrong_rectangle(typed: cli.AnyText, reason: LogLine) -> cli.Error {
  cli.invalid("degrain", "--flat {typed.text()}: {reason}")
}
