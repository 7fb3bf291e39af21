// The parts of a photo that its owner says hold nothing but grain.
import ./flat { square_side, reach }
import ./grain_model

// In pixels, from the photo's top left.
pub data Rectangle { left: Size, top: Size, width: Size, height: Size }

// Reads "X,Y,WIDTH,HEIGHT".
pub fn parse(text: Str) -> Rectangle? {
  [left, top, width, height] = text.split(',').list() else return none
  Rectangle {
    left: try pixels(left),
    top: try pixels(top),
    width: try pixels(width),
    height: try pixels(height),
  }
}

fn pixels(digits: Str) -> Size? { Size.of(try digits.parse_digits(10)) }

pub fn Rectangle.is_within(self, width: Size, height: Size) -> Bool {
  @left + @width <= width and @top + @height <= height
}

pub fn Rectangle.has_a_square(self) -> Bool {
  claim result == any x: Size {
    any y: Size { grain_model.is_marked([self], x, y) }
  }

  prove @holds(@left.ceil_div(square_side), @top.ceil_div(square_side))
    == grain_model.is_marked([self], @left.ceil_div(square_side), @top.ceil_div(square_side))
  @holds(@left.ceil_div(square_side), @top.ceil_div(square_side))
}

// Whether square (x, y) lies within it, along with all that the square's pairs reach.
fn Rectangle.holds(self, x: Size, y: Size) -> Bool {
  spans(@left, @width, x) and spans(@top, @height, y)
}

fn spans(start: Size, length: Size, square: Size) -> Bool {
  start <= square * square_side and (square + 1) * square_side + reach <= start + length
}

// Marks the squares that lie within a single rectangle. `across` and `down` count squares.
pub fn marks(marked: [Rectangle], across: Size, down: Size) -> List<List<Bool>> {
  claim result.size == down
  claim every y, row in result {
    row.size == across and every x, mark in row { mark == grain_model.is_marked(marked, x, y) }
  }

  List.filled_by(down, y => {
    List.filled_by(across, x => marked.any(each => each.holds(x, y)))
  })
}
