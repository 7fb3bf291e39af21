import random
import ./scenes { painted, quilt }
import ./survey { ShortGrain }

// Lists the fast code's readings as `flat.readings` lists the plain ones.
pub fn readings(picture: Picture) -> List<Reading> {
  rows = List.filled_by(flat.squares_along(picture.height), i => survey.square_row(picture, i))
  marks = List.filled_by(3, channel => in_flat_blocks(rows, channel))
  var found = List<Reading>()
  for y, row in rows {
    for x, square in row {
      for channel, grain in square.grains {
        (brightness, is_usable) = (square.brightnesses[channel], marks[channel][y][x])
        if grain > 0 {
          found.push(Reading { channel, brightness, grain, is_usable })
        }
      }
    }
  }

  found
}

type SmallSide = Int where 1 <= it <= 100

test "small pictures give the plain curves" (
  width: SmallSide,
  height: SmallSide,
  channels: Channels,
  seed: u16,
) {
  picture = quilt(width, height, channels, seed)
  expect measure(picture, []) == noise.measure(picture)
}

// It's even in all of its channels that have grain, or in none.
fn square_of(grains: [ShortGrain; 3], brightnesses: [u8; 3], is_even: Bool) -> Square {
  are_even = [is_even and grains[0] > 0, is_even and grains[1] > 0, is_even and grains[2] > 0]
  Square { grains, brightnesses, are_even, has_no_detail: is_even }
}

fn gray_square(grain: u16, is_even: Bool = true) -> Square {
  square_of([grain, 0, 0], [80, 0, 0], is_even)
}

test "a band takes its lower quartile, wherever that falls in a byte" (offset: u8, step: u8) {
  grains = List.filled_by(12, i => u16(1 + Int(offset) + i * 5 % 12 * step))
  rows = grains.chunks(6).map(row => row.map(grain => gray_square(grain)))
  expect fit(rows, 1)[0].points == [Point { brightness: 80, grain: grains.sorted()[3] }]
}

test "a band is left out if under a tenth of its squares are in flat blocks" {
  (per_row, points) = each((20, 1), (21, 0))
  row = List.filled_by(per_row, x => gray_square(900, is_even: x < 2))
  expect fit([row, row], 1)[0].points.size == points
}

test "calm squares are preferred as the plain fit prefers them, clipped or not" (seed: u16) {
  var rng = random.new(seed)
  share = rng.between(2, 12)
  row = List.filled_by(40, _ => {
    grain = if rng.below(share) == 0 { rng.between(200, 1100) } else { rng.between(2000, 2100) }
    Square { ..gray_square(u16(grain)), brightnesses: [u8(rng.below(32)), 0, 0] }
  })

  readings = (row + row).map(square => {
    Reading {
      channel: 0,
      brightness: square.brightnesses[0],
      grain: square.grains[0],
      is_usable: true,
    }
  })

  expect fit([row, row], 1) == [noise.fit(readings, :first)]
}

test "a clipped square helps to make up a block of four, but is only measured as a last resort" {
  shadow = Square { ..gray_square(900), brightnesses: [10, 0, 0] }
  sky = Square { ..gray_square(300), brightnesses: [1, 0, 0] }
  expect fit([[sky, shadow], [shadow, shadow]], 1)[0].points
    == [Point { brightness: 10, grain: 900 }]
  expect fit([[sky, sky], [shadow, shadow]], 1)[0].points == [Point { brightness: 5, grain: 300 }]
}

test "only a channel that has no band is measured again, on squares in another's measured band" {
  // Two little walls are beside cloth. Only the first stands out, and only in red.
  first = square_of([900, 800, 0], [200, 40, 0], is_even: true)
  cloth = List.filled_by(80, x => {
    square_of([5000, 5000, 0], [80, u8(40 + x % 2 * 40), 0], is_even: false)
  })

  // These are the second wall's brightness and grain in red, and whether green is measured on it.
  (red, red_grain, is_used) =
    each<(u8, u16, Bool)>((80, 700, false), (200, 0, false), (200, 900, true))
  second = square_of([red_grain, 600, 0], [red, 80, 0], is_even: true)
  var green: List<Point> = [Point { brightness: 40, grain: 800 }]
  if is_used { green.push(Point { brightness: 80, grain: 600 }) }

  row = cloth + [first, first, second, second]
  expect fit([row, row], 3).map(curve => curve.points)
    == [[Point { brightness: 200, grain: 900 }], green, []]
}

type Corner = Int where 0 <= it <= 40
type Length = Int where 22 <= it <= 60

test "rectangles give the plain curves, whatever is outside them" (
  first: (Corner, Corner, Length, Length),
  second: (Corner, Corner, Length, Length),
  channels: Channels,
  seed: u16,
) {
  marked =
    [first, second].map(((left, top, width, height)) => Rectangle { left, top, width, height })
  picture = quilt(100, 100, channels, seed)
  repainted = painted(100, 100, channels, (x, y, channel) => {
    is_inside =
      marked.any(each => 0 <= x - each.left < each.width and 0 <= y - each.top < each.height)
    if is_inside { picture.row(y)[x * channels + channel] } else { (x * y + seed) % 256 }
  })

  expect measure(picture, marked) == noise.measure(picture, marked)
  expect measure(repainted, marked) == measure(picture, marked)
}
