import random
import ./fitting
import ./noise
import ./scenes { painted, quilt }

test "every reading is the plain one, on both sides of a group's edge" {
  width = each(group_width + 5, group_width + 6, plane_width - 1, plane_width, 2 * group_width + 22)
  picture = quilt(width, 54, each(1, 3), width)
  found = fitting.readings(picture)
  expect found == flat.readings(picture)
  expect found.any(reading => reading.is_usable)
  expect fitting.measure(picture, []) == noise.measure(picture)
}

test "a square's largest sums don't wrap" {
  var rng = random.new(1)
  white = painted(38, 38, 3, (_, _, _) => 255 - rng.below(2))
  harsh = painted(38, 38, 3, (_, _, _) => 255 * rng.below(2))
  checkered = painted(38, 38, 3, (x, y, _) => (x + y) % 2 * 255)
  picture = each(white, harsh, checkered)
  expect fitting.measure(picture, []) == noise.measure(picture)
}
