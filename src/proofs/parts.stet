// Why some rows of a photo, with their margins, are cleaned just as they are in the whole photo.
part of model

// Whether a part of the photo, which starts at row `first`, has all of the rows that decide the
// results from `top` up to `bottom`.
pub spec fn covers(part: Picture, photo: Picture, first: Int, top: Int, bottom: Int) -> Bool {
  reach = search_radius + patch_radius
  part.is_part_of(photo, first)
    and 0 <= top < bottom <= photo.height
    and first == max(top - reach, 0)
    and first + part.height == min(bottom + reach, photo.height)
}

pub proof fn cleans_as_the_whole(
  part: Picture,
  photo: Picture,
  tolerances: Tolerances,
  amount: Int,
  first: Int,
  top: Int,
  bottom: Int,
) {
  require covers(part, photo, first, top, bottom)
  claim every i in 0..(bottom - top) * part.width * part.channels {
    cleaned_from(part, tolerances, amount, top - first, i)
      == cleaned(photo, tolerances, amount, top * part.width * part.channels + i)
  } by {
    (x, y) = (i / photo.channels % photo.width, top + i / photo.channels / photo.width)
    (here, there) =
      (Pixel { photo: part, tolerances, x, y: y - first }, Pixel { photo, tolerances, x, y })
    has_the_same_surroundings(here, there, first, top, bottom)
    look_alikes_agree(here, there, i % photo.channels)
    unlike_patches_change_nothing(here, there, amount, i % photo.channels)
    counts_from_a_row(photo, tolerances, amount, top, i)
  }
}

pub proof fn counts_from_a_row(
  photo: Picture,
  tolerances: Tolerances,
  amount: Int,
  top: Int,
  index: Int,
) {
  require top >= 0, index >= 0

  whole = top * photo.width * photo.channels + index
  claim cleaned_from(photo, tolerances, amount, top, index)
    == cleaned(photo, tolerances, amount, whole)

  pixel = index / photo.channels
  prove whole / photo.channels == top * photo.width + pixel
    and whole % photo.channels == index % photo.channels
}

spec fn look_the_same(a: Pixel, b: Pixel) -> Bool {
  reach = search_radius + patch_radius
  a.photo.channels == b.photo.channels
    and identical(a.tolerances, b.tolerances)
    and every dx in -reach..=reach {
      every dy in -reach..=reach { agree_at(a, b, dx, dy) }
    }
}

spec fn agree_at(a: Pixel, b: Pixel, dx: Int, dy: Int) -> Bool {
  every channel in 0..a.photo.channels {
    a.level_of(dx, dy, channel) == b.level_of(dx, dy, channel)
  }
}

proof fn has_the_same_surroundings(a: Pixel, b: Pixel, first: Int, top: Int, bottom: Int) {
  require covers(a.photo, b.photo, first, top, bottom), top <= b.y < bottom
  require a.x == b.x, a.y == b.y - first, identical(a.tolerances, b.tolerances)
  claim look_the_same(a, b)

  reach = search_radius + patch_radius
  prove every dx in -reach..=reach {
    every dy in -reach..=reach { agree_at(a, b, dx, dy) }
  } by {
    prove every channel in 0..a.photo.channels {
      a.level_of(dx, dy, channel) == b.level_of(dx, dy, channel)
    } by {
      stores_the_same(
        a.photo,
        b.photo,
        first,
        reflected(a.x + dx, a.photo.width),
        reflected(a.y + dy, a.photo.height),
        channel,
      )
    }
  }
}

pub proof fn stores_the_same(
  part: Picture,
  photo: Picture,
  first: Int,
  x: Int,
  y: Int,
  channel: Int,
) {
  require part.is_part_of(photo, first),
    0 <= x < part.width,
    0 <= y < part.height,
    0 <= channel < part.channels
  claim stored(part, x, y, channel) == stored(photo, x, first + y, channel)
}

proof fn rows_agree(a: Pixel, b: Pixel, dx: Int, dy: Int, row: Int) {
  require look_the_same(a, b),
    dx.abs() <= search_radius,
    dy.abs() <= search_radius,
    row.abs() <= patch_radius
  claim row_distance(a.photo, a.x, a.y + row, a.x + dx, a.y + dy + row)
    == row_distance(b.photo, b.x, b.y + row, b.x + dx, b.y + dy + row)
  claim row_tolerance(a.photo, a.tolerances, a.x, a.y + row)
    == row_tolerance(b.photo, b.tolerances, b.x, b.y + row)

  pixels_agree(a, b, -1, row, dx - 1, dy + row)
  pixels_agree(a, b, 0, row, dx, dy + row)
  pixels_agree(a, b, 1, row, dx + 1, dy + row)
}

proof fn pixels_agree(a: Pixel, b: Pixel, x: Int, y: Int, u: Int, v: Int) {
  require a.photo.channels == b.photo.channels,
    identical(a.tolerances, b.tolerances),
    agree_at(a, b, x, y),
    agree_at(a, b, u, v)
  claim pixel_distance(a.photo, a.x + x, a.y + y, a.x + u, a.y + v)
    == pixel_distance(b.photo, b.x + x, b.y + y, b.x + u, b.y + v)
  claim pixel_tolerance(a.photo, a.tolerances, a.x + x, a.y + y)
    == pixel_tolerance(b.photo, b.tolerances, b.x + x, b.y + y)
}

proof fn distances_agree(a: Pixel, b: Pixel, dx: Int, dy: Int) {
  require look_the_same(a, b), dx.abs() <= search_radius, dy.abs() <= search_radius
  claim a.distance_to(dx, dy) == b.distance_to(dx, dy), a.limit() == b.limit()

  rows_agree(a, b, dx, dy, -1)
  rows_agree(a, b, dx, dy, 0)
  rows_agree(a, b, dx, dy, 1)
}

proof fn look_alikes_agree(a: Pixel, b: Pixel, channel: Int) {
  require look_the_same(a, b), 0 <= channel < a.photo.channels
  claim have_the_same_look_alikes(a, b, channel)

  distances_agree(a, b, 0, 0)

  // All of their neighbors agree, like or unlike.
  prove every dx in -search_radius..=search_radius {
    every dy in -search_radius..=search_radius {
      a.distance_to(dx, dy) == b.distance_to(dx, dy)
        and a.level_of(dx, dy, channel) == b.level_of(dx, dy, channel)
    }
  } by {
    // A neighbor's patch lies within the surroundings that the two pixels share.
    distances_agree(a, b, dx, dy)

    // So does the neighbor itself.
    prove agree_at(a, b, dx, dy)
  }
}
