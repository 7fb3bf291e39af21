// Facts about a band's readings, which both ways of fitting a curve rely on.
part of grain_model

pub proof fn has_few_squares(width: Size, height: Size) {
  claim squares_along(height) * squares_along(width) * square_area <= width * height
}

pub proof fn counts_rise(readings: [Reading], band: Int, low: Int, high: Int) {
  require low <= high
  claim usable_below(readings, band, low) <= usable_below(readings, band, high)
}

pub proof fn is_ranked(readings: [Reading], band: Int, rank: Int, grain: Int, at_most: Int) {
  require 0 <= grain <= at_most
  require usable_below(readings, band, grain) <= rank < usable_below(readings, band, grain + 1)
  claim ranked(readings, band, rank, at_most) == grain

  if at_most > grain { is_ranked(readings, band, rank, grain, at_most - 1) }
}

pub proof fn was_read(readings: [Reading], band: Int, grain: Int) {
  require usable_below(readings, band, grain) < usable_below(readings, band, grain + 1)
  claim any each in readings { is_usable_in_band(each, band) and each.grain == grain }
}

proof fn sum_is_in_band(readings: [Reading], band: Int) {
  usable = usable_count(readings, band)
  claim band * band_width * usable
    <= brightness_sum(readings, band)
    <= ((band + 1) * band_width - 1) * usable

  if readings.size > 0 { sum_is_in_band(readings[..readings.size - 1], band) }
}

pub proof fn mean_is_in_band(readings: [Reading], band: Int) {
  usable = usable_count(readings, band)
  claim if usable > 0 { brightness_sum(readings, band) / usable / band_width == band }

  // Each brightness is in the band, so their sum is between the same multiple of its ends.
  sum_is_in_band(readings, band)
}

pub proof fn points_are_in_order(readings: [Reading], bands: Int, quorum: Quorum) {
  require 0 <= bands <= band_count

  found = points(readings, bands, quorum)
  claim found.size <= bands, every point in found { point.brightness < bands * band_width }
  claim every i in 1..found.size { found[i - 1].brightness < found[i].brightness }

  if bands > 0 {
    points_are_in_order(readings, bands - 1, quorum)

    // The last band's point lies in that band, with or without the clipped readings.
    calmest_is_among_them(readings, bands - 1, quorum)
    calmest_is_among_them(unclipped(readings), bands - 1, quorum)
  }
}

proof fn has_its_rank(readings: [Reading], band: Int, rank: Int, at_most: Int) {
  require at_most >= 0, 0 <= rank < usable_below(readings, band, at_most + 1)

  grain = ranked(readings, band, rank, at_most)
  claim usable_below(readings, band, grain) <= rank < usable_below(readings, band, grain + 1)

  if at_most > 0 and usable_below(readings, band, at_most) > rank {
    has_its_rank(readings, band, rank, at_most - 1)
  }
}

proof fn is_among_them(readings: [Reading], band: Int, quorum: Quorum) {
  claim if point_among(readings, band, quorum) is some(point) {
    point.brightness / band_width == band
      and any each in readings { is_usable_in_band(each, band) and each.grain == point.grain }
  }

  if point_among(readings, band, quorum) is some(point) {
    has_its_rank(readings, band, usable_count(readings, band) / 4, 255 * grain_per_level)
    mean_is_in_band(readings, band)
  }
}

proof fn calmest_is_among_them(readings: [Reading], band: Int, quorum: Quorum) {
  claim (calmest_point(readings, band, quorum) is none)
    == (point_among(readings, band, quorum) is none)
  claim if calmest_point(readings, band, quorum) is some(point) {
    point.brightness / band_width == band
      and any each in readings { is_usable_in_band(each, band) and each.grain == point.grain }
  }

  is_among_them(readings, band, quorum)

  // A reading that is still usable among the calm ones was usable to begin with.
  if point_among(readings, band, quorum) is some(point) {
    is_among_them(calmer_than(readings, point.grain), band, quorum)
  }
}

// Whether two lists of readings have the same tallies in one band.
pub spec fn agree_in_band(a: [Reading], b: [Reading], band: Int) -> Bool {
  square_count(a, band) == square_count(b, band)
    and brightness_sum(a, band) == brightness_sum(b, band)
    and every grain: Int { usable_below(a, band, grain) == usable_below(b, band, grain) }
}

pub proof fn points_agree(a: [Reading], b: [Reading], band: Int, quorum: Quorum) {
  require agree_in_band(a, b, band)
  claim point_among(a, band, quorum) == point_among(b, band, quorum)

  ranks_agree(a, b, band, usable_count(a, band) / 4, 255 * grain_per_level)
}

proof fn ranks_agree(a: [Reading], b: [Reading], band: Int, rank: Int, at_most: Int) {
  require agree_in_band(a, b, band)
  claim ranked(a, band, rank, at_most) == ranked(b, band, rank, at_most)

  if at_most > 0 { ranks_agree(a, b, band, rank, at_most - 1) }
}

proof fn keeps_a_point(readings: [Reading], bands: Int, band: Int, quorum: Quorum) {
  require 0 <= band < bands
  claim if band_point(readings, band, quorum) is some(point) {
    points(readings, bands, quorum).has(point)
  }

  if band < bands - 1 { keeps_a_point(readings, bands - 1, band, quorum) }
}

proof fn is_from_a_reading(readings: [Reading], bands: Int, quorum: Quorum, point: Point) {
  require bands <= band_count, points(readings, bands, quorum).has(point)
  claim any each in readings {
    is_usable_in_band(each, point.brightness / band_width) and each.grain == point.grain
  }

  band = bands - 1
  if points(readings, band, quorum).has(point) {
    is_from_a_reading(readings, band, quorum, point)
  } else {
    calmest_is_among_them(readings, band, quorum)
    calmest_is_among_them(unclipped(readings), band, quorum)
  }
}

proof fn are_from_flat_blocks(layer: Layer, x: Int, y: Int) {
  require 0 <= layer.channel < layer.photo.channels
  decreases (max(y, 0), max(x, 0))
  claim every each in layer.readings_before(x, y) {
    if each.is_usable {
      layer.has_square_in_flat_block(each.brightness / band_width, each.grain)
    }
  }

  if x > 0 {
    are_from_flat_blocks(layer, x - 1, y)
  } else if y > 0 {
    are_from_flat_blocks(layer, squares_along(layer.photo.width), y - 1)
  }
}

proof fn are_from_chosen_squares(layer: Layer, x: Int, y: Int) {
  require 0 <= layer.channel < layer.photo.channels
  decreases (max(y, 0), max(x, 0))
  claim every each in layer.chosen_before([], x, y) {
    layer.has_square_in_flat_block(each.brightness / band_width, each.grain)
  }

  if x > 0 {
    are_from_chosen_squares(layer, x - 1, y)
  } else if y > 0 {
    are_from_chosen_squares(layer, squares_along(layer.photo.width), y - 1)
  }
}
