// Facts about a band's readings, which both ways of fitting a curve rely on.
part of grain_model

pub proof fn has_few_patches(width: Size, height: Size) {
  claim patches_along(height) * patches_along(width) * patch_area <= width * height

  prove patches_along(height) * patch_side * width <= height * width
  prove patches_along(height) * patches_along(width) * patch_side <= patches_along(height) * width
}

pub proof fn counts_rise(readings: [Reading], band: Int, low: Int, high: Int) {
  require low <= high
  claim flats_below(readings, band, low) <= flats_below(readings, band, high)
}

pub proof fn is_ranked(readings: [Reading], band: Int, rank: Int, grain: Int, at_most: Int) {
  require 0 <= grain <= at_most
  require flats_below(readings, band, grain) <= rank < flats_below(readings, band, grain + 1)
  claim ranked(readings, band, rank, at_most) == grain

  if at_most > grain {
    counts_rise(readings, band, grain + 1, at_most)
    is_ranked(readings, band, rank, grain, at_most - 1)
  }
}

pub proof fn was_read(readings: [Reading], band: Int, grain: Int) {
  require flats_below(readings, band, grain) < flats_below(readings, band, grain + 1)
  claim any each in readings { is_flat_in_band(each, band) and each.grain == grain }
}

proof fn sum_is_in_band(readings: [Reading], band: Int) {
  flats = flat_count(readings, band)
  claim band * band_width * flats
    <= brightness_sum(readings, band)
    <= ((band + 1) * band_width - 1) * flats

  if readings.size > 0 { sum_is_in_band(readings[..readings.size - 1], band) }
}

pub proof fn mean_is_in_band(readings: [Reading], band: Int) {
  flats = flat_count(readings, band)
  claim if flats > 0 { brightness_sum(readings, band) / flats / band_width == band }

  sum_is_in_band(readings, band)
  prove if flats > 0 {
    band * band_width <= brightness_sum(readings, band) / flats < (band + 1) * band_width
  }
}

pub proof fn points_are_in_order(readings: [Reading], bands: Int) {
  require 0 <= bands <= band_count

  found = points(readings, bands)
  claim found.size <= bands, every point in found { point.brightness < bands * band_width }
  claim every i in 1..found.size { found[i - 1].brightness < found[i].brightness }

  if bands > 0 {
    points_are_in_order(readings, bands - 1)
    mean_is_in_band(readings, bands - 1)
  }
}
