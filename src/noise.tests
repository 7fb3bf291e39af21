import random
import ./scenes { Cloth, Texture, fine_hair, knit, painted, smeared, with_grain }

fn is_near(measured: Grain, levels: F64) -> Bool {
  (F64(measured) / 256.0 / levels - 1.0).abs() < 0.12
}

test "shadows and highlights each get their own grain, in each channel" {
  true_grain = [[3.0, 9.0], [6.0, 12.0], [10.0, 4.0]]
  clean = painted(86, 54, 3, (x, _, _) => if x < 42 { 40 } else { 200 })
  curves = measure(with_grain(clean, 1, (level, channel) => true_grain[channel][level / 128]))
  for channel, curve in curves {
    expect is_near(curve.grain_at(40), true_grain[channel][0])
    expect is_near(curve.grain_at(200), true_grain[channel][1])
  }

  expect curves.size == 3
}

test "a picture that's mostly hair or fabric is measured on the little that's flat" {
  texture = each(Texture.all)
  clean = painted(182, 54, 1, (x, y, _) => if x < 38 { 100 } else { texture.level(x, y) })
  expect is_near(measure(with_grain(clean, 2, (_, _) => 6.0))[0].grain_at(100), 6.0)
}

test "cloth isn't taken for grain, whatever its pitch and angle" {
  cloth = each(Cloth.all)
  var mistaken = List<(F64, Int)>()
  for half_pixels in 5..=24 {
    pitch = F64(half_pixels) / 2.0
    for degrees in 0..180 by 5 {
      clean = painted(40, 40, 1, (x, y, _) => cloth.level(pitch, degrees, x, y))
      curve = measure(with_grain(clean, degrees, (_, _) => 4.0))[0]
      if not curve.points.is_empty() { mistaken.push((pitch, degrees)) }
    }
  }

  expect (mistaken.size, mistaken.first()) == (0, none)
}

test "at most one knit in thirty is taken for grain, over all pitches and angles" {
  var mistaken = 0
  for pitch in 3..=20 {
    for degrees in 0..180 by 10 {
      photo = with_grain(knit(54, pitch, degrees), degrees, (_, _) => 4.4)
      mistaken += Int(not measure(photo)[0].points.is_empty())
    }
  }

  expect mistaken <= 324 / 30
}

test "a plain wall's grain is found, whether it's fine or smeared, faint or strong" {
  (is_smeared, grain) = (each(false, true), each(2.0, 5.0, 12.0))
  for seed in 0..10 {
    fine = with_grain(painted(88, 88, 1, (_, _, _) => 104), seed, (_, _) => {
      if is_smeared { grain * 16.0 / 6.0 } else { grain }
    })

    expect is_near(measure(if is_smeared { smeared(fine) } else { fine })[0].grain_at(104), grain)
  }
}

test "grain that's smeared over its neighbors is measured" {
  fine = with_grain(painted(104, 104, 3, (_, _, _) => 104), 4, (_, _) => 16.0)
  for curve in measure(smeared(fine)) { expect is_near(curve.grain_at(104), 6.0) }
}

test "fine hair isn't taken for grain, whatever its angle" {
  mistaken = List.filled_by(180, degrees => degrees).filter(degrees => {
    hair = with_grain(fine_hair(72, degrees), degrees, (_, _) => 4.0)
    not measure(hair)[0].points.is_empty()
  })

  expect mistaken == []
}

type Percent = Int where 1 <= it <= 8

test "lights on a plain sky have no grain, however they're scattered, and nor do dark specks" (
  cover: Percent,
  sky: u8,
  seed: u16,
) {
  var rng = random.new(seed)
  furthest = each(0, 255)
  photo = painted(54, 54, each(1, 3), (_, _, _) => {
    if rng.below(100) < cover { rng.between(min(sky, furthest), max(sky, furthest)) } else { sky }
  })

  whole = Rectangle { left: 0, top: 0, width: 54, height: 54 }
  expect report(measure(photo) + measure(photo, [whole])) == "No grain was found.\n"
}

test "a wide black border doesn't hide the grain in the shadows" {
  clean = painted(54, 134, 1, (_, y, _) => if y < 96 { 0 } else { 12 })
  grainy = with_grain(clean, 3, (level, _) => if level == 0 { 0.0 } else { 4.0 })
  expect is_near(measure(grainy)[0].grain_at(12), 4.0)
}

type SkySquares = Int where 1 <= it <= 30
type Overshoot = Int where 2 <= it <= 8

test "a clipped sky of any size changes nothing about the grain below it, in any channel" (
  sky_squares: SkySquares,
  overshoot: Overshoot,
  are_white: [Bool; 3],
  seed: u16,
) {
  // The sky is past the level at which the camera clips, and the wall is 10 short of it.
  (clip, horizon) = (100, 16 * sky_squares)
  sky = with_grain(painted(38, horizon, 3, (_, _, _) => clip - overshoot), seed, (_, _) => 4.0)
  wall = with_grain(painted(38, 38, 3, (_, _, _) => clip + 10), 1, (_, _) => 4.0)
  light = sky.samples + wall.samples
  photo = painted(38, horizon + 38, 3, (x, y, channel) => {
    level = max(Int(light[(y * 38 + x) * 3 + channel]) - clip, 0)
    if are_white[channel] { 255 - level } else { level }
  })

  below = painted(38, 38, 3, (x, y, channel) => photo.row(horizon + y)[x * 3 + channel])
  expect measure(photo) == measure(below)
}

test "however much of one channel is clipped, the others are measured as if all of it were" {
  (clipped, is_white, is_smeared) = (each(0..3), each(false, true), each(false, true))
  var missed = List<Int>()
  for overshoot in 0..=16 {
    // The camera clips at 100, in one channel.
    clean = painted(56, 56, 3, (_, _, _) => 100 - overshoot)
    fine = with_grain(clean, overshoot, (_, _) => if is_smeared { 15.0 } else { 5.6 })
    light = if is_smeared { smeared(fine) } else { fine }
    [partly, wholly] = [100, 255].map(clip => {
      var curves = measure(painted(54, 54, 3, (x, y, channel) => {
        level = Int(light.row(y)[x * 3 + channel])
        if channel != clipped { return level }
        if is_white { 255 - max(level - clip, 0) } else { max(level - clip, 0) }
      }))

      _ = curves.remove(clipped)
      curves
    }) else panic("there are two")

    expect is_smeared or wholly.all(curve => not curve.points.is_empty())
    if partly != wholly { missed.push(overshoot) }
  }

  expect missed == []
}

// A sky with a grain of 4, above sand. The rows are of squares.
fn beach(sky_rows: Size, sand_rows: Size, sand_grain: Int, level: Int, seed: Int) -> Picture {
  sky = with_grain(painted(38, 16 * sky_rows + 6, 1, (_, _, _) => level), seed, (_, _) => 4.0)
  sand =
    with_grain(painted(38, 16 * sand_rows, 1, (_, _, _) => level), 1, (_, _) => F64(sand_grain))
  Picture { ..sky, height: sky.height + sand.height, samples: sky.samples + sand.samples }
}

type SkyRows = Int where 3 <= it <= 5
type SandRows = Int where 1 <= it <= 24
type SandGrain = Int where 14 <= it <= 24
type MiddleBand = Int where 5 <= it <= 10

test "a plain sky that's a tenth of its band gives the grain, however much sand is as bright" (
  sky_rows: SkyRows,
  sand_rows: SandRows,
  sand_grain: SandGrain,
  band: MiddleBand,
  seed: u16,
) {
  level = band * band_width + band_width / 2
  curve = measure(beach(sky_rows, sand_rows, sand_grain, level, seed))[0]
  expect is_near(curve.grain_at(u8(level)), 4.0)
}

test "a sky isn't calm if its band's grain is that of a square on the edge of faint sand" {
  photo = beach(3, 9, 10, 88, 0)
  on_the_edge = flat.readings(photo)[6..8].map(reading => reading.grain)
  expect on_the_edge.has(measure(photo)[0].grain_at(88))
}

type ClothSquares = Int where 19 <= it <= 40
type WallBand = Int where 2 <= it <= 9

test "a little wall that stands out from the cloth in any channel is measured in all of them" (
  cloth_squares: ClothSquares,
  texture: Texture,
  bands: [WallBand; 3],
  seed: u16,
) {
  // The wall is under a tenth of the photo, and as bright as the cloth unless it stands out.
  stands_out = [each(false, true), each(false, true), each(false, true)]
  middle = bands.map(band => band * band_width + band_width / 2)
  wall = with_grain(painted(38, 38, 3, (_, _, channel) => middle[channel]), 1, (_, _) => 4.0)
  threads = painted(38, 16 * cloth_squares, 3, (x, y, channel) => {
    middle[channel] + texture.level(x, y) - 100 + 64 * Int(stands_out[channel])
  })

  cloth = with_grain(threads, seed, (_, _) => 4.0)
  photo = Picture {
    ..wall,
    height: wall.height + cloth.height,
    samples: wall.samples + cloth.samples,
  }

  expect measure(wall).all(curve => curve.points.size == 1)
  if stands_out.has(true) {
    expect measure(photo) == measure(wall)
  } else {
    expect report(measure(photo)) == "No grain was found.\n"
  }
}

// The readings of `count` squares that are all the same.
fn alike(count: Size, brightness: u8, grain: Grain, is_usable: Bool = true) -> List<Reading> {
  List.filled(count, Reading { channel: 0, brightness, grain, is_usable })
}

test "a band takes its lower quartile, and needs three squares" {
  squares: List<(u8, Grain)> = [(16, 900), (31, 100), (20, 200), (21, 800), (32, 5), (47, 5)]
  readings = squares.flat_map(((brightness, grain)) => alike(1, brightness, grain))
  expect fit(readings, :first).points == [Point { brightness: 22, grain: 200 }]
  expect fit(readings[..3], :first).points == [Point { brightness: 22, grain: 100 }]
}

test "a band is left out if under a tenth of its squares are usable" {
  readings = alike(3, 80, 900) + alike(28, 80, 900, is_usable: false)
  expect fit(readings[..30], :first).points == [Point { brightness: 80, grain: 900 }]
  expect fit(readings, :first).points == []
}

test "a band goes by its squares of under half its grain, if they're three and a tenth" {
  // These are the calm squares' count and grain, and how many squares aren't usable.
  (count, grain, others, is_used) = each(
    (3, 499, 0, true),
    (3, 500, 0, false),
    (2, 499, 0, false),
    (3, 499, 15, true),
    (3, 499, 16, false),
  )

  readings =
    alike(12, 80, 1000) + alike(count, 90, grain) + alike(others, 80, 100, is_usable: false)
  [point] = fit(readings, :first).points else panic("the band is measured")
  expect if is_used { point == Point { brightness: 90, grain } } else { point.grain == 1000 }
}

test "calm squares are only preferred once, and not in a second measure or in rectangles" {
  readings = alike(60, 80, 4000) + alike(12, 80, 1000) + alike(3, 80, 100)
  (quorum, grain) = each<(Quorum, Int)>((:first, 1000), (:second, 4000), (:marked, 4000))
  expect fit(readings, quorum).points == [Point { brightness: 80, grain }]
}

test "clipped squares that were left out aren't calm, and don't count toward the tenth" {
  (sky, sand) = (alike(100, 1, 300), alike(12, 10, 2000))
  expect fit(sky + sand, :first).points.map(point => point.grain) == [2000]
  expect fit(sky + sand + alike(3, 10, 900), :first).points.map(point => point.grain) == [900]

  // With nothing else to go by, they count like any others.
  expect fit(sky[..3] + alike(12, 1, 2000), :first).points.map(point => point.grain) == [300]
}

test "clipped squares only count if a band can't be measured without them" {
  // These are how many unclipped squares are usable and how many aren't, and the band's grain.
  (usable, others, grain) = each((3, 0, 900), (3, 27, 900), (2, 0, 300), (3, 28, 300))
  sky = alike(100, 1, 300)
  shadow = alike(usable, 10, 900) + alike(others, 10, 900, is_usable: false)
  expect fit(sky + shadow, :first).points.map(point => point.grain) == [grain]
}

test "a second measure needs three squares but not a tenth, and unclipped ones come first" {
  // These are how many clipped and unclipped squares are usable, and the grain that's found.
  (clipped, unclipped, grains) =
    each<(Int, Int, List<Int>)>((9, 3, [900]), (1, 2, [300]), (0, 2, []))
  sky = alike(clipped, 1, 300)
  shadow = alike(unclipped, 10, 900) + alike(200 - unclipped, 10, 900, is_usable: false)
  expect fit(sky + shadow, :second).points.map(point => point.grain) == grains
}

fn two_points() -> Curve {
  Curve { points: [Point { brightness: 20, grain: 1024 }, Point { brightness: 120, grain: 2624 }] }
}

test "a curve joins its points, and is level beyond them" {
  levels: List<u8> = [0, 20, 45, 120, 255]
  expect levels.map(level => two_points().grain_at(level)) == [1024, 1024, 1424, 2624, 2624]
  expect Curve { points: [] }.grain_at(100) == 0
}

test "the report has a row for each band that was measured" {
  unmeasured = Curve { points: [] }
  shadows = Curve { points: [Point { brightness: 31, grain: 384 }] }
  expect report([unmeasured]) == "No grain was found.\n"
  expect report([shadows]) == "brightness   gray\n     16-31    1.5\n"
  expect report([two_points(), unmeasured, shadows]).lines() == [
    "brightness    red  green   blue",
    "     16-31    4.0      -    1.5",
    "   112-127   10.3      -      -",
  ]
}

fn square_at(x: Size, y: Size) -> Rectangle {
  Rectangle { left: 16 * x, top: 16 * y, width: 22, height: 22 }
}

test "one marked square is enough, even if it isn't flat and the rest of its band isn't marked" {
  cloth = painted(102, 102, 1, (x, y, _) => 4 + Texture.weave.level(x, y))
  expect measure(cloth)[0].points == []
  expect measure(cloth, [square_at(2, 3)])[0].points
    == [Point { brightness: 104, grain: flat.readings(cloth)[0].grain }]
}

test "a square that's marked many times counts once" {
  clean = painted(38, 22, 1, (x, _, _) => if x < 16 { 98 } else { 108 })
  photo = with_grain(clean, 1, (_, _) => 4.0)
  (left, right) = (square_at(0, 0), square_at(1, 0))
  expect measure(photo, [left, right, right, right, right]) == measure(photo, [left, right])
  expect measure(photo, [left, right]) != measure(photo, [right])
}

test "a marked square that's clipped is a last resort, and one of one level isn't measured" {
  clean = painted(86, 22, 1, (x, _, _) => [0, 1, 10][x / 32])
  photo = with_grain(clean, 1, (level, _) => if level == 0 { 0.0 } else { 4.0 })
  (border, sky, wall) = (square_at(0, 0), square_at(2, 0), square_at(4, 0))
  expect measure(photo, [border])[0].points == []
  expect measure(photo, [border, sky])[0].points.size == 1
  expect measure(photo, [border, sky, wall]) == measure(photo, [wall])
}
