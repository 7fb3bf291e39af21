// The photos that came with the owner's cases, as files.

// A plain sky above sand that's as bright
pub const beach: [u8] = embed "../test/photos/beach.pgm"

// Striped cloth, and a little wall that only stands out from it in blue
pub const color_cloth: [u8] = embed "../test/photos/cloth.ppm"

// A plain door, with a comment in its header
pub const door: [u8] = embed "../test/photos/door.pgm"

// A plain sky above sand that's little over twice as strong as its grain
pub const dune: [u8] = embed "../test/photos/dune.pgm"

// Two areas of smeared grain, with detail between them
pub const dusk: [u8] = embed "../test/photos/dusk.pgm"

// A wall that's nearly all at one level, with the rest a level brighter
pub const faint: [u8] = embed "../test/photos/faint.pgm"

// A shadow, and a sky that's nearly all black
pub const frame: [u8] = embed "../test/photos/frame.pgm"

// Striped cloth, and a little wall that's just as bright
pub const gray_cloth: [u8] = embed "../test/photos/cloth.pgm"

// A wall above a sweater
pub const knit: [u8] = embed "../test/photos/knit.pgm"

// An orange wall whose blue is nearly all black
pub const lamp: [u8] = embed "../test/photos/lamp.ppm"

// A shadow below a sky that's clipped to black
pub const night: [u8] = embed "../test/photos/night.pgm"

// A plain wall with strong grain
pub const plaster: [u8] = embed "../test/photos/plaster.pgm"

// Too small to measure
pub const scarf: [u8] = embed "../test/photos/scarf.ppm"

// Nothing but a sky that's clipped to black
pub const sky: [u8] = embed "../test/photos/sky.pgm"

// A little of a wall with smeared grain
pub const smeared: [u8] = embed "../test/photos/smeared.pgm"

// Stars in a black sky
pub const stars: [u8] = embed "../test/photos/stars.pgm"

// Too small to measure
pub const swatch: [u8] = embed "../test/photos/swatch.ppm"

// Striped cloth, with a little wall in one corner and a tangle of hair in another
pub const tangle: [u8] = embed "../test/photos/tangle.ppm"

// A wall with a part that's a little calmer
pub const uneven: [u8] = embed "../test/photos/uneven.pgm"
