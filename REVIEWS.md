# Reviews

## 2027-01-07, of 8bdd8b9
I found two bugs, both in measuring the grain, and none in the filter or the handling of files. All
of the photos were made up. This writes those that are named below:

    from random import gauss, seed

    def save(name, header, levels):
        open(name, "wb").write(header + bytes(min(255, max(0, round(n))) for n in levels))

    for name, color in [("lamp.ppm", (140, 72, -11)), ("blown.ppm", (266, 150, 70))]:
        seed(1)
        save(name, b"P6 640 480 255\n", [n + gauss(0, 5) for n in color * (640 * 480)])

    sky = [0] * (640 * 480)
    for x, y in [(10, 10), (26, 10), (10, 26), (26, 26)]: sky[640 * y + x] = 255
    for x in range(72, 640, 64): sky[640 * 240 + x] = 12
    save("stars.pgm", b"P5 640 480 255\n", sky)

    seed(1)
    save("frame.pgm", b"P5 320 320 255\n", [n + gauss(0, 5) for n in [-5] * 51200 + [17] * 51200])

### Bug 1: a plain wall stays grainy if one of its channels is almost wholly clipped
- **Input:** `degrain lamp.ppm cleaned.ppm removed.ppm`. It's a plain orange wall, as under a street
  lamp, with fine grain. Its blue is 0 in 99% of the pixels. blown.ppm is the same at the other end,
  with a red that's 255 in 99% of them.
- **Right answer:** a grain of about 5.5 in the other two channels, and a smooth wall. SPEC.md says
  that grain is learned from flat patches, and the whole photo is flat. Nor is the grain smeared,
  which is the only kind that README.md says isn't found. With a blue of -8 or -15 in place of -11,
  or with `--flat 0,0,640,480`, it does print 5.5, and green's deviation falls from 5.0 to 0.7.
- **What it did:** it printed "No grain was found.", saved the photo's pixels unchanged, and exited
  with 0. That happened wherever 0.35% to 1.8% of the channel's samples weren't clipped.
- **It can be silent:** make the bottom 80 rows a gray of 200 with a deviation of 2. The table then
  has only `192-207 2.2 2.2 2.2`, and the wall keeps a deviation of 2.6, against 0.6 with a blue of
  -20. A JPEG of lamp.ppm, at qualities from 75 to 98, didn't show the bug.

### Bug 2: a few lights in a black sky are taken for grain, and the faint stars are erased
- **Input:** `degrain stars.pgm cleaned.pgm removed.pgm`. It's pure black with no grain, and has
  four white stars close together, and nine of level 12 far from them.
- **Right answer:** "No grain was found.", and the same pixels. NOTES.md says that an area of one
  level isn't measured, "nor is a star or a speck in it", and README.md that small lights aren't
  taken for grain.
- **What it did:** it printed `0-15 2.0`, turned all nine faint stars to 0, and exited with 0.
- **How likely it is:** a grid of lights, like far windows, did the same in 11 of 18 tries (1 to 3
  pixels wide and 8 to 20 apart), with a grain of up to 23.4. So did a field of stars of levels 5 to
  40 on 3% of the pixels, where over a quarter of them lost half of their level or more. None of 200
  random clusters of a dozen stars did, nor any random field that covered 1.6% or less.

### For the owner to decide
These follow your tickets, or README.md or NOTES.md names them, but each could hurt a user.
1. **A frame's own table can clean it much less well.** frame.pgm is a black sky over a shadow at
   level 17, whose deviation is 5.0. Measured, the shadow keeps 1.2. With `--grain` and the table
   that this printed, it keeps 2.7, and samples differ by up to 13 levels. README.md says "a
   little", and puts it down to rounding. But a table also moves each grain to the middle of its
   band, as you asked, and that carries the black sky's 0.7 up into the shadow.
2. **Above an amount of 100, an unlike patch can change a pixel.** Take 21 by 21 pixels of 100, with
   110 at 10,10, and the table `96-111 10`. At 200 that pixel becomes 100. Add a black speck at
   15,15, far over the noise limit, and it becomes 90. This is NOTES.md's second open question.
3. **Random texture and faint weaves are smoothed away.** Sand with a deviation of 15, and a grain
   of 3, kept 3. A weave of two threads that are each 4 levels deep, under a grain of 5, kept 30%.
   The sand showed as a jump in the table, but the weave didn't.
4. **`degrain frames/*.ppm` on a folder of three photos replaces the last two,** and exits with 0,
   since results that exist are replaced.
5. **A table that's cut short inside its rows is accepted.** `64-79 12.5` cut to `64-79 1` is read
   as 1.0, and the later rows are lost. Only the table that's printed back shows it.

### What else I tried, and found right
- 150 random photos, tables, strengths and amounts, from a file and from a pipe, against a separate
  Python version of the filter. They had sizes around a tile's and a strip's edges, down to 1 by 1,
  and headers of around 4,096 bytes. Both results had the same bytes every time.
- A 24-megapixel photo that was renamed over, rewritten, cut short or deleted during a run, runs
  that were killed, two at once that share a result, and a write that fails. None saved a mixed or a
  partial result.
- Results that are links, loops, folders, `/dev/stdout` or in a missing folder. Names that are long
  or aren't UTF-8. A socket as the input, two photos in one pipe, a closed or a full standard
  output, and wrong numbers for each option.
- 200 megapixels, 3,000,000 by 1 and 1 by 1,000,000, at an amount of 200, and 2,301 rectangles on
  24 megapixels. Each took under 3 s.
- Shadows beside clipped skies, and JPEGs of grainy walls. Faint grain at qualities of 75 and 85
  wasn't always found, and the rest was.

## 2027-01-07, a second review, of 47d3b17
The code is the same as above, so I looked elsewhere. I found two more bugs, which both take detail
for grain, and none in the handling of files. This writes the photos that are named below. Each has
a grain of 4.4, which is a deviation of 4.

    from math import cos, pi, radians, sin
    from random import gauss, seed

    def save(name, magic, levels_at):
        seed(1)
        levels = [n + gauss(0, 4) for y in range(480) for x in range(640) for n in levels_at(x, y)]
        samples = bytes(min(255, max(0, round(n))) for n in levels)
        open(name, "wb").write(magic + b" 640 480 255\n" + samples)

    def knit(x, y, pitch=7, angle=radians(10)):
        u = (x * cos(angle) + y * sin(angle)) / pitch
        v = (y * cos(angle) - x * sin(angle)) / pitch
        return 80 + 60 * abs(sin(pi * u)) * sin(pi * (1.3 * v + 2 * abs(u % 1 - 0.5))) ** 2

    def street(x, y, sky):
        if y < 96: return [sky] * 3
        return [104, 104, 40] if x < 96 and y >= 384 else [104 + 20 * sin(1.1 * x)] * 3

    save("knit.pgm", b"P5", lambda x, y: [200 if y < 96 else knit(x, y)])
    save("same.pgm", b"P5", lambda x, y: [100 if y < 96 else knit(x, y)])
    save("beach.pgm", b"P5", lambda x, y: [104 if y < 96 else gauss(104, 15)])
    save("night.ppm", b"P6", lambda x, y: street(x, y, -5))
    save("black.ppm", b"P6", lambda x, y: street(x, y, -50))

### Bug 3: a knitted sweater is taken for grain, and its stitches are wiped out
- **Input:** `degrain knit.pgm cleaned.pgm removed.pgm`. It's a plain wall above regular V-shaped
  stitches, which are 7 pixels wide and 60 levels deep.
- **Right answer:** only `192-207 4.4`, and the stitches kept. SPEC.md is about keeping fabric, and
  NOTES.md's rule 4 says that it isn't taken for grain. This knit isn't random or faint, and
  README.md says that a stronger weave is only mistaken "rarely". With `--flat 0,0,640,96`, the
  stitches keep 99% of their contrast.
- **What it did:** it also printed `96-111 20.7`, left 23% of the contrast, and exited with 0. The
  knit's error (root mean square, against the scene without grain) rose from 4.0 to 14.0.
- **How likely it is:** 70 of 324 knits were mistaken (3 to 20 pixels wide, at every 10 degrees),
  and 34 of those lost over half of their contrast. Folds vary the size and the angle, and with
  them it was 20 of 24 (6 to 12 pixels wide). Softened as by a lens, it was 33 of 324, and 8 of 24.
- **Other detail that was mistaken:** a honeycomb mesh with a pitch of 7 to 8.5 pixels, at all 18
  angles, and small polka dots that are 8 or 10 apart. So did a page of 12 or 14 pixel print, at 8
  of 22 sizes and tilts, which faded its letters. Upright print didn't. Checks, gingham, twill,
  satin, herringbone and square net came to no harm, and houndstooth did in 2 of 81 tries.

### Bug 4: texture is taken for grain even beside a wide flat area of the same brightness
- **Input:** `degrain beach.pgm cleaned.pgm removed.pgm`. The top fifth is a plain sky, and the rest
  is sand. Both are at level 104.
- **Right answer:** `96-111 4.4`, and the sand kept. README.md says that sand can be measured as
  grain "if nothing flat has the same brightness", and that this "shows as a jump in the table".
  Here 640 by 96 flat pixels have that brightness. With `--flat 0,0,640,96` it does print 4.4.
- **What it did:** it printed `96-111 16.6`, smoothed the sand from a deviation of 15.5 to 2.9, and
  exited with 0. That's the table's only row, so there's no jump to warn of it. The knit in same.pgm
  went the same way, with `96-111 20.4` alone, and kept 16% of its contrast.
- **How likely it is:** a sky of 64, 96, 112 or 128 of the 480 rows did that. One of 160 didn't.

### For the owner to decide
These follow your tickets or NOTES.md, but each leaves a photo grainy.

6. **A nearly black sky brings back "grain is reported, and none is removed".** night.ppm is your
   striped cloth with a little blue wall, under a clipped sky. The table has 0.3 for `0-15`, and 4.4
   for the wall's blue alone, and the wall's deviation stays at 4.0. In black.ppm the sky is wholly
   black, and the wall falls to 0.5. You asked that clipped squares be a last resort for a band, and
   that a channel with a band get no more. Should a band of clipped squares count for that?
7. **Such a sky also sets the grain of the cloth that's nearest to it in brightness.** Take a sky
   at -6, ribbed cloth at 40 and a plain wall at 180, all with a deviation of 5. The cloth's error
   stays at 5.0, and under a wholly black sky it falls to 2.3. A nearly blown sky does the same to
   bright cloth. Should unmeasured brightnesses take their grain from clipped squares?
8. **A calm area hides the grain of its whole band.** If black is lifted to 16, as in video or a
   faded edit, a clipped sky doesn't count as clipped. The table said `16-31 0.5`, and a shadow at
   27 kept all of its deviation of 5. A mat around a photo, as bright as it and with a deviation of
   0.6, did the same.
9. **Banding or a slope can stop grain from being found.** It printed "No grain was found." for a
   plain wall whose rows vary as much as its pixels do, as a sensor's can in low light. At 80% of
   that it was found. It also did for a ramp of 0.45 levels a pixel with a deviation of 2, but not
   of 4. README.md only names smeared grain as not being found.

### What else I tried, and found right
- One real picture, enlarged, with added grain of three strengths, and through a simulated color
  sensor at two. Each came out closer to the original. So did gray in a color file, a vignette, hot
  pixels, and deviations from 0.3 to 50. I had no grainy photo from a camera.
- The same bytes on 1, 2, 3 and 4 cores, under valgrind (which has no AVX-512), and from a run that
  was suspended for over two minutes. The hidden files that Ctrl-C left went with the next run.
- Pipes that start late or stall for 200 s, come a byte at a time, don't block, are empty, or
  promise 300 terabytes. A closed standard input, and a photo or a table that's open but deleted.
- Results that are hard links, links to each other or private files, or are in a folder of 200,000
  files. Links and folders that are named like a hidden file. Repeated and oddly spelled options.
