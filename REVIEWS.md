# Reviews

## 2027-01-07, of 8bdd8b9
I found two bugs, both in measuring the grain, and none in the filter or the handling of files. All
of the photos were made up. This writes those that are named below:

    from random import gauss, seed

    def save(name, header, levels):
        open(name, "wb").write(header + bytes(min(255, max(0, round(n))) for n in levels))

    for name, color in [("lamp.ppm", (140, 72, -11)), ("blown.ppm", (266, 150, 70))]:
        seed(1)
        save(name, b"P6 640 480 255\n", [n + gauss(0, 5) for n in color * (640 * 480)])

    sky = [0] * (640 * 480)
    for x, y in [(10, 10), (26, 10), (10, 26), (26, 26)]: sky[640 * y + x] = 255
    for x in range(72, 640, 64): sky[640 * 240 + x] = 12
    save("stars.pgm", b"P5 640 480 255\n", sky)

    seed(1)
    save("frame.pgm", b"P5 320 320 255\n", [n + gauss(0, 5) for n in [-5] * 51200 + [17] * 51200])

### Bug 1: a plain wall stays grainy if one of its channels is almost wholly clipped
- **Input:** `degrain lamp.ppm cleaned.ppm removed.ppm`. It's a plain orange wall, as under a street
  lamp, with fine grain. Its blue is 0 in 99% of the pixels. blown.ppm is the same at the other end,
  with a red that's 255 in 99% of them.
- **Right answer:** a grain of about 5.5 in the other two channels, and a smooth wall. SPEC.md says
  that grain is learned from flat patches, and the whole photo is flat. Nor is the grain smeared,
  which is the only kind that README.md says isn't found. With a blue of -8 or -15 in place of -11,
  or with `--flat 0,0,640,480`, it does print 5.5, and green's deviation falls from 5.0 to 0.7.
- **What it did:** it printed "No grain was found.", saved the photo's pixels unchanged, and exited
  with 0. That happened wherever 0.35% to 1.8% of the channel's samples weren't clipped.
- **It can be silent:** make the bottom 80 rows a gray of 200 with a deviation of 2. The table then
  has only `192-207 2.2 2.2 2.2`, and the wall keeps a deviation of 2.6, against 0.6 with a blue of
  -20. A JPEG of lamp.ppm, at qualities from 75 to 98, didn't show the bug.

### Bug 2: a few lights in a black sky are taken for grain, and the faint stars are erased
- **Input:** `degrain stars.pgm cleaned.pgm removed.pgm`. It's pure black with no grain, and has
  four white stars close together, and nine of level 12 far from them.
- **Right answer:** "No grain was found.", and the same pixels. NOTES.md says that an area of one
  level isn't measured, "nor is a star or a speck in it", and README.md that small lights aren't
  taken for grain.
- **What it did:** it printed `0-15 2.0`, turned all nine faint stars to 0, and exited with 0.
- **How likely it is:** a grid of lights, like far windows, did the same in 11 of 18 tries (1 to 3
  pixels wide and 8 to 20 apart), with a grain of up to 23.4. So did a field of stars of levels 5 to
  40 on 3% of the pixels, where over a quarter of them lost half of their level or more. None of 200
  random clusters of a dozen stars did, nor any random field that covered 1.6% or less.

### For the owner to decide
These follow your tickets, or README.md or NOTES.md names them, but each could hurt a user.
1. **A frame's own table can clean it much less well.** frame.pgm is a black sky over a shadow at
   level 17, whose deviation is 5.0. Measured, the shadow keeps 1.2. With `--grain` and the table
   that this printed, it keeps 2.7, and samples differ by up to 13 levels. README.md says "a
   little", and puts it down to rounding. But a table also moves each grain to the middle of its
   band, as you asked, and that carries the black sky's 0.7 up into the shadow.
2. **Above an amount of 100, an unlike patch can change a pixel.** Take 21 by 21 pixels of 100, with
   110 at 10,10, and the table `96-111 10`. At 200 that pixel becomes 100. Add a black speck at
   15,15, far over the noise limit, and it becomes 90. This is NOTES.md's second open question.
3. **Random texture and faint weaves are smoothed away.** Sand with a deviation of 15, and a grain
   of 3, kept 3. A weave of two threads that are each 4 levels deep, under a grain of 5, kept 30%.
   The sand showed as a jump in the table, but the weave didn't.
4. **`degrain frames/*.ppm` on a folder of three photos replaces the last two,** and exits with 0,
   since results that exist are replaced.
5. **A table that's cut short inside its rows is accepted.** `64-79 12.5` cut to `64-79 1` is read
   as 1.0, and the later rows are lost. Only the table that's printed back shows it.

### What else I tried, and found right
- 150 random photos, tables, strengths and amounts, from a file and from a pipe, against a separate
  Python version of the filter. They had sizes around a tile's and a strip's edges, down to 1 by 1,
  and headers of around 4,096 bytes. Both results had the same bytes every time.
- A 24-megapixel photo that was renamed over, rewritten, cut short or deleted during a run, runs
  that were killed, two at once that share a result, and a write that fails. None saved a mixed or a
  partial result.
- Results that are links, loops, folders, `/dev/stdout` or in a missing folder. Names that are long
  or aren't UTF-8. A socket as the input, two photos in one pipe, a closed or a full standard
  output, and wrong numbers for each option.
- 200 megapixels, 3,000,000 by 1 and 1 by 1,000,000, at an amount of 200, and 2,301 rectangles on
  24 megapixels. Each took under 3 s.
- Shadows beside clipped skies, and JPEGs of grainy walls. Faint grain at qualities of 75 and 85
  wasn't always found, and the rest was.
