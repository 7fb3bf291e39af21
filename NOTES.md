# Notes

## Open questions
- Should sand that's little over twice as strong as the grain be kept too? If a band's grain is
  first that of a square on the edge between sky and sand, the sky may not have less than half of
  it. The band then keeps that grain, since the rule for calm squares is only used once.
- May a plain wall lose its row if its grain is so faint that over four fifths of it is at one
  level, and the rest is all to one side? It does, by the rule for stars. Its grain is under 0.4.

## Rules that must always hold
1. A patch that differs from mine by more than the noise limit contributes nothing to my pixel,
   at any amount.
2. No pixel comes out darker than the darkest, or brighter than the brightest, in its search area.
3. Working in strips gives exactly the same bytes as the plain whole-picture version.
4. Grain is measured on flat patches, at each brightness, so my hair and fabric aren't taken for it.
   Where a band can be measured without its clipped squares, its grain is that of a square that
   isn't clipped. With `--flat` it's my word that makes a square flat, and with `--grain` nothing is
   measured.
5. The picture of what was removed shows the difference between my photo and the result.
6. My photo is never overwritten, and a damaged file is refused with a reason. Unless I say
   `--replace`, a run on a piped photo never replaces a file that was there before it.
7. With `--flat`, no pixel outside my rectangles affects the grain that's found.
8. `--grain` accepts any table that was printed for a photo with the same channels, prints it back
   unchanged, and never overwrites it.
9. At an amount of 100, or without `--amount`, both results are the filter's own bytes, and take no
   longer. At 0, the cleaned picture has my photo's pixels. Up to 100, each sample lies between the
   photo's and the filter's.
10. The amount never changes the printed table.

## Other rules
- A search area is 11 by 11 pixels, and a patch is 3 by 3. The picture is mirrored at its edges.
- Two patches differ by the sum of their samples' absolute differences, over all channels, so a
  neighbor has one weight for all of them. Rule 2 holds for each channel.
- A patch's noise limit is 175% of what grain alone would make it differ by, at the brightness of
  its own samples. A strength of 0 changes nothing.
- `--amount` multiplies the filter's change to each sample by the amount over 100. That's rounded to
  the nearest level, with a half going away from zero, and added to the photo's sample. It stops at
  the darkest or the brightest level, in its channel, among itself and the neighbors whose patches
  are within the noise limit, even those that are too near the limit to have weight. The removed
  picture goes by the result that's saved.
- An amount is a whole number from 0 to 200. Any other is refused with exit code 2 and the option's
  name, and no file is written.
- Grain is measured on squares of 16 by 16, for each channel and each band of 16 levels. A square
  only counts as flat within a block of four flat ones, so a photo has to be at least 38 by 38 for
  its grain to be found without help.
- A square's grain is the average of ten ways to pair its pixels. To be flat, none of those may
  differ by over 35% more than another. Nor may any pairs that are 6 pixels apart, across or down,
  differ by less than 75% of the grain, since that shows a pattern that repeats.
- A band is measured if at least three of its squares, and a tenth of them, are flat. Other
  brightnesses take their grain from the nearest bands that were measured.
- A square is clipped in a channel if its brightness (its average level, rounded down) is less than
  its grain, or the two add up to more than 254. A band is measured as if its clipped squares
  weren't in it, or with them if it can't be measured so. They still help to make up a block.
- Once a band's grain is found, its flat squares that have less than half of it are calm. If they're
  at least three, and a tenth of its squares, the band is measured on them alone, once. Clipped
  squares that were left out are in neither count. `--flat` and a second measure don't do this.
- If some channel has a measured band, each channel that has none is measured again without the rule
  of a tenth. That only uses the squares that are also flat, with grain, in another channel, in a
  band that the first measure found there. A channel that still has no band has no grain.
- A channel is measured on a block whose four squares all have grain in it, and are flat in it.
  Detail in another channel rules a square out too, unless it's clipped in that channel.
- A square has no grain in a channel if more than four fifths of its 256 samples are at its darkest
  level, or more than four fifths at its brightest. So a black border, a blown highlight or a sky
  with stars isn't measured, and doesn't count among its band's squares.
- With `--flat`, a square is measured, once, if it lies within a single rectangle along with the 6
  pixels to its right and below. The test for flatness, the block of four and the tenth don't apply,
  and one square is enough for a band. Clipped squares and those with no grain are treated as usual.
- A rectangle that's malformed, reaches outside the photo or holds no square is quoted and refused
  with exit code 2. So is `--flat` together with `--grain`. Neither writes a file.
- A table has the heading that's printed for the photo's channels, and then one or more rows in
  rising order of band. A cell is `-`, or a number from 0 to 255 with at most one decimal, and all
  of them may be `-`. "No grain was found." alone is a table too. Spaces and tabs separate cells.
  Blank lines are ignored, and so is a carriage return at a line's end.
- A table's number is the grain at its band's first level plus 8, to the nearest 256th of a level.
- Any other table is refused with exit code 1, its name and its first wrong line, and no file is
  written. So is one that has no rows, or is unreadable, a folder, a pipe or a device, though with
  no line.
- If `--grain` or `--amount` is repeated, only the last one counts, as with `--strength`.
- A result that would overwrite the table is refused with exit code 2, even with `--replace`.
- If no grain is found, the command says so, saves the photo's pixels unchanged and exits with 0.
- A file with anything after its last pixel is refused. Comments in a header aren't kept, and
  one that directly follows its last number is refused.
- A wrong file is refused from its header and size, and a pipe once it goes on past its last pixel.
- A result is a file, or `/dev/null` by that name. A pipe or another device is refused with exit
  code 1, and so is a photo that's given as `<(command)`.
- The cleaned picture is saved first. If the second save fails, the first stays.
- A piped photo's results are looked for before the pipe is read, and again before the first save.
  A link that leads nowhere doesn't count as a result that exists.
- The two results can't be the same file, even `/dev/null`.
- Both results are written to hidden files beside them while the photo is filtered. A run that's
  killed leaves those behind, and the next run that saves to the same names removes them.
- So a photo, a table or a result that's named like one of those hidden files is refused, with exit
  code 2.
- A photo is held whole, which takes more time and memory, if it comes from a pipe or has a header
  of over 4,096 bytes. If it changes during the run, or a write fails before the cleaned picture is
  saved, the run starts over once in that way.
