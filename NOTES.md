# Notes
README.md defines the words that these rules use, such as patch, square, block and flat.

## Rules that must always hold
1. A patch that differs from mine by more than the noise limit contributes nothing to my pixel,
   at any amount.
2. No pixel comes out darker than the darkest, or brighter than the brightest, in its search area.
3. Working in strips gives exactly the same bytes as the plain whole-picture version.
4. Grain is measured on flat squares, at each brightness, so my hair and fabric aren't taken for it.
   Where a band can be measured without its clipped squares, its grain is that of a square that
   isn't clipped. With `--flat` my rectangles choose the squares, and with `--grain` nothing is
   measured.
5. The picture of what was removed shows the difference between my photo and the result.
6. My photo is never overwritten, and a damaged file is refused with a reason. Unless I say
   `--replace`, a run on a piped photo never replaces a file that was there before it.
7. With `--flat`, no pixel outside my rectangles affects the grain that's found.
8. `--grain` accepts any table that was printed for a photo with the same channels, prints it back
   unchanged, and never overwrites it.
9. At an amount of 100, each cleaned sample is the filter's average. At 0 it's my photo's, and in
   between it lies between the two.
10. The amount never changes the printed table.

## Other rules
### Cleaning
- The picture is mirrored at its edges.
- Two patches differ by the sum of their samples' absolute differences, over all channels, so a
  neighbor has one weight for all of them. A strength of 0 changes nothing.
- Rule 2, and the levels at which an amount stops, go channel by channel. A neighbor that's within
  the noise limit counts toward those levels, even if it's too near the limit to have weight.

### Measuring
- A photo has to be at least 38 by 38 for its grain to be found without help.
- A square's grain is the average of ten ways to pair its pixels. To be even, none of those may
  differ by over 35% more than another, and no pairs that are 6 pixels apart, across or down, may
  differ by less than 75% of the grain.
- The first measure takes a band if at least three of its squares, and a tenth of them, are in flat
  blocks. A square with no grain doesn't count among its band's squares.
- A square is clipped in a channel if its brightness (its average level, rounded down) is less than
  its grain, or the two add up to more than 254. A band is measured as if its clipped squares
  weren't in it, even when its calm squares are counted, or with them if it can't be measured so.
  They still help to make up a block.
- With `--flat`, a square is measured once, however many rectangles hold it. Two rectangles that
  only cover it together don't hold it.
- A channel that has no band, even after a second measure, has no grain. If no channel has any, the
  command says so, saves the photo's pixels unchanged and exits with 0.

### The command line and the table
- If `--strength`, `--amount` or `--grain` is repeated, only the last one counts.
- A wrong command line writes no file. Its message names `--amount` if that's wrong, and quotes a
  wrong rectangle. `--flat` together with `--grain` is wrong too.
- In a table, spaces and tabs separate the cells, and all of them may be `-`. Blank lines are
  ignored, and so is a carriage return at a line's end. "No grain was found." alone is a table too.
  A number is the grain at its band's first level plus 8, to the nearest 256th of a level.
- A table that's wrong, unreadable, a folder, a pipe or a device is refused by name, with exit code
  1, and no file is written. A line is only named if one is wrong.

### Files
- A photo with anything after its last pixel is refused. A file is judged by its header and size,
  and a pipe is refused once it goes on past its last pixel.
- Comments in a header aren't kept, and one that directly follows its last number is refused.
- A result that's a pipe, or any device but `/dev/null` by that name, is refused with exit code 1.
  So is a photo that's given as `<(command)`.
- A result that's the photo, the table or the other result (even `/dev/null`) is refused with exit
  code 2, with or without `--replace`.
- A piped photo's results are looked for before the pipe is read, and again before the first save.
  A link that leads nowhere doesn't count as a result that exists.
- The cleaned picture is saved first. If the second save fails, the first stays.
- Both results are written to hidden files beside them. A run that's killed leaves those behind,
  and the next run that saves to the same names removes them. So a photo, a table or a result that's
  named like one is refused, with exit code 2.
- A photo with a header of over 4,096 bytes is held whole, as a piped one is. If a photo changes
  during the run, or a write fails before the cleaned picture is saved, the run starts over once in
  that way.
