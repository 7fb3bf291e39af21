# degrain

degrain is a command that removes the grain from a low-light photo, and keeps its hair and fabric.
It finds the flat parts of the photo, and learns from them how grainy each brightness is. Then it
averages each pixel with those nearby whose surroundings look alike.

## Cleaning a photo
Build the command, and give it a photo and the names of its two results. This example runs from the
project's top folder, on a little photo of striped cloth and a blue wall:

    $ stet build -o degrain
    $ ./degrain test/photos/cloth.ppm cleaned.ppm removed.ppm
    brightness    red  green   blue
         32-47    4.6    4.5      -
        96-111      -      -    4.7

The table gives the grain that was found at each brightness, as the average difference in levels
between two pixels that should be equal. A `-` means that the channel wasn't measured there.

cleaned.ppm is the photo without its grain. removed.ppm is mid-gray where nothing changed, and shows
each change four times as large. It should look like plain grain. If you can make out the subject in
it, try `--strength 80`. The strength is a percentage of the usual *noise limit*, which is how much
two pixels' surroundings may differ and still look alike.

The pictures are binary PPM (color) or PGM (gray), with 8 bits a sample, so convert a JPEG or a PNG
first. One result may be `/dev/null`, and the photo may be `/dev/stdin`. If you have a photo.jpg and
the converter djpeg, this cleans it:

    djpeg -pnm photo.jpg | ./degrain /dev/stdin photo-cleaned.ppm /dev/null

Results that exist already are replaced, unless the photo comes from a pipe, named or not. Nothing
can tell which file feeds a pipe, so then the command writes nothing and exits with 2. `--replace`
lifts that refusal and no other. With it, a piped photo's own file is your responsibility.

The command exits with 1 if a file can't be read or saved, and with 2 for a wrong command line. A
24-megapixel color photo takes about 0.2 s on four cores with AVX-512, and 27 MB of memory. From a
pipe it has to be held whole, which takes about twice as long, and 145 MB.

## The words that are used here
The code and its tests use these words in the same way as this page.
- A pixel's *patch* is the 3 by 3 pixels around it, and its *search area* is the 11 by 11. Its
  *look-alikes* are the neighbors in that area whose patches are within the noise limit of its own.
- Grain is measured on *squares* of 16 by 16, for each channel and each *band* of 16 levels of
  brightness. A *block* is four squares, two by two.
- A square is *even* in a channel if its pixels differ about equally in the ten ways that are
  measured, and not much less in any way that's 6 apart. It has *detail* if some channel that has
  grain is neither even nor clipped to black or white.
- A square is *flat* in a channel if it has even grain there, and has no detail. A block is flat if
  all four of its squares are.

## Limits of the measure
Some photos are measured wrongly. For those, use `--flat` or `--grain`, which the next two sections
describe. Both work with `--strength` and with a piped photo.
- **Detail can be taken for grain,** and is then smoothed away. That often shows as a jump in the
  table, but not always.
  - Texture that's as random as grain, such as sand or a dense tangle of hair, can be mistaken. It's
    safe if a plain area with well under half of its grain is a tenth of what has that brightness.
  - Sand that's little over twice as strong as the grain may be smoothed even beside a plain sky.
  - Of 324 made-up knits, with stitches 3 to 20 pixels wide and at every 10 degrees, 23 are
    mistaken, and 20 of those are 11 to 17 wide. Small polka dots are often mistaken too.
  - A weave that's little stronger than the grain can be mistaken, and so can hair that's finer than
    a pixel. Wavy hair can be mistaken in a channel that's measured again (see rule 4 below), if in
    another channel it's as bright as something flat.
- **A calm area, such as a mat around the photo, can hide its band's grain.** It only has to be a
  tenth of what has that brightness, and the rest then stays grainy.
- **Grain may not be found.** Banding or a steep slope can stop that, and so can a camera that has
  smeared the grain over more than a few pixels, since all of those look like detail.
- **A very faint wall may lose its row,** even with `--flat`. If over four fifths of it is at one
  level, and the rest is all to one side, it looks like a sky with stars. Its grain is under 0.4.

## Pointing at the grain
`--flat X,Y,WIDTH,HEIGHT` says that a rectangle holds nothing but grain, as a plain sky does. The
numbers are whole pixels, and 0,0 is the top left. Repeat it to cover more brightnesses:

    $ ./degrain test/photos/dusk.pgm cleaned.pgm removed.pgm --flat 0,0,38,54 --flat 80,0,38,38
    brightness   gray
         32-47    5.6
        96-111    3.6

Only the rectangles are measured, and any detail in them is taken for grain. Each has to lie within
the photo, and hold a square along with the 6 pixels to its right and below. That's 22 by 22 pixels
whose corner is at multiples of 16, and a rectangle of 37 by 37 always holds them. A wrong rectangle
is refused with exit code 2.

## Giving the grain in a table
`--grain TABLE` takes the grain from a saved copy of the printed table, which you may edit. The
photo isn't measured, so it may be any size:

    $ printf 'brightness red green blue\n64-79 4 6.1 -\n96-111 7.5 - 4.2\n' > grain.txt
    $ ./degrain test/photos/scarf.ppm cleaned.ppm removed.ppm --grain grain.txt
    brightness    red  green   blue
         64-79    4.0    6.1      -
        96-111    7.5      -    4.2

The heading has to name the photo's channels, and the bands have to rise. A cell is `-`, or a number
from 0 to 255 with at most one decimal, which is the grain in the middle of its band. A wrong table
is refused with exit code 1 and its first wrong line, and a heading with no rows is refused too. The
table has to be a file and not a pipe, and a result that would overwrite it is refused with exit
code 2.

To clean a series with one frame's table, save the table of a frame that measured well:

    ./degrain frames/01.ppm /dev/null removed.ppm > grain.txt
    mkdir cleaned
    for frame in frames/*.ppm; do
      ./degrain "$frame" "cleaned/${frame##*/}" /dev/null --grain grain.txt
    done

A table is rounded, so a frame that's cleaned by its own table can differ a little from one that's
measured.

## Choosing how much of the grain goes
`--amount PERCENT` scales the change that the filter makes to each sample. It's a whole number from
0 to 200, and 100 by default. A 40 that the filter takes to 45 becomes 44 at 70, and 47 at 130. Use
less than 100 to keep a sky from looking like plastic, and more where only part of a smeared grain
goes. Measuring the result again shows how much is left:

    $ ./degrain test/photos/plaster.pgm cleaned.pgm removed.pgm --amount 70
    brightness   gray
         64-79    7.6
    $ ./degrain cleaned.pgm again.pgm /dev/null --flat 0,0,40,40
    brightness   gray
         64-79    2.8

The smeared grain of test/photos/smeared.pgm, with `--flat 0,0,24,24`, goes from 6.6 to 2.7 at 100,
and to 2.0 at 130.

`--strength` decides which neighbors look alike enough to be averaged, so lowering it works
unevenly: detail and the strongest specks are left alone first, while the calmest parts are still
smoothed. `--amount` doesn't change who's averaged. It keeps the same share of whatever was taken
out, grain and weave alike.

A sample stops at the darkest or the brightest level among itself and its look-alikes, which only
holds it back above 100. So it never gets darker or brighter than everything around it, and an
unlike speck nearby makes no difference. The removed picture goes by the result that's saved, and
the table is the same at any amount. `--amount` works with every other option and with a piped
photo. Above 100 a run takes about a third longer. A wrong amount is refused with exit code 2.

## What's proved
The program has fast code, which the command runs, and a plain version that's easier to read. Each
is proved to give the answers of a model, for every picture. The models are never run. All of
these files are in src/:

| The job | Its model | The plain version | The fast code |
|-|-|-|-|
| Measuring | grain_model.stet | flat.stet, noise.stet | survey.stet, fitting.stet |
| Cleaning | model.stet | plain.stet | strips.stet, tile.stet |

These rules are proved, and have the same numbers as in NOTES.md. src/filter_rules.stet states rules
1, 2 and 9, and the end of src/grain_model.stet states 4 and 7. `stet prove` checks the proofs, and
`stet test --scripts` runs the tests.

1. At any amount, a neighbor whose patch differs by more than the noise limit contributes nothing to
   a pixel's result. Two pixels with the same limit and the same other neighbors get the same
   result, which lies between the levels of the pixel and those neighbors.
   - A patch within half of the limit gets nearly full weight, and a closer one never gets less.
   - The limit is 175% of the grain at the levels of the pixel's own patch, times the strength. It's
     rounded down, and capped at the largest difference that there can be.
2. Every result lies between the darkest and the brightest values in its search area, at any amount.
3. The fast filter gives exactly the plain filter's bytes, in strips of any height and at any
   amount.
4. Without `--flat` or `--grain`, a band's grain is that of a square in that band, in a block that's
   flat in that channel. That doesn't prove that every plain area counts as flat, or that no hair or
   fabric does, and neither is so.
   - A square has no grain in a channel if more than four fifths of it is at its darkest level, or
     at its brightest. That holds with `--flat` too.
   - A band's *calm* squares are those in flat blocks that have less than half of its grain. If
     they're at least three, and a tenth of its squares, the first measure goes by them alone, once.
   - A brightness that wasn't measured gets a grain between those of the nearest that were.
   - Where a band can be measured without the squares that are clipped to black or white, its grain
     is that of a square that isn't clipped.
   - If one channel has no measured band and another has, the first is measured again. That only
     uses the squares of its flat blocks that are also flat in another channel, in a band that was
     found there, and three of them in one band are enough.
   - With `--flat`, a band's grain is that of a square in that band that's within one rectangle. One
     such square is enough, unless it has no grain.
5. Each level of the removed picture shows the difference between the photo's sample and the cleaned
   one at that same place. No change is hidden, and one of under 32 levels is shown exactly.
6. The command only writes to a path once the system has said that it isn't the photo. The system
   can't say which file feeds a pipe, so with `--replace` that file isn't protected.
   - Without `--replace`, a piped photo's results only go to `/dev/null`, or to paths at which the
     system found nothing.
   - Nothing is saved until the photo's header has been accepted, and it only is if its samples fill
     the rest of the file exactly. No file can make the decoder panic.
7. With `--flat`, two photos that only differ outside the rectangles get the same grain.
8. The command only writes to a path once the system has said that it isn't the table, and nothing
   is saved until the table has been accepted. That a printed table is accepted and printed back
   unchanged is only tested, though with every grain that there is.
9. At an amount of 100 a result is the filter's average, at 0 it's the photo's sample, and in
   between it lies between the two. At any amount, the change is scaled to the nearest level, with a
   half going away from zero, and is only cut short where it would leave the levels that rule 1
   allows.

## Where the proofs stop
- A photo in a file is read a few rows at a time, and the proofs assume that the file doesn't change
  meanwhile. Noticing a change is only tested, and one that keeps the file's size and time isn't
  noticed.
- For such a photo, rules 1, 2, 3, 5 and 9 are proved of each strip as it's read, filtered and
  written, but not of `Source.clean`, which hands the strips from one step to the next. That they
  arrive in order and that none is lost is checked on every run. That they arrive unchanged, are
  given the right noise limits and amount, and go to the right two files is only tested.
- Rules 6 and 8 believe what the system says before the saves begin. They can't know that another
  program has since moved the photo or the table to a result's name.
- A save also removes the hidden file that a killed run left beside that result, even if it's
  feeding the pipe. Refusing a photo, a table or a result that's named like one is only tested.
- The models share the code's constants, such as the search area's size and the pairs that are
  compared. That those are the right ones is only tested.
- The proofs are about the source, and assume the standard library's claims. The processor's own
  vector code is tested, by comparing the built program with the plain versions from black to white,
  at the largest sums, at strengths from 0 to 65,535 and at amounts from 0 to 200
  (test/same_bytes.stet).

## What's only tested
- Tests show that a plain area's grain is found, even if another channel is clipped, that hair,
  fabric and small lights aren't taken for grain, and how good the result is. They use made-up
  scenes with known grain, at many sizes and angles, and no photos from a camera.
- They cover how the command line, a rectangle, a table and an amount are read, and which of those
  and which files are refused. They also cover the results' headers and the printed table.
- They show that the amount never changes the printed table, which is rule 10.
- They show that a piped photo's refusal comes before either save, and that `--replace` lifts it.
- They cover reading a photo whole, and refusing a wrong file without reading all of it.
- They show that each result's bytes reach the disk under its own name, whole or not at all.

Indexes and sums that aren't proved are checked at run time.
