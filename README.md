# degrain

Removes the grain from a low-light photo, and keeps its hair and fabric. It finds the photo's flat
patches, and learns from them how grainy each brightness is. Then it averages each pixel with those
nearby whose surroundings look alike.

    stet build -o degrain
    ./degrain photo.ppm cleaned.ppm removed.ppm
    ./degrain photo.ppm cleaned.ppm removed.ppm --strength 80

The pictures are binary PPM (color) or PGM (gray), with 8 bits a sample, so convert a JPEG or a PNG
first. The photo may be `/dev/stdin`, and one result may be `/dev/null`.

removed.ppm is mid-gray where nothing changed, and shows each change four times as large. It should
look like plain grain. If you can make out the subject in it, lower `--strength`, which is the noise
limit as a percentage of the usual one.

The command prints the grain that it found, as the average difference in levels between two pixels
that should be equal:

    brightness    red  green   blue
         16-31    7.1    7.2      -
         32-47    7.7    7.8    8.0

It exits with 1 if a file can't be read or saved, and with 2 for a wrong command line. A
24-megapixel color photo takes about 0.2 s on four cores with AVX-512, and 27 MB of memory. From a
pipe it has to be held whole, which takes about twice as long, and 145 MB.

Texture that's as random as grain, such as sand or a dense tangle of hair, can be measured as grain
if nothing flat has the same brightness. That shows as a jump in the table.

## What's proved
- In the plain filter (src/plain.stet), every result lies between the darkest and the brightest
  values in its search area.
- There, a patch that differs by more than the noise limit gets no weight, one within half of it
  gets nearly full weight, and a closer patch never gets less. Adding up a patch's differences and
  its limit is only tested.
- The fast filter's formula for a weight equals the plain one, given an exact scale. Every scale is
  tested.
- Drawing the removed picture hides no change, and shows one of under 32 levels exactly. That each
  strip is drawn from the right rows is only tested.
- No file can make the decoder (src/netpbm.stet) panic, and a header is only accepted if its samples
  fill the rest of the file exactly.
- Nothing is saved until the check for overwriting the photo has passed. That check is only tested.

## What's only tested
- The command runs the fast filter (src/strips.stet and src/tile.stet), which works in strips with
  SIMD. That it gives the plain filter's bytes, and so keeps the first two rules above, is tested on
  generated pictures, at the seams, at the largest sums and through the built program.
- It also measures grain the fast way (src/survey.stet). That's tested against the plain way
  (src/flat.stet and src/noise.stet) in the same kinds of test.
- A photo in a file is read and saved a strip at a time (src/streaming.stet). That's tested to give
  the plain versions' files, and to notice a photo that changes meanwhile.
- Finding flat patches, measuring grain, and how good the result is. The tests use made-up scenes
  with known grain, and no photos from a camera.
- Which files are accepted, and that each result is saved whole or not at all.

Indexes and sums that aren't proved are checked at run time, apart from the sums in the vector loops.
