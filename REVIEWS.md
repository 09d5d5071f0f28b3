# Reviews

## 2027-01-08, after `--bed`
"The sample" is the scan from `fossil sample`, with bone.txt and `--rock 50 --spacing 0.5`. It's
146.50 mm deep, and its trims are 29.50 at the front, 16.50 at the back and 32.50 at the bottom.

### Bug: uneven slices are measured without a word if their numbers have 20 digits or more
**Input.**

    mkdir scan; printf '97 0\n120 1\n' > t.txt
    printf 'P5 1 1 255 R' > scan/s30000000000000000001.pgm
    printf 'P5 1 1 255 R' > scan/s30000000000000000002.pgm
    printf 'P5 1 1 255 x' > scan/s30000000000000000004.pgm
    fossil cover scan t.txt --rock 60 --spacing 1 -o maps

**The right answer** is exit code 1 and "aren't evenly numbered", as it is with one zero fewer in each
name. By NOTES.md the numbers have to differ by the same step each time, and README.md says that
otherwise `cover` refuses the scan and `draw` warns.

**The program** exits with 0, saves the maps and prints `block 1.00 x 1.00 x 3.00 mm`.

Slices that are converted from DICOM can keep such names. I named the sample's from
1.3.12.2.1107.5.1.4.54023.30000027010806155534300000000.pgm on. In each of these cases, `cover` exits
with 0 and `draw` gives no warning.
- Slices 0 to 39 are there from an abandoned run, and then the whole scan, numbered from 1000. The front
  trim is 49.50, so **the cut would run 20 mm past the first bone**, against rule 8.
- Slices 40 to 59 are lost. The block is 136.50 deep, and the front trim is 19.50.
- Each name is instead 2.25. and a random 128-bit number, so the stack is shuffled. The front trim is
  1.00, and the back's is 0.00.

### For the owner to decide
Each of these follows the written rules or is a known gap, but could hurt a user. The worst are first.
1. **One stray sample in the air lengthens a trim.** I put the sample on 16 rows of foam and 24 of bed.
   With `--bed 24` the bottom trim is 32.50. One sample of density 90 in the foam's lowest row makes it
   43.00, which is 10.5 mm into the bone if it's measured from the real block. README.md warns of beds
   and packing, but not of crumbs or noise. Should what doesn't touch the block count, or get a warning?
2. **Names by negative position swap the front and the back.** With the sample named z-300.pgm to
   z-1.pgm, `cover` gives a back trim of 29.50 for 16.50, with no warning. README.md only says that the
   block may come out mirrored, which was settled before there were trims. Should `cover` refuse these?
3. **A table for another range of densities gives a bare `no bone`.** The 8-bit sample with the lines
   `32000 0` and `37000 1` gets that, and exit code 0. With such a table, `draw` warns and gives the
   scan's densities. A block could be thrown away for it. Should `cover` warn too?
4. **A decimal comma is read as two lengths.** `--spacing 1,5` gives the sample a front trim of 295.00,
   where 1.5 gives 88.50. Only the block's size shows it. Should the report repeat the spacing?
5. **One dense sample in the bed makes `--bed` useless** (the question in NOTES.md). With one sample of
   250 in that bed's lowest row, `--bed 40` is refused, and "can be at most 0". The ticket says to
   measure those rows as air. Following the message leaves the whole bed in the measurements.
6. **A slice that's replaced during `cover` can make it panic.** I renamed a slice of solid bone over the
   sample's slice-0.pgm, 0 to 120 ms into the run. In 27 of 40 runs, it saved the maps and then stopped
   with exit code 101 and "not a valid Nanometers". NOTES.md says not to change a scan meanwhile, but
   README.md doesn't. Should that be a plain refusal?
7. **A hazy turntable holds the whole scan in memory,** as README.md says. With ghost.txt, 512 16-bit
   slices of 2048 by 2048 took 4.6 GB. I didn't try one that's larger than memory.

### What else I tried, and found nothing wrong
- `cover` on about 4,900 generated scans, with and without `--bed`, against my own version in exact
  fractions. Every report, map and refusal agreed.
- About 2,200 generated scans, clear, hazy and solid, of 8 and 16 bits. The turntable frames that I
  sampled equaled `draw`'s pictures, lit or not, and at tied axes too. Sampled pixels of unlit views
  along an axis were within 1.2 levels of my own blend in floats, which doesn't round the table's colors.
- Two single samples at over 100 random angles, which landed within 0.6 of a pixel of where they should.
- Odd values for the options, a table with a byte-order mark or from a pipe, names that aren't UTF-8, a
  scan inside a scan, every slice there twice, and a slice cut short during a run.
- Outputs that are hard or symbolic links to the scan, a folder in a map's place, and a full standard
  output. The scan and the table never changed.
- A 17 GB scan (`cover` takes 22 s and 140 MB), and one of 20,000 slices. I didn't run a side of 2^30.
