# Reviews

Nothing below is still open. The bug is fixed, and `cover` now warns of a block at the scan's edge, a
block in pieces and a table that hides every sample. The owner settled the other questions as the
program stood, though the panic on a changed scan has since become a refusal.

## 2027-01-08, after `--bed`
"The sample" is the scan from `fossil sample`, with bone.txt and `--rock 50 --spacing 0.5`. It's
146.50 mm deep, and its trims are 29.50 at the front, 16.50 at the back and 32.50 at the bottom.

### Bug: uneven slices are measured without a word if their numbers have 20 digits or more
**Input.**

    mkdir scan; printf '97 0\n120 1\n' > t.txt
    printf 'P5 1 1 255 R' > scan/s30000000000000000001.pgm
    printf 'P5 1 1 255 R' > scan/s30000000000000000002.pgm
    printf 'P5 1 1 255 x' > scan/s30000000000000000004.pgm
    fossil cover scan t.txt --rock 60 --spacing 1 -o maps

**The right answer** is exit code 1 and "aren't evenly numbered", as it is with one zero fewer in each
name. By NOTES.md the numbers have to differ by the same step each time, and README.md says that
otherwise `cover` refuses the scan and `draw` warns.

**The program** exits with 0, saves the maps and prints `block 1.00 x 1.00 x 3.00 mm`.

Slices that are converted from DICOM can keep such names. I named the sample's from
1.3.12.2.1107.5.1.4.54023.30000027010806155534300000000.pgm on. In each of these cases, `cover` exits
with 0 and `draw` gives no warning.
- Slices 0 to 39 are there from an abandoned run, and then the whole scan, numbered from 1000. The front
  trim is 49.50, so **the cut would run 20 mm past the first bone**, against rule 8.
- Slices 40 to 59 are lost. The block is 136.50 deep, and the front trim is 19.50.
- Each name is instead 2.25. and a random 128-bit number, so the stack is shuffled. The front trim is
  1.00, and the back's is 0.00.

### For the owner to decide
Each of these follows the written rules or is a known gap, but could hurt a user. The worst are first.
1. **One stray sample in the air lengthens a trim.** I put the sample on 16 rows of foam and 24 of bed.
   With `--bed 24` the bottom trim is 32.50. One sample of density 90 in the foam's lowest row makes it
   43.00, which is 10.5 mm into the bone if it's measured from the real block. README.md warns of beds
   and packing, but not of crumbs or noise. Should what doesn't touch the block count, or get a warning?
2. **Names by negative position swap the front and the back.** With the sample named z-300.pgm to
   z-1.pgm, `cover` gives a back trim of 29.50 for 16.50, with no warning. README.md only says that the
   block may come out mirrored, which was settled before there were trims. Should `cover` refuse these?
3. **A table for another range of densities gives a bare `no bone`.** The 8-bit sample with the lines
   `32000 0` and `37000 1` gets that, and exit code 0. With such a table, `draw` warns and gives the
   scan's densities. A block could be thrown away for it. Should `cover` warn too?
4. **A decimal comma is read as two lengths.** `--spacing 1,5` gives the sample a front trim of 295.00,
   where 1.5 gives 88.50. Only the block's size shows it. Should the report repeat the spacing?
5. **One dense sample in the bed makes `--bed` useless** (the question in NOTES.md). With one sample of
   250 in that bed's lowest row, `--bed 40` is refused, and "can be at most 0". The ticket says to
   measure those rows as air. Following the message leaves the whole bed in the measurements.
6. **A slice that's replaced during `cover` can make it panic.** I renamed a slice of solid bone over the
   sample's slice-0.pgm, 0 to 120 ms into the run. In 27 of 40 runs, it saved the maps and then stopped
   with exit code 101 and "not a valid Nanometers". NOTES.md says not to change a scan meanwhile, but
   README.md doesn't. Should that be a plain refusal?
7. **A hazy turntable holds the whole scan in memory,** as README.md says. With ghost.txt, 512 16-bit
   slices of 2048 by 2048 took 4.6 GB. I didn't try one that's larger than memory.

### What else I tried, and found nothing wrong
- `cover` on about 4,900 generated scans, with and without `--bed`, against my own version in exact
  fractions. Every report, map and refusal agreed.
- About 2,200 generated scans, clear, hazy and solid, of 8 and 16 bits. The turntable frames that I
  sampled equaled `draw`'s pictures, lit or not, and at tied axes too. Sampled pixels of unlit views
  along an axis were within 1.2 levels of my own blend in floats, which doesn't round the table's colors.
- Two single samples at over 100 random angles, which landed within 0.6 of a pixel of where they should.
- Odd values for the options, a table with a byte-order mark or from a pipe, names that aren't UTF-8, a
  scan inside a scan, every slice there twice, and a slice cut short during a run.
- Outputs that are hard or symbolic links to the scan, a folder in a map's place, and a full standard
  output. The scan and the table never changed.
- A 17 GB scan (`cover` takes 22 s and 140 MB), and one of 20,000 slices. I didn't run a side of 2^30.

## 2027-01-08, a second review of the same code
I found no new bug. The one above is still open. I looked mostly at what that review didn't: slanting
and lit pictures, other processors, badly chosen tables, and the gaps that README.md names.

### For the owner to decide
These follow the written rules or are known gaps, but could hurt a user. The worst are first.
1. **Nothing warns that the block reaches the scan's edge.** That's a sign of each of these mistakes,
   and each gets a report with exit code 0. Should `cover` warn, and name the side?
   - `--rock` is within the air's noise. With 60 more slices of the sample's air in front, the front trim
     is 29.50 at `--rock 15`, and 61.50 at 14. **That cut would run 32 mm past the first bone.**
   - `--bed` is one row short. On 16 rows of foam and 24 of bed, the bottom trim is 32.50 at `--bed 24`,
     and 43.50 at 23.
   - Slices are lost from one end, as after an interrupted copy. The sample's first 55 give `no bone`.
2. **A table that lets a little of the rock's noise show can make a turntable fill the memory.** README.md
   gives 2 GB for its own scan, but doesn't say that this grows with the scan, to about five times its size.

       fossil sample --width 2500 -o big    # 5.6 GB
       printf '97 0\n145 1\n' > t.txt
       fossil turntable big/scan t.txt --tilt 20 --light -o spin

   That passed 21 GB in 12 s, on a machine with 24, and I stopped it there. With 96 for 97, which shows
   more, it finishes in 1.3 GB. At `--width 2000`, 97 takes 60 s and 13.6 GB, and 96 takes 33 s and
   0.85 GB. There, `-n 4` takes 0.16 GB and `-n 5` takes 13.4, so a short trial gives no hint of it.
   Should a turntable's memory be bounded?
3. **Blank slices in the middle lengthen a trim.** With the sample's slices 40 to 79 all zeros, as a failed
   conversion might leave them, the front trim is 38.00 for 29.50. The block's size is unchanged, and
   neither `cover` nor `draw` warns. Should a slice of nothing but air, inside the block, get a warning?
4. **Under a sloping face, bone can be little more than half as deep as its cover.** In an octahedron
   60.5 mm from tip to tip, a bone at the center has a cover of 30.00 on all six faces, and is about 17 mm
   from the surface. README.md warns of this, but the report doesn't. Should it give the shortest distance?

### What else I tried, and found nothing wrong
- About 7,500 generated turntables, clear, hazy and solid, with sides of 1 to 330 and up to 120 frames.
  I compared one whole frame of each with my own renderer in floats, which follows each ray and skips
  nothing. Every pixel was within 2 levels, or 6 with `--light`, and no edge was cut off.
- The same turntables from a build without AVX-512, with `STET_CORES` from 1 to 64. The animations were
  identical, and each had its frames in order, with the right numbers and checksums.
- Bone that's one sample thick let through up to 24% of what's behind it, at 45 degrees. Two samples let
  through nothing.
- Odd PGM headers and slice names, odd spellings of an opacity, bone.txt cut short at every byte, a
  folder or a pipe for a slice, and `--out` by way of `..`, a link or a device.
- Two turntables into one folder at once, a new run after a kill, maps that are hard links of each other,
  and low limits on a file's size and on open files.
- 36,000 frames, slices with a side of 70,001, and a hazy turntable of over 2^32 samples, where the two
  frames that I checked equaled `draw`'s pictures. A hazy core of 200 by 120 by 20,000 takes 5 GB at a slant.
- One row of 2^30 samples. `draw` takes 1.4 s, and I stopped `cover` at 18 GB. It's right at 2^24.
