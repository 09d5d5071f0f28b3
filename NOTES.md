# Notes

## Open questions
- Is exit code 2 right for `-o old/../link/out`, where old exists and the link's own target is
  `missing/../old`? It gets the refusal of `..` after a missing folder. It used to be denied with exit code
  3, as `-o link/out` still is, but telling that case apart took the lookup that the limits deny.

## Rules that must always hold
1. Skipping runs never changes a pixel.
2. Slices are always taken across the axis closest to the viewing direction.
3. A view straight along an axis equals the plain front-to-back blend of each column of samples.
   With `--light`, those are the shaded samples.
4. Rock that the table makes transparent never shows, and never hides the bone.
5. Bone is drawn where it lies: at any angle it's in its place, nearer bone covers farther bone (but see
   README.md on thin bone), and nothing is mirrored or cut off.
6. A damaged scan or table is never drawn or measured. Unevenly numbered slices are never measured,
   however long their numbers.
7. No command changes the scan or the table. A run that ends with exit code 1 or 2 has created and
   changed nothing at all, so long as no other program moves files meanwhile.
8. No cover, trim or map color ever puts bone deeper than it lies. A bed that `--bed` leaves out never
   adds to a length in the report, or to a cover on a map.
9. The program reads only what its command line names. It never gets around the limits in package.stet,
   even for a better message, and `stet check` can trace every path that it uses.
10. A report comes with each warning exactly when that warning's rule, in README.md, applies. A warning
    never changes a report, a map or an exit code.

## Other rules
### Scans and tables
- Files in a scan's folder that are hidden or don't end in .pgm are ignored.
- Slices are evenly numbered if their names differ only in their numbers, by the same step each time.
  The message names the first three in a row that aren't.
- A slice's link leads out of the scan's folder even if it's broken or comes back in, as ../scan/1.pgm
  does. That slice counts as damaged.
- If a scan changes during `cover` so that a length would be negative, or the block would have no size,
  the run is refused with exit code 1.
- A side of a scan, and a number of frames, can be at most 2^30, since PNG can't hold more.
- A table's lines may end with LF, CR LF or just CR.
- Opacities are kept in steps of 2^-21, so one below about 0.0000002 is transparent in a picture.
  `cover` still counts it as bone.

### Pictures
- If two axes are equally close to the viewing direction, z comes before y, and y before x.
- A pixel is opaque once less than 1/1024 of the light gets through it. That's part of the blend, and
  is the same with or without skipping.
- A slanting view makes up for the longer way between slices, so haze is as thick from every side.
- If the table hides every sample, the picture is black, and a warning gives the lowest and the
  highest density in the scan.
- `draw` makes a picture that just holds the block. A turntable's frames all have the size that
  holds it from each of their angles, and play at 12 a second.

### Outputs
- Pictures from an earlier run are replaced. But a turntable refuses a folder that has frames it wouldn't
  replace, with exit code 2, and `sample` refuses one that isn't empty, with 3.
- An output that could reach an input is refused with exit code 2. So `--out` can't be the table, be in
  the scan's folder or be a broken link, and no file that `turntable` or `cover` would write can be a
  symbolic link, the table (by any name) or the scan's folder. The folder's other files don't matter. If
  another program moves an input into an output's place before the save, that's a failed write, with 3.
- Before a `..` in `--out`, a broken link counts as a folder that doesn't exist, and a file or a loop of
  links is a failed write. The runtime's own denial may come before the message about a missing folder.
- A `turntable` or `cover` that's interrupted, or can't save one of its files, may leave some new files
  and some old ones. A power cut soon after a run may leave a picture incomplete. Run it again.
- If `cover` saves its maps but can't print its report, the exit code is 3, and it gives no warning.

### Refusals
- Of several faults, the first of these is reported: a bad table or first slice, a bad `--out`, a file
  to write that's in the way (the first by name), leftover frames, a `--bed` as high as the slices,
  another damaged slice (the first in the stack), uneven numbers, a scan that's all air above the bed,
  and bone in the bed's rows. But if the table is given as a file to write that's a link out of `--out`,
  the first link among those files comes before them all.
- `--bed` takes plain digits, so +2 and 2.0 give exit code 2.
