# Notes

## Open questions
None.

## Rules that must always hold
1. Skipping runs never changes a pixel.
2. Slices are always taken across the axis closest to the viewing direction.
3. A view straight along an axis equals the plain front-to-back blend of each column of samples.
   With `--light`, those are the shaded samples.
4. Rock that the table makes transparent never shows, and never hides the bone.
5. Bone is drawn where it lies: at any angle it's in its place, nearer bone covers farther bone (but see
   README.md on thin bone), and nothing is mirrored or cut off.
6. A damaged scan or table is refused, and not drawn or measured. No command changes the scan or the
   table.
7. A `draw`, `turntable` or `cover` that ends with exit code 1 or 2 has created and changed nothing, so
   long as no other program moves files meanwhile.
8. No cover, trim or map color ever puts bone deeper than it lies.
9. The program reads only what its command line names.
10. A bed that `--bed` leaves out never adds to a length in the report, or to a cover on a map.
11. Without `--bed`, or with 0, nothing is left out of any report, map or picture.
12. Unevenly numbered slices are never measured, however long their numbers.
13. A report comes with each warning exactly when that warning's rule, in README.md, applies.
14. A warning never changes a report, a map or an exit code.

## Other rules
- If two axes are equally close to the viewing direction, z comes before y, and y before x.
- A pixel is opaque once less than 1/1024 of the light gets through it. That's part of the blend, and
  is the same with or without skipping.
- A table's lines may end with LF, CR LF or just CR.
- Opacities are kept in steps of 2^-21, so one below about 0.0000002 is transparent in a picture.
  `cover` still counts it as bone.
- A slanting view makes up for the longer way between slices, so haze is as thick from every side.
- Files in a scan's folder that are hidden or don't end in .pgm are ignored.
- Slices are evenly numbered if their names differ only in their numbers, by the same step each time.
  The warning names the first three in a row that aren't.
- If the table hides every sample, the picture is black, and a warning gives the lowest and the
  highest density in the scan.
- `draw` makes a picture that just holds the block. A turntable's frames all have the size that
  holds it from each of their angles, and play at 12 a second.
- `--out` can't be the table, or be in the scan's folder. Pictures from an earlier run are replaced,
  but a turntable refuses a folder that has frames it wouldn't replace, and `sample` refuses one that
  isn't empty.
- Before a `..` in `--out`, a broken link counts as a folder that doesn't exist, with exit code 2. A file
  or a loop of links there is a failed write, with 3. A bad table or first slice is reported first.
- No picture is saved through a broken link, wherever it points, since it could add a file to the scan.
- A turntable is refused with exit code 2 if any file that it would write is a symbolic link, the table
  (by any name) or the scan's folder. The first by name is reported, after a bad table or first slice,
  and ahead of leftover frames. Links among the folder's other files don't matter.
- Each output is checked against the inputs again as it's saved. If another program has moved one into
  its place by then, that's a failed write, with exit code 3.
- A slice that's a link out of the scan's folder counts as damaged, even if the link is broken or comes
  back in, as ../scan/1.pgm does. An absolute link stays inside only if it starts with the folder's
  real path.
- If several slices are damaged, the first in the stack is the one that's named.
- If a scan changes during `cover` so that a length would be negative, or the block would have no size,
  the run is refused with exit code 1.
- A `turntable` or `cover` that's interrupted, or can't save one of its files, may leave some new files
  and some old ones. A power cut soon after a run may leave a picture incomplete. Run it again.
- `cover` reports the first of these: a bad table or first slice, a bad `--out`, a map's name that's in
  the way (the first by name), a `--bed` as high as the slices, another damaged slice, uneven numbers,
  a scan that's all air above the bed, and bone in the bed's rows.
- `--bed` takes plain digits, so +2 and 2.0 give exit code 2.
- If `cover` saves its maps but can't print its report, the exit code is 3, and it gives no warning.
- A side of a scan, and a number of frames, can be at most 2^30, since PNG can't hold more.
