# Notes

## Open questions
SPEC.md is silent on these, so the program does what follows each one.

- **What do the scanners write?** A scan is a folder of binary PGM files, of 8 or 16 bits, one for
  each slice. DICOM and TIFF have to be converted first.
- **Are slices as far apart as their pixels?** They're taken to be, so every sample is a cube. A scan
  with thicker slices looks squashed.
- **Which way does the stack run?** The first slice is the front of the block, seen as it's stored.
  If a scanner numbers its slices from the back, the pictures are mirrored, and a left bone looks
  like a right one.

## Rules that must always hold
1. Skipping runs never changes a pixel.
2. Slices are always taken across the axis closest to the viewing direction.
3. A view straight along an axis equals the plain front-to-back blend of each column of samples.
4. Rock that the table makes transparent never shows, and never hides the bone.
5. Bone is drawn where it lies: at any angle it's in its place, nearer bone covers farther bone, and
   nothing is mirrored or cut off.
6. A damaged scan or table is refused, and not drawn. Drawing never changes the scan or the table.
