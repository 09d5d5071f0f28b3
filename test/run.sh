#!/bin/sh
# Tests the output and exit codes of the built program, $PROGRAM. It runs in an empty folder.
set -eu

# Runs a command, saves what it prints in the files out and err, and checks its exit code.
expect_exit() {
  expected_code=$1
  shift
  code=0
  "$@" > out 2> err || code=$?
  if [ "$code" != "$expected_code" ]; then
    echo "$*: expected exit code $expected_code, but got $code: $(cat err)"
    exit 1
  fi
}

expect_text() {
  grep -qF -- "$2" "$1" || { echo "expected '$2' in $1, but got: $(cat "$1")"; exit 1; }
}

expect_one_line() {
  expect_text err "$1"
  [ "$(wc -l < err)" -eq 1 ] || { echo "expected one line, but got: $(cat err)"; exit 1; }
}

mkdir scan
printf 'P5 2 1 255 ax' > scan/1.pgm
printf '97 0\n120 1\n' > table
expect_exit 0 "$PROGRAM" draw scan table -o bone.png
expect_text bone.png IHDR

expect_exit 1 "$PROGRAM" draw missing table -o bone.png
expect_text err 'no such file or folder'
expect_exit 1 "$PROGRAM" draw mistyped/block/scan table -o bone.png
expect_text err 'no such file or folder'

# However an input's path leads nowhere, it's the input that's refused.
ln -s loop loop
ln -s nowhere dangling
for command in draw turntable; do
  for path in a/b/c a/../scan table/a loop dangling; do
    expect_exit 1 "$PROGRAM" "$command" "$path" table -o refused
    expect_exit 1 "$PROGRAM" "$command" scan "$path" -o refused
  done
done

ln -s scan/1.pgm link.png
expect_exit 2 "$PROGRAM" draw scan table -o link.png
expect_text scan/1.pgm 'P5 2 1 255 ax'

# A broken link mustn't add a slice to the scan, whether it's --out or one of a turntable's files.
ln -s scan/2.pgm broken.png
expect_exit 2 "$PROGRAM" draw scan table -o broken.png
expect_text err 'broken link'
expect_exit 2 "$PROGRAM" turntable scan table -o broken.png
mv broken.png turntable.png
expect_exit 2 "$PROGRAM" turntable scan table -o . -n 1
expect_one_line "turntable.png: it's a symbolic link"

# Nor does another name for the scan's folder, or for the table, get past the check.
ln -s scan alias
ln -s table table.png
expect_exit 2 "$PROGRAM" draw scan table -o alias/2.pgm
expect_exit 2 "$PROGRAM" draw alias table -o scan/2.pgm
expect_exit 2 "$PROGRAM" draw scan table -o table.png

# A hard link is replaced, which leaves the slice as it was.
ln scan/1.pgm hard.png
expect_exit 0 "$PROGRAM" draw scan table -o hard.png
expect_text scan/1.pgm 'P5 2 1 255 ax'
expect_text table '120 1'
[ "$(ls -A scan)" = 1.pgm ] || { echo "the scan now has: $(ls -A scan)"; exit 1; }

# A turntable that's refused for a link saves none of its other files.
mkdir spin
for target in gone.png ../gone.png ../table ../bone.png frame-030.png; do
  ln -s "$target" spin/frame-030.png
  expect_exit 2 "$PROGRAM" turntable scan table -o spin
  [ "$(ls -A spin)" = frame-030.png ] || { echo "spin now has: $(ls -Am spin)"; exit 1; }
  expect_one_line "spin/frame-030.png: it's a symbolic link"
  rm spin/frame-030.png
done

# The link may be the very name that the table is given by, and lead out of the working folder.
cd spin
ln -s ../table turntable.png
expect_exit 2 "$PROGRAM" turntable ../scan turntable.png -o .
expect_one_line "turntable.png: it's a symbolic link"
ln -s gone.png frame-001.png
expect_exit 2 "$PROGRAM" turntable ../scan turntable.png -o .
expect_one_line "frame-001.png: it's a symbolic link"
cd ..

# The maps follow the same rules, even if the table is given by one of their names.
mkdir maps
ln -s ../table maps/top.png
ln -s ../scan/2.pgm maps/left.png
for table in table maps/top.png; do
  expect_exit 2 "$PROGRAM" cover scan "$table" --rock 60 --spacing 1 -o maps
  expect_one_line "maps/left.png: it's a symbolic link"
done
[ "$(ls -Am maps)" = 'left.png, top.png' ] || { echo "maps now has: $(ls -Am maps)"; exit 1; }
for folder in alias dangling; do
  expect_exit 2 "$PROGRAM" cover scan table --rock 60 --spacing 1 -o "$folder"
done

# The working folder isn't open to the program, so a link in --out can't lead to another file there.
expect_exit 1 "$PROGRAM" turntable scan maps/top.png -o maps

# Cover may be deeper than 16 bits can count, at the largest spacing.
mkdir long
printf 'P5 100001 1 255 %0100000dx' 0 > long/1.pgm
expect_exit 0 "$PROGRAM" cover long table --rock 48 --spacing 1000 -o long-maps
expect_text out 'left cover 100000000.00 across 500.00 down 500.00 trim 100000000.00'
expect_text out 'front cover 0.00 across 100000500.00 down 500.00 trim 0.00'

# Only this refusal may follow a denial by the runtime.
for folder in new/../maps new/../loop/../maps; do
  expect_exit 2 "$PROGRAM" cover scan table --rock 60 --spacing 1 -o "$folder"
  sed -i '1{/^Limits: denied a read of /d;}' err
  expect_one_line "--out has .. after a folder that doesn't exist"
done
for path in loop/../bone.png long/../new/.; do
  expect_exit 3 "$PROGRAM" draw scan table -o "$path"
  expect_one_line invalid
done

expect_exit 3 "$PROGRAM" draw scan table -o missing/bone.png
expect_text err 'no such file or folder'
ln -s bone.png latest
expect_exit 3 "$PROGRAM" turntable scan table -o latest
expect_one_line "fossil: latest: it isn't a folder"

expect_exit 0 "$PROGRAM" --help
expect_text out usage
