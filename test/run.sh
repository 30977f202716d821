#!/bin/sh
# Runs the built program on a real file system, with the links and odd files that a fake lacks.
set -eu

mkdir -p store/masters store/web disk2/box
printf 'number,title\n1987.12.1,Sampler\n1987.12.2,Cup\n1987.12.3,Map\n1987.12.10,Jug\n' > catalog.csv

echo pixels > store/masters/1987.12.10.tif
ln store/masters/1987.12.10.tif store/web/1987_012_010.tif
ln -s ../masters/1987.12.10.tif store/web/1987-12-10.tif
ln -s "$PWD/store/masters/1987.12.10.tif" store/web/1987.12.10.tif
ln -s .. store/web/up
ln -s nowhere.jpg "store/$(printf '1987.12.1 \351.jpg')"
mkfifo store/1987.12.1.jpg
echo pixels > "store/$(printf '1987.12.2 caf\351.jpg')"
echo pixels > disk2/box/1987.12.3.jpg
ln -s ../disk2/box store/box

snapshot() { ls -lRi --full-time catalog.csv store disk2; }
snapshot > before

cat > expected <<'END'
Photographed (3)
  1987.12.2   Cup  1 view
  1987.12.3   Map  1 view
  1987.12.10  Jug  1 view

Unphotographed (1)
  1987.12.1  Sampler

Not counted (3)
  1987.12.1 �.jpg: a broken link
  1987.12.1.jpg: not a regular file
  web/up: a folder that's surveyed under another name

Unphotographed: 1 of 4 objects, and 0 of 0 parts.
The store has 3 images under 6 names, and 0 other files.
END
MORE_IMAGES="$PWD/disk2" "$PROGRAM" --views catalog.csv store > out
diff expected out

# A ruling names a path as the report prints it, and rules no other link to the image.
printf 'path,ruling\n1987.12.2 caf�.jpg,1987.12.1\nweb,ignore\nbox/,1987.12.2\n' > rulings.csv
cat > expected <<'END'
Photographed (3)
  1987.12.1   Sampler  1 view
  1987.12.2   Cup      1 view
  1987.12.10  Jug      1 view

Unphotographed (1)
  1987.12.3  Map

Not counted (3)
  1987.12.1 �.jpg: a broken link
  1987.12.1.jpg: not a regular file
  web/up: a folder that's surveyed under another name

Rulings (3)
  1987.12.2 caf�.jpg: 1987.12.1 (1 name)
  web: ignore (3 names)
  box/: 1987.12.2 (1 name)

Unphotographed: 1 of 4 objects, and 0 of 0 parts.
The store has 3 images under 6 names, and 0 other files.
END
MORE_IMAGES="$PWD/disk2" "$PROGRAM" --views --rulings rulings.csv catalog.csv store > out
diff expected out

# Each link to an image is a name to leave out. The value of --only isn't taken for a file's name.
printf 'number\n1987.12.2\n1987.12.10\n1990.1.1\n' > two_years.csv
MORE_IMAGES="$PWD/disk2" "$PROGRAM" --only 1990.01 two_years.csv store > out
grep -qxF 'Only 1990.1 (6 names left out)' out
MORE_IMAGES="$PWD/disk2" "$PROGRAM" two_years.csv --only 1987 store > out
grep -qxF 'Only 1987 (0 names left out)' out

# Without MORE_IMAGES, the link to the other disk is refused, and the survey is incomplete.
code=0
"$PROGRAM" catalog.csv store > out 2> err || code=$?
[ "$code" = 1 ]
grep -qF "box: couldn't be read: access is denied" out
grep -q '^INCOMPLETE' out
grep -q MORE_IMAGES err

# So it is when that disk isn't mounted, whether or not its mount point is left.
mkdir -p offline empty_mount
ln -s "$PWD/empty_mount/masters" offline/masters
ln -s ../no_mount/masters offline/scans
ln -s ../empty_mount offline/disk
ln -s masters/1987.12.1.tif offline/1987.12.1.tif
ln -s "$PWD/offline/gone.jpg" offline/1987.12.2.jpg
cat > expected <<'END'
Not counted (5)
  1987.12.1.tif: couldn't be read: no such file or folder
  1987.12.2.jpg: a broken link
  masters: couldn't be read: no such file or folder
  scans: couldn't be read: no such file or folder
  disk: couldn't be read: an empty folder, perhaps a disk that isn't mounted

Unphotographed: 4 of 4 objects, and 0 of 0 parts.
The store has 0 images under 0 names, and 0 other files.
INCOMPLETE: 4 paths couldn't be read, so photographs may have been missed.
END
code=0
MORE_IMAGES="$PWD/empty_mount,$PWD/no_mount" "$PROGRAM" catalog.csv offline > out || code=$?
[ "$code" = 1 ]
sed -n '/^Not counted/,$p' out | diff expected -

code=0
"$PROGRAM" catalog.csv store > /dev/full 2> err || code=$?
[ "$code" = 2 ]
grep -q 'the report was cut short' err

snapshot | cmp before -
