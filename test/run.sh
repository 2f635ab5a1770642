#!/bin/sh
# Runs the built program, $PROGRAM, on a real disk: times, links, odd names and unfinished files.
set -eu
export TZ=UTC

expect_equal() {
  [ "$1" = "$2" ] || { echo "expected '$2', but got '$1'"; exit 1; }
}

mkdir album outside
cat > album/chat.txt <<'END'
19/06/2021, 14:05 - Ana: lake.jpg (file attached)
Picnic at the lake
19/06/2021, 14:20 - Ben: slow.jpg (file attached)
19/06/2021, 14:21 - Ben: link.jpg (file attached)
19/06/2021, 14:22 - Ben: pipe.jpg (file attached)
19/06/2021, 14:23 - Ben: ../outside/secret.jpg (file attached)
END
echo lake > album/lake.jpg
echo secret > outside/secret.jpg
ln -s ../outside/secret.jpg album/link.jpg
mkfifo album/pipe.jpg
occasion="album/2021-06-19 picnic lake"

# A picture that's still being written is left for the next run.
exec 3> album/slow.jpg
echo first half >&3
code=0
"$PROGRAM" album > out 2> err || code=$?
expect_equal "$code" 1
grep -q slow.jpg err
expect_equal "$(ls "$occasion")" lake.jpg
expect_equal "$(date -r "$occasion/lake.jpg" '+%F %T')" '2021-06-19 14:05:00'
echo second half >&3
exec 3>&-
expect_equal "$("$PROGRAM" album)" 'slow.jpg -> 2021-06-19 picnic lake/slow.jpg'

# Links, pipes and files outside the album are left alone.
test -L album/link.jpg
test -p album/pipe.jpg
test -f outside/secret.jpg

# The album is copied to another disk, and a folder gets a name that isn't UTF-8.
cp -a album restored
renamed="restored/$(printf 'Caf\351')"
mv "restored/2021-06-19 picnic lake" "$renamed"
cat > restored/later.txt <<'END'
[7/25/21, 9:00:00 AM] Cy: > lake.jpg
<attached: late.jpg>
END
echo late > restored/late.jpg
"$PROGRAM" restored > out
test -f "$renamed/late.jpg"
expect_equal "$("$PROGRAM" restored)" ''

# A copy that's still being written isn't cleared, and nor is one whose picture is.
echo lake > album/lake.jpg
cp "$occasion/slow.jpg" album/slow.jpg
"$PROGRAM" album > out
exec 3>> album/.occasions/copies/lake.jpg 4>> "$occasion/slow.jpg"
code=0
"$PROGRAM" --clear-copies album > out 2> err || code=$?
expect_equal "$code: $(cat out)" '1: Extra copies cleared: 0 (0 bytes)'
grep -q copies/lake.jpg err
grep -q copies/slow.jpg err
exec 3>&- 4>&-
expect_equal "$("$PROGRAM" --clear-copies album)" 'Extra copies cleared: 2 (28 bytes)'
test ! -e album/.occasions/copies

# Real inodes tell a renamed folder from copies of it, and both from an old export's files.
mv "$occasion" album/Park
cp -a album/Park album/Favorites
cp -p album/Park/lake.jpg album/lake.jpg
printf '14/08/2021, 10:00 - Cy: late.jpg (file attached)\n> lake.jpg\n' > album/later.txt
echo late > album/late.jpg
expect_equal "$("$PROGRAM" --clear-copies album)" 'late.jpg -> Park/late.jpg
lake.jpg -> .occasions/copies/lake.jpg
Extra copies cleared: 1 (5 bytes)'
