#!/bin/sh
# Tests the built program, $PROGRAM, against real writers, links and pipes. It runs in an empty folder.
set -eu

# wait_for TEST...: waits up to 30 seconds for the test to pass.
wait_for() {
  for _ in $(seq 300); do
    if "$@"; then return; fi
    sleep 0.1
  done
  echo "still not true: $*"
  cat shop/waiting/* log
  exit 1
}

note_says() { grep -qs -- "$2" shop/waiting/acme_"$1"-*.note.txt; }
is_released() { ls -d shop/ready/acme_"$1"-*-"$2" > /dev/null 2>&1; }
manifest() { printf 'artwork %s\nend\n' "$2" > "drop/acme/$1.job"; }

mkdir -p drop/acme drop/rival
echo secret > drop/rival/secret.tif

# With so slow a poll, only the kernel's events can wake it.
"$PROGRAM" watch --drop drop --shop shop --quiet 300ms --poll 1h 2> log &
gatekeeper=$!
trap 'kill $gatekeeper 2> /dev/null || true' EXIT

# A copy stalls with its file open.
exec 3> drop/acme/stalled.tif
echo first half >&3
manifest stalled stalled.tif
wait_for note_says stalled 'still open for writing'
echo second half >&3
exec 3>&-
wait_for is_released stalled r1
cmp drop/acme/stalled.tif shop/ready/acme_stalled-*-r1/files/stalled.tif

# A correction keeps the size and puts the old date back.
touch -r drop/acme/stalled.tif date
printf FIRST | dd of=drop/acme/stalled.tif conv=notrunc status=none
touch -r date drop/acme/stalled.tif
wait_for is_released stalled r2-CORRECTION
(cd shop/ready/acme_stalled-*-r2-CORRECTION && grep '  files/' RELEASE.txt | sha256sum --check --quiet)

# A file appears at its full size, and is filled in from both ends.
truncate -s 1M drop/acme/sparse.tif
manifest sparse 'sparse.tif size=1048576'
wait_for note_says sparse 'ends in zeros'
printf x | dd of=drop/acme/sparse.tif bs=1 seek=1048575 conv=notrunc status=none
wait_for note_says sparse 'never written'
yes | head -c 1048576 > drop/acme/sparse.tif
wait_for is_released sparse r1

# A copy arrives under rsync's name, in a new folder whose name isn't UTF-8.
folder=drop/acme/$(printf 'caf\351')
mkdir "$folder"
echo art > "$folder/.renamed.tif.Xy12ab"
manifest renamed renamed.tif
wait_for note_says renamed 'still arriving'
mv "$folder/.renamed.tif.Xy12ab" "$folder/renamed.tif"
wait_for is_released renamed r1
cmp "$folder/renamed.tif" shop/ready/acme_renamed-*-r1/files/caf*/renamed.tif

# A spare copy has all of its bytes, but is still open.
mkdir drop/acme/cover drop/acme/text
exec 3> drop/acme/text/logo.tif
echo logo | tee drop/acme/cover/logo.tif >&3
manifest twice logo.tif
wait_for note_says twice 'text/logo.tif is still open for writing'
exec 3>&-
wait_for is_released twice r1
grep -qx 'COPY LEFT OUT: text/logo.tif' shop/ready/acme_twice-*-r1/RELEASE.txt

# Nothing but an ordinary file is read.
ln -s ../rival/secret.tif drop/acme/soft.tif
ln drop/rival/secret.tif drop/acme/hard.tif
mkfifo drop/acme/pipe.tif
for job in soft hard pipe; do manifest $job $job.tif; done
wait_for note_says soft 'symbolic link'
wait_for note_says hard 'hard link'
wait_for note_says pipe "isn't an ordinary file"

test "$(ls shop/ready | wc -l)" = 5
test "$(stat -c %a shop/private)" = 700
