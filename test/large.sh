#!/bin/sh
# What the program holds on disk and in memory, as the system sees it.
set -eu
. "$(dirname "$0")/helpers.sh"
mkfifo feed

# Starts the program in the background on so many zeros, with its process ID in the file `pid`.
start() {
  size=$1
  shift
  head -c "$size" /dev/zero > feed &
  sh "$(dirname "$0")/record_pid.sh" "$@" < feed > out &
}

# A last step measures `memory` with this command, and the function waits for the run and checks it.
memory='awk "/VmHWM/ { print \$2 }" /proc/$(cat pid)/status'
expect_little_memory() {
  wait $!
  kilobytes=$(sed -n 's/measured memory: //p' out)
  [ "$kilobytes" -lt 100000 ] || die "it took $kilobytes kB of memory"
}

# Each step lists the sizes of the parked files once it has read its input. The upload has to last
# through round 3, and be gone in round 4.
parked='cat > /dev/null; echo sizes $(find /proc/$(cat pid)/fd -lname "$TMPDIR/*" -exec stat -Lc %s {} +)'
start 1000 --measure a --reads upload --run "$parked" \
  --measure b --needs a --run "$parked" \
  --measure c --needs b --reads upload --run "$parked" \
  --measure d --needs c --run "$parked"
wait $!
expect_text out 'measured b: sizes 1000'
expect_text out 'measured c: sizes 1000'
grep -qx 'measured d: sizes' out || die "the upload outlived its readers: $(cat out)"

# An hour of CD audio goes past a slow reader, through branches that meet again in step, and onto
# the disk, in little memory.
start 635040000 --measure slow --reads upload --run 'sleep 2; wc -c' \
  --step left --reads upload --run cat --step right --reads upload --run cat \
  --measure same --reads left --reads right --run 'cmp - /dev/fd/3 && echo yes' \
  --measure again --reads upload --needs slow --needs same --run 'wc -c' \
  --measure memory --needs again --run "$memory"
expect_little_memory
expect_text out 'measured again: 635040000'
expect_text out 'peak disk use: 635040000 bytes'

# The same hour is decoded and cleaned three times, and compared, on neither disk nor memory.
start 63504000 --upload-size 63504000 --disk-limit 63504000 \
  --step decoded --reads upload --size 600M --repeatable --run 'cat && head -c 571536000 /dev/zero' \
  --step cleaned --reads decoded --repeatable --run cat \
  --measure first --reads cleaned --run 'wc -c' \
  --measure second --reads cleaned --needs first --run 'wc -c' \
  --measure third --reads cleaned --needs second --run 'wc -c' \
  --measure memory --needs third --run "$memory"
expect_little_memory
expect_text out 'measured third: 635040000'
expect_text out 'peak disk use: 63504000 bytes'

# Two mixers read the same branches in step, and one is slow to start. The other waits for it.
start 635040000 --step left --reads upload --run cat --step right --reads upload --run cat \
  --measure slow --reads left --reads right --run 'sleep 3; cmp - /dev/fd/3 && echo yes' \
  --measure quick --reads left --reads right --run 'cmp - /dev/fd/3 && echo yes' \
  --measure memory --needs slow --needs quick --run "$memory"
expect_little_memory

# A step adds a trailer that only comes at the end, and the encoder after it is slow to start.
start 635040000 --step trailer --reads upload --run 'wc -c' \
  --step joined --reads upload --reads trailer --run 'cat - /dev/fd/3' \
  --measure encoded --reads joined --run 'sleep 4; wc -c' \
  --measure memory --needs encoded --run "$memory"
expect_little_memory
expect_text out 'measured encoded: 635040010'

# README.md's way out of a jam: the joining step needs a measurement of its first branch. That works
# whether the plan parks the second branch or the upload.
for estimate in 1M 1G; do
  start 150000000 --step plain --reads upload --run cat \
    --step coded --reads upload --run base64 --size $estimate \
    --measure joined --reads plain --reads coded --run 'cat - /dev/fd/3 | wc -c' \
    --needs bytes --measure bytes --reads plain --run 'wc -c' \
    --measure memory --needs joined --run "$memory"
  expect_little_memory
  expect_text out 'measured joined: 352631579'
done

# A jam holds all of a stream of 5 MB, which is written a line at a time.
drip='import os, time
for _ in range(50000): os.write(1, b"x" * 99 + b"\n"); time.sleep(0.00002)'
start 0 --step lines --reads upload --run "python3 -c '$drip'" \
  --measure twice --reads lines --reads lines --run 'cat - /dev/fd/3 | wc -l' \
  --measure memory --needs twice --run "$memory"
expect_little_memory
expect_text out 'measured twice: 100000'

# However many drafts stay after a failed rename, the message has a path that each can be moved from.
mkdir 'the show'
echo hello > upload
set -- --step blocked --reads upload --run 'mkdir blocked; cat' --deliver blocked
for i in $(seq 100); do
  set -- "$@" --step "s$i" --reads upload --run cat --deliver "$PWD/the show/$(printf %0200d "$i")"
done
expect_exit 1 "$@"
rmdir blocked
tr ';' '\n' < err | sed -n 's/^ \(.*\) is kept for /\1|/p' | while IFS='|' read -r draft destination; do
  mv "$draft" "$destination"
done
[ "$(cat blocked 'the show'/* | grep -c hello)" = 101 ]
expect_tidy

# A plan of 3,000 steps, with far too many choices to try them all.
timeout 60 "$PROGRAM" --dry-run --measure m --reads upload --run x $(for i in $(seq 1000); do
  echo "--step a$i --reads upload --size 1K --run x --step b$i --reads a$i --size 2K --run x"
  echo "--step c$i --reads b$i --needs m --run x --deliver c$i"
done) > out
expect_text out 'estimated peak parked: 1000.0 KiB'

# As many, of which 1,000 are worth repeating.
timeout 60 "$PROGRAM" --dry-run --upload-size 1K $(for i in $(seq 1000); do
  echo "--step a$i --reads upload --size 2K --repeatable --run x --measure m$i --reads a$i --run x"
  echo "--step b$i --reads a$i --needs m$i --run x --deliver b$i"
done) > out
expect_text out 'estimated peak parked: 1.0 KiB'
expect_tidy
