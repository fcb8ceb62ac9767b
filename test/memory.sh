#!/bin/sh
# What the program holds in memory, as the system sees it.
set -eu
. "$(dirname "$0")/helpers.sh"

# A last step measures `memory` with this command, and the function waits for the run and checks it.
memory='awk "/VmHWM/ { print \$2 }" /proc/$(cat pid)/status'
expect_little_memory() {
  wait $!
  kilobytes=$(sed -n 's/measured memory: //p' out)
  [ "$kilobytes" -lt 100000 ] || die "it took $kilobytes kB of memory"
}

# An hour of CD audio goes past a slow reader, through branches that meet again in step, and onto
# the disk, in little memory.
start_on_zeros 635040000 --measure slow --reads upload --run 'sleep 2; wc -c' \
  --step left --reads upload --run cat --step right --reads upload --run cat \
  --measure same --reads left --reads right --run 'cmp - /dev/fd/3 && echo yes' \
  --measure again --reads upload --needs slow --needs same --run 'wc -c' \
  --measure memory --needs again --run "$memory"
expect_little_memory
expect_text out 'measured again: 635040000'
expect_text out 'peak disk use: 635040000 bytes'

# The same hour is decoded and cleaned three times, and compared, on neither disk nor memory.
start_on_zeros 63504000 --upload-size 63504000 --disk-limit 63504000 \
  --step decoded --reads upload --size 600M --repeatable --run 'cat && head -c 571536000 /dev/zero' \
  --step cleaned --reads decoded --repeatable --run cat \
  --measure first --reads cleaned --run 'wc -c' \
  --measure second --reads cleaned --needs first --run 'wc -c' \
  --measure third --reads cleaned --needs second --run 'wc -c' \
  --measure memory --needs third --run "$memory"
expect_little_memory
expect_text out 'measured third: 635040000'
expect_text out 'peak disk use: 63504000 bytes'

# Two mixers read the same branches in step, and one is slow to start. The other waits for it.
start_on_zeros 635040000 --step left --reads upload --run cat --step right --reads upload --run cat \
  --measure slow --reads left --reads right --run 'sleep 3; cmp - /dev/fd/3 && echo yes' \
  --measure quick --reads left --reads right --run 'cmp - /dev/fd/3 && echo yes' \
  --measure memory --needs slow --needs quick --run "$memory"
expect_little_memory

# A step adds a trailer that only comes at the end, and the encoder after it is slow to start.
start_on_zeros 635040000 --step trailer --reads upload --run 'wc -c' \
  --step joined --reads upload --reads trailer --run 'cat - /dev/fd/3' \
  --measure encoded --reads joined --run 'sleep 4; wc -c' \
  --measure memory --needs encoded --run "$memory"
expect_little_memory
expect_text out 'measured encoded: 635040010'

# README.md's way out of a jam: the joining step needs a measurement of its first branch. That works
# whether the plan parks the second branch or the upload.
for estimate in 1M 1G; do
  start_on_zeros 150000000 --step plain --reads upload --run cat \
    --step coded --reads upload --run base64 --size $estimate \
    --measure joined --reads plain --reads coded --run 'cat - /dev/fd/3 | wc -c' \
    --needs bytes --measure bytes --reads plain --run 'wc -c' \
    --measure memory --needs joined --run "$memory"
  expect_little_memory
  expect_text out 'measured joined: 352631579'
done

# A jam holds all of a stream of 5 MB, which is written a line at a time.
drip='import os, time
for _ in range(50000): os.write(1, b"x" * 99 + b"\n"); time.sleep(0.00002)'
start_on_zeros 0 --step lines --reads upload --run "python3 -c '$drip'" \
  --measure twice --reads lines --reads lines --run 'cat - /dev/fd/3 | wc -l' \
  --measure memory --needs twice --run "$memory"
expect_little_memory
expect_text out 'measured twice: 100000'
expect_tidy
