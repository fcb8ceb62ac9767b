#!/bin/sh
# What the program holds in memory where branches meet again, as the system sees it.
set -eu
. "$(dirname "$0")/helpers.sh"

# Two mixers read the same branches in step, and one is slow to start. The other waits for it.
start_on_zeros 635040000 --step left --reads upload --run cat --step right --reads upload --run cat \
  --measure slow --reads left --reads right --run 'sleep 3; cmp - /dev/fd/3 && echo yes' \
  --measure quick --reads left --reads right --run 'cmp - /dev/fd/3 && echo yes' \
  --measure memory --needs slow --needs quick --run "$memory"
expect_little_memory

# A step adds a trailer that only comes at the end, and the encoder after it is slow to start.
start_on_zeros 635040000 --step trailer --reads upload --run 'wc -c' \
  --step joined --reads upload --reads trailer --run 'cat - /dev/fd/3' \
  --measure encoded --reads joined --run 'sleep 4; wc -c' \
  --measure memory --needs encoded --run "$memory"
expect_little_memory
expect_text out 'measured encoded: 635040010'

# README.md's way out of a jam: the joining step needs a measurement of its first branch. That works
# whether the plan parks the second branch or the upload.
for estimate in 1M 1G; do
  start_on_zeros 150000000 --step plain --reads upload --run cat \
    --step coded --reads upload --run base64 --size $estimate \
    --measure joined --reads plain --reads coded --run 'cat - /dev/fd/3 | wc -c' \
    --needs bytes --measure bytes --reads plain --run 'wc -c' \
    --measure memory --needs joined --run "$memory"
  expect_little_memory
  expect_text out 'measured joined: 352631579'
done

# A jam holds all of a stream of 5 MB, which is written a line at a time.
drip='import os, time
for _ in range(50000): os.write(1, b"x" * 99 + b"\n"); time.sleep(0.00002)'
start_on_zeros 0 --step lines --reads upload --run "python3 -c '$drip'" \
  --measure twice --reads lines --reads lines --run 'cat - /dev/fd/3 | wc -l' \
  --measure memory --needs twice --run "$memory"
expect_little_memory
expect_text out 'measured twice: 100000'
expect_tidy
