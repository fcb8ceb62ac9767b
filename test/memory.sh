#!/bin/sh
# What the program holds in memory while long streams pass through it, as the system sees it.
set -eu
. "$(dirname "$0")/helpers.sh"

# An hour of CD audio goes past a slow reader, through branches that meet again in step, and onto
# the disk, in little memory.
start_on_zeros 635040000 --measure slow --reads upload --run 'sleep 2; wc -c' \
  --step left --reads upload --run cat --step right --reads upload --run cat \
  --measure same --reads left --reads right --run 'cmp - /dev/fd/3 && echo yes' \
  --measure again --reads upload --needs slow --needs same --run 'wc -c' \
  --measure memory --needs again --run "$memory"
expect_little_memory
expect_text out 'measured again: 635040000'
expect_text out 'peak disk use: 635040000 bytes'

# The same hour is decoded and cleaned three times, and compared, on neither disk nor memory.
start_on_zeros 63504000 --upload-size 63504000 --disk-limit 63504000 \
  --step decoded --reads upload --size 600M --repeatable --run 'cat && head -c 571536000 /dev/zero' \
  --step cleaned --reads decoded --repeatable --run cat \
  --measure first --reads cleaned --run 'wc -c' \
  --measure second --reads cleaned --needs first --run 'wc -c' \
  --measure third --reads cleaned --needs second --run 'wc -c' \
  --measure memory --needs third --run "$memory"
expect_little_memory
expect_text out 'measured third: 635040000'
expect_text out 'peak disk use: 63504000 bytes'
expect_tidy
