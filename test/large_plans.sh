#!/bin/sh
# The planner on the largest jobs.
set -eu
. "$(dirname "$0")/helpers.sh"

# A plan of 3,000 steps, with far too many choices to try them all.
timeout 60 "$PROGRAM" --dry-run --measure m --reads upload --run x $(for i in $(seq 1000); do
  echo "--step a$i --reads upload --size 1K --run x --step b$i --reads a$i --size 2K --run x"
  echo "--step c$i --reads b$i --needs m --run x --deliver c$i"
done) > out
expect_text out 'estimated peak parked: 1000.0 KiB'

# As many, of which 1,000 are worth repeating.
timeout 60 "$PROGRAM" --dry-run --upload-size 1K $(for i in $(seq 1000); do
  echo "--step a$i --reads upload --size 2K --repeatable --run x --measure m$i --reads a$i --run x"
  echo "--step b$i --reads a$i --needs m$i --run x --deliver b$i"
done) > out
expect_text out 'estimated peak parked: 1.0 KiB'
expect_tidy
