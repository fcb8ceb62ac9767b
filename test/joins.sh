#!/bin/sh
# Steps that read several streams, in an order that pipes alone would jam on.
set -eu
. "$(dirname "$0")/helpers.sh"
head -c 5000000 /dev/urandom > upload
base64 upload > encoded

# One branch has to end before the other is touched.
expect_exit 0 --step same --reads upload --run cat --step text --reads upload --run base64 \
  --step both --reads same --reads text --run 'cat /dev/fd/3 -' --deliver both
cat encoded upload | cmp - both
expect_text out 'peak parked: 0 bytes'

# The same stream, three times over.
expect_exit 0 --step thrice --reads upload --reads upload --reads upload \
  --run 'cat - /dev/fd/4 /dev/fd/3' --deliver thrice
cat upload upload upload | cmp - thrice

# While the backlog grows, one reader gives up in the middle of a chunk, and another takes odd-sized
# pieces, so that writes to it are partial.
expect_exit 0 --step uneven --reads upload --reads upload --reads upload --deliver uneven \
  --run 'head -c 3000001 <&3; exec 3<&-; head -c 70001 <&4; dd bs=4099 status=none; cat <&4'
{ head -c 3000001 upload; head -c 70001 upload; cat upload; tail -c +70002 upload; } | cmp - uneven

# The readers of a parked stream don't wait for each other.
expect_exit 0 --measure bytes --reads upload --run 'wc -c' \
  --step twice --reads upload --reads upload --needs bytes --run 'cat - /dev/fd/3' --deliver twice
cat upload upload | cmp - twice

# A measurement reads a step's stream twice, and nothing touches the disk.
echo talk > upload
expect_exit 0 --step padded --reads upload --run 'cat && seq 100000' \
  --measure lines --reads padded --reads padded --run 'cat - /dev/fd/3 | wc -l'
diff - out << END
round 1: upload padded lines
estimated peak parked: 0 B
measured lines: 200002
peak parked: 0 bytes
peak disk use: 0 bytes
END

# The most streams that a step may read.
echo hello > upload
expect_exit 0 --measure lines $(yes -- '--reads upload' | head -n 64) \
  --run 'cat - $(seq -f /dev/fd/%g 3 65) | wc -l'
expect_text out 'measured lines: 64'
expect_tidy
