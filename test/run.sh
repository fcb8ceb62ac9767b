#!/bin/sh
# Runs that succeed, with real commands and pipes.
set -eu
. "$(dirname "$0")/helpers.sh"
head -c 3000000 /dev/urandom > upload

# The upload is parked, since it's smaller than what it decodes to.
expect_exit 0 --upload-size 3M \
  --measure bytes --reads upload --run 'wc -c' \
  --step wide --reads upload --size 4M --run 'base64 -w0' \
  --step tagged --reads wide --needs bytes --run 'echo "$bytes"; cat' --deliver tagged
{ echo 3000000; base64 -w0 upload; } | cmp - tagged
expect_text out 'peak parked: 3000000 bytes'
expect_text out 'peak disk use: 7000008 bytes'

# A later round reads a delivered stream from its draft.
expect_exit 0 --step whole --reads upload --run cat --deliver whole \
  --measure bytes --reads whole --run 'wc -c' \
  --step half --reads whole --needs bytes --run 'head -c $((bytes / 2))' --deliver half
cmp upload whole
head -c 1500000 upload | cmp - half
expect_text out 'peak parked: 0 bytes'

# The steps of a round run together: each of these waits for the other.
mkfifo meeting
expect_exit 0 --measure a --reads upload --run 'echo hello > meeting; wc -c' \
  --measure b --reads upload --run 'cat meeting'
expect_text out 'measured b: hello'

# A measurement is data, and not shell code.
expect_exit 0 --measure odd --reads upload --run 'echo "\$(touch hacked); x"' \
  --step shown --needs odd --run 'echo "$odd"' --deliver shown
expect_text shown '$(touch hacked); x'
[ ! -e hacked ]

# A decoder is held back for the round of its reader, and the report shows it there.
printf '10\n-25\n5\n' > upload
expect_exit 0 --upload-size 50M --measure peak --reads upload --run 'tr -d - | sort -n | tail -n 1' \
  --step decoded --reads upload --size 600M --run 'sed s/$/0/' \
  --step leveled --reads decoded --needs peak --deliver episode.txt \
  --run 'while read sample; do echo $((sample * 100 / peak)); done'
diff - out << END
round 1: upload peak
  parks upload until round 2 ends: about 50.0 MiB
round 2: decoded leveled
estimated peak parked: 50.0 MiB
measured peak: 25
delivered episode.txt: 14 bytes
peak parked: 9 bytes
peak disk use: 23 bytes
END

# An empty upload is a stream like any other.
: > upload
expect_exit 0 --measure bytes --reads upload --run 'wc -c' \
  --step same --reads upload --needs bytes --run cat --deliver same
cmp upload same
expect_tidy
