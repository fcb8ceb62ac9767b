#!/bin/sh
# Repeated steps, with real commands.
set -eu
. "$(dirname "$0")/helpers.sh"
printf '10\n-25\n5\n' > upload

# The decoder runs twice, so that only the upload is parked.
expect_exit 0 --upload-size 50M \
  --step decoded --reads upload --size 600M --repeatable --run 'echo ran >> runs && sed s/$/0/' \
  --measure peak --reads decoded --run 'tr -d - | sort -n | tail -n 1' \
  --step leveled --reads decoded --needs peak --deliver episode.txt \
  --run 'while read sample; do echo $((sample * 1000 / peak)); done'
diff - out << END
round 1: upload decoded peak
  parks upload until round 2 ends: about 50.0 MiB
round 2: decoded leveled
estimated peak parked: 50.0 MiB
measured peak: 250
delivered episode.txt: 14 bytes
peak parked: 9 bytes
peak disk use: 23 bytes
END

# Its second run differs. The reader's input never ends, and the earlier episode stays.
expect_exit 1 --upload-size 50M \
  --step dithered --reads upload --size 600M --repeatable \
  --run 'cat && echo >> noise && wc -l < noise' \
  --measure length --reads dithered --run 'wc -c' \
  --step leveled --reads dithered --needs length --deliver episode.txt --run 'cat && touch ended'
expect_text err 'dithered ran again in round 2, and its output differed'
[ ! -s out ]
[ ! -e ended ]

expect_exit 0 --disk-limit 0 --measure found --reads upload --run 'cat runs episode.txt*'
diff - out << END
round 1: upload found
estimated peak parked: 0 B
estimated peak disk use: 0 B
measured found: ran ran 400 -1000 200
peak parked: 0 bytes
peak disk use: 0 bytes
END

# A chain is repeated together, and each run gets the same measurement.
expect_exit 0 --upload-size 60M --disk-limit 120M \
  --step decoded --reads upload --size 600M --repeatable --run 'sed s/$/0/' \
  --measure peak --reads decoded --run 'tr -d - | sort -n | tail -n 1' \
  --step leveled --reads decoded --needs peak --repeatable \
  --run 'while read sample; do echo $((sample * 1000 / peak)); done' \
  --measure top --reads leveled --run 'sort -n | tail -n 1' \
  --step encoded --reads leveled --needs top --size 60M --deliver episode.txt \
  --run 'echo $top && cat'
printf '400\n400\n-1000\n200\n' | cmp - episode.txt
expect_text out 'round 3: decoded leveled encoded'
expect_text out 'peak disk use: 27 bytes'

# A step with no input is repeated, and one that would save nothing isn't.
expect_exit 0 --dry-run --upload-size 50M --step cleaned --reads upload --repeatable --run cat \
  --step jingle --size 5M --repeatable --run 'seq 3' \
  --measure length --reads cleaned --reads jingle --run 'cat - /dev/fd/3 | wc -c' \
  --step mixed --reads cleaned --reads jingle --needs length --deliver episode.txt \
  --run 'cat - /dev/fd/3'
diff - out << END
round 1: upload cleaned jingle length
  parks cleaned until round 2 ends: about 50.0 MiB
round 2: jingle mixed
estimated peak parked: 50.0 MiB
END
expect_tidy
