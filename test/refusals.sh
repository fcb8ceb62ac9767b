#!/bin/sh
# Jobs that are refused before the upload is read.
set -eu
. "$(dirname "$0")/helpers.sh"
head -c 1000000 /dev/urandom > upload

# After a refusal or a dry run, the whole upload is still in the pipe, and nothing has run.
expect_unread() {
  expected=$1
  shift
  cat upload | {
    code=0
    "$PROGRAM" "$@" > out 2> err || code=$?
    [ "$code" = "$expected" ] || die "$*: exit code $code: $(cat err)"
    cmp - upload
  }
  [ ! -e ran ]
  expect_tidy
}

expect_unread 2 --measure fine --reads upload --run 'touch ran' \
  --measure a --needs b --run true --measure b --needs a --run true
expect_text err 'circle: a -> b -> a'
expect_unread 2 --step leveled --reads upload --needs gain --run cat --deliver episode.txt \
  --measure gain --reads leveled --run 'wc -c'
expect_text err circle
[ ! -s out ]
expect_unread 2 --step a --reads upload --run cat --deliver episode.txt \
  --step b --reads upload --run cat --deliver ./episode.txt
expect_text err 'episode.txt: another step delivers it too'
[ ! -s out ]
expect_unread 2 --step a --reads upload --run 'touch ran' --deliver a \
  --step b --reads upload --run cat --deliver missing/b
expect_unread 2 --scratch missing --measure a --reads upload --run 'touch ran' \
  --measure b --reads upload --needs a --run true
expect_unread 2 --step a --reads upload --deliver a.txt --run '' --run cat
expect_text err 'a has more than one --run'
expect_unread 0 --dry-run --step a --reads upload --run 'touch ran' --deliver a

# A line uses a measurement without --needs.
printf '100\n-250\n50\n' > upload
echo earlier > episode.txt
expect_exit 2 --measure gain --reads upload --run 'wc -l' \
  --step leveled --reads upload --deliver episode.txt --run "awk -v g=\$gain '{print \$1 * g}'"
expect_text err 'leveled has $gain in its line, but no --needs gain'
[ ! -s out ]

# A line may use its own name, a longer name, a bare word and a measurement that it needs.
expect_exit 0 --measure gain --reads upload --run 'gain=$(wc -l) && echo $gain' \
  --measure found \
  --run 'gain_db=6 gains=2 gainX=1 && echo gain $gain_db ${gains} $gainX && cat episode.txt*' \
  --measure label --needs gain --run 'echo ${gain}dB'
diff - out << END
round 1: upload gain found
round 2: label
estimated peak parked: 0 B
measured gain: 3
measured found: gain 6 2 1 earlier
measured label: 3dB
peak parked: 0 bytes
peak disk use: 0 bytes
END

# It doesn't get a measurement through another that needs it, and a dry run says so too.
expect_exit 2 --dry-run --measure label --needs gain --run 'echo $gain ${loudness:-0}dB' \
  --measure gain --needs loudness --run 'echo $((-16 - loudness))' \
  --measure loudness --reads upload --run 'sort -n | tail -n 1'
expect_text err 'label has $loudness in its line, but no --needs loudness'
[ ! -s out ]
expect_tidy
