#!/bin/sh
# Steps that fail, and what becomes of the rest of the run.
set -eu
. "$(dirname "$0")/helpers.sh"
head -c 1000000 /dev/urandom > upload

# A failure in the last round delivers nothing, not even what the first round finished.
echo earlier > first
expect_exit 1 --step first --reads upload --run cat --deliver first \
  --measure bytes --reads upload --run 'wc -c' \
  --step second --reads upload --needs bytes --run 'cat; kill -9 $$' --deliver second
expect_text err 'second was killed by signal 9'
expect_text first earlier
[ ! -e second ]

# A measurement that's printed by a command that then fails starts nothing.
expect_exit 1 --measure bytes --reads upload --run 'wc -c; sleep 0.3; exit 7' \
  --measure late --needs bytes --run 'touch ran; echo yes'
expect_text err 'bytes exited with 7'
[ ! -e ran ]

# README.md's check of the upload's length keeps a short one from being delivered.
checking_length() {
  expect_exit "$1" --step checked --reads upload --run cat --deliver checked \
    --measure length --reads upload --run 'n=$(wc -c) && [ "$n" -eq '"$2"' ] && echo "$n"'
}
checking_length 1 1000001
[ ! -e checked ]
checking_length 0 1000000

# The reader of a failed command never sees its input end, even if it ignores SIGTERM.
expect_exit 1 --step broken --reads upload --run 'head -c 1000; exec >&-; sleep 1; exit 1' \
  --measure publish --reads broken --run 'trap "" TERM; cat > /dev/null; touch ran'
[ ! -e ran ]

# A command that leaves a process running may have had more to write.
expect_exit 1 --step a --reads upload --run 'sleep 100 & cat' --deliver a
expect_text err 'a left processes running'
expect_tidy

# Output that's only space is no measurement.
echo some talk > upload
expect_exit 1 --measure gain --reads upload --run 'tr -d a-z' \
  --step episode --reads upload --needs gain --run cat --deliver episode.txt
expect_text err 'gain printed no measurement'
[ ! -s out ]

# A step that fails is noticed while its reader is busy, though some of its output is still unread.
echo talk > upload
for outro in 'head -c 100K /dev/zero; exit 1' 'timeout --foreground 1 head -c 10M /dev/zero'; do
  expect_exit 1 --step outro --run "$outro" \
    --step joined --reads upload --reads outro --deliver episode.txt \
    --run 'sleep 30; touch ran; cat - /dev/fd/3'
  expect_text err 'outro exited with 1'
  [ ! -e ran ] || die "'$outro' failed unnoticed"
  [ ! -s out ]
  expect_tidy
done
