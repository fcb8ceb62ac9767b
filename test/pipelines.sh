#!/bin/sh
# Lines that are pipelines, with real commands.
set -eu
. "$(dirname "$0")/helpers.sh"

# A decoder dies on an upload that was cut short, or isn't its format, and `wc` doesn't mind.
seq 200000 | gzip | head -c 200000 > cut_short
echo 'this is not gzip' > not_gzip
echo earlier > note.txt
for damaged in cut_short not_gzip; do
  cp $damaged upload
  expect_exit 1 --measure samples --reads upload --run 'gunzip | wc -l' \
    --step note --needs samples --deliver note.txt --run 'echo $samples samples; echo > started'
  expect_text err 'samples exited with 1'
  [ ! -s out ]
  [ ! -e started ]
  [ "$(cat note.txt*)" = earlier ]
done

printf '100\n-250\n50\n' > upload
expect_exit 0 --measure peak --reads upload --run 'tr -d - | sort -n | tail -n 1'
expect_text out 'measured peak: 250'

# A command in the middle of a stream's pipeline fails, after all of its output.
printf 'cat\nexit 3\n' > level.sh
expect_exit 1 --step episode --reads upload --deliver episode.txt --run 'cat | sh level.sh | cat'
expect_text err 'episode exited with 3'
[ ! -e episode.txt ]

# A command that's cut off has failed too, and the message says how to allow that.
expect_exit 1 --measure first --reads upload --run 'seq 1 500000 | head -n 1'
expect_text err 'first exited with 141'
expect_text err 'set +o pipefail'

# A line can opt out. A step that stops reading its own input doesn't need to.
expect_exit 0 --measure first --reads upload --run 'set +o pipefail; seq 1 500000 | head -n 1' \
  --step tone --run 'seq 7 500000' --step teaser --reads tone --deliver teaser.txt --run 'head -n 2'
expect_text out 'measured first: 1'
seq 7 8 | cmp - teaser.txt
expect_tidy
