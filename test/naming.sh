#!/bin/sh
# Files that are named after measurements, with real commands and a real disk.
set -eu
. "$(dirname "$0")/helpers.sh"
umask 022

# A checksum of the very stream that's delivered.
echo abc > upload
expect_exit 0 --step episode --reads upload --run 'tr a-z A-Z' --deliver 'episode-{hash}.txt' \
  --measure hash --reads episode --run 'md5sum | cut -c1-8'
expect_text out 'delivered episode-6d0b865b.txt: 4 bytes'
[ "$(echo episode* && cat episode*)" = "$(printf 'episode-6d0b865b.txt\nABC')" ]

# Several values, one of them from a later round, among braces that are plain text.
mkdir '{peak}'
echo earlier > '{peak}/master_-1000_250_-1000.txt'
printf '100\n-250\n50\n' > upload
expect_exit 0 --upload-size 50M \
  --step master --reads upload --run cat --deliver '{peak}/master_{low}_{peak}_{low}.txt' \
  --measure peak --reads master --run 'tr -d - | sort -n | tail -n 1' \
  --step leveled --reads master --needs peak --deliver '{peak}/{peak}{}{Peak}.txt' \
  --run 'while read sample; do echo $((sample * 1000 / peak)); done' \
  --measure low --reads leveled --run 'sort -n | sed -n 1p'
cmp - out <<'END'
round 1: upload master peak
round 2: leveled low
estimated peak parked: 0 B
measured peak: 250
measured low: -1000
delivered {peak}/master_-1000_250_-1000.txt: 12 bytes
delivered {peak}/250{}{Peak}.txt: 14 bytes
peak parked: 0 bytes
peak disk use: 26 bytes
END
[ "$(ls '{peak}' | wc -l)" = 2 ]
cmp upload '{peak}/master_-1000_250_-1000.txt'
printf '400\n-1000\n200\n' | cmp - '{peak}/250{}{Peak}.txt'

# The innermost braces count, and the value may be known before the upload is read.
echo '  42' > number.txt
echo talk > upload
expect_exit 0 --measure number --run 'cat number.txt' --step episode --reads upload --needs number \
  --run 'echo $number && cat' --deliver 'episode{{number}}.txt'
cmp - out <<'END'
round 1: number
round 2: upload episode
estimated peak parked: 0 B
measured number: 42
delivered episode{42}.txt: 8 bytes
peak parked: 0 bytes
peak disk use: 8 bytes
END

# Runs a job that delivers notes, and then the upload as the file $2. Its first line is `title`.
deliver_as() {
  expect_exit "$1" --step notes --reads upload --run cat --deliver show/notes.txt \
    --measure title --reads upload --run 'sed -n 1p' \
    --step episode --reads upload --run cat --deliver "$2"
}

# A value can't choose a folder.
mkdir -p show/news
echo earlier > show/notes.txt
echo old > show/news/old.txt
for title in news/today ../today "$PWD/today" .. .today 'to day'; do
  printf '%s\n100\n' "$title" > upload
  deliver_as 1 'show/{title}.txt'
  expect_text err title
  [ ! -s out ]
  [ "$(find show -type f | wc -l) $(cat show/notes.txt)" = '2 earlier' ]
done

# The folder may be written in any way, and the rest of the name needn't be UTF-8.
echo today > upload
ln -s show/news link
odd=$(printf '\377')
for start in '' ./ "$PWD/show/" show//news/ show/news/../ link/ show/./../link/ "show/$odd"; do
  deliver_as 0 "$start{title}"
  cmp upload "${start}today"
  rm "${start}today"
done

# A private file stays private, and a link is replaced even if it leads out of the folder.
echo earlier > private
chmod 600 private
cp -p private show/today.txt
ln -s ../private show/today.mp3
for ending in txt mp3; do
  deliver_as 0 "show/{title}.$ending"
  cmp upload show/today.$ending
  [ "$(stat -c %A show/today.$ending) $(cat private)" = '-rw------- earlier' ]
done

# A name may be as long as the disk allows.
printf '%0255d' 0 > upload
deliver_as 0 'show/{title}'
cmp upload "show/$(cat upload)"
expect_tidy

# The longest value, as often as a name can hold it, is a failed rename.
head -c 131065 /dev/zero | tr '\0' x > upload
deliver_as 1 "show/$(printf '{title}%.0s' $(seq 33))"
expect_text err "can't deliver show/xxx"
expect_text err "but show/notes.txt was delivered; $(echo show/*.part) is kept for show/xxx"
cmp upload show/*.part
rm show/*.part

# Two files come to one name, and neither is lost.
echo notes > upload
deliver_as 1 'show/{title}.txt'
expect_text err "can't deliver show/notes.txt: another step's file is there"
cmp upload show/notes.txt
cmp upload show/*.part

# Of the two, the first is delivered, and the second stays as a draft.
expect_exit 1 --step notes --reads upload --run cat --deliver notes.txt \
  --measure title --reads upload --run 'sed -n 1p' \
  --step episode --reads upload --run 'tr a-z A-Z' --deliver '{title}.txt'
expect_text err .part
[ ! -s out ]
expect_exit 0 --measure found --reads upload --run 'cat notes.txt *.part'
expect_text out 'measured found: notes NOTES'
