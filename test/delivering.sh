#!/bin/sh
# What a delivery replaces, and where the files are after a failed rename. naming.sh has the cases
# of filled-in names.
set -eu
. "$(dirname "$0")/helpers.sh"
head -c 1000000 /dev/urandom > upload

# If a destination is spoiled during the run, the message says what was delivered before it.
expect_exit 1 --step good --reads upload --run cat --deliver good \
  --step spoiled --reads upload --run 'mkdir spoiled; cat' --deliver spoiled
expect_text err "can't deliver spoiled: it's a folder, but good was delivered"
cmp upload good
cmp upload spoiled.*.part
rm spoiled.*.part
expect_tidy

# The files that weren't delivered stay, and the message says where they are and where they belong.
echo earlier > c.txt
echo abc > upload
expect_exit 1 --step a --reads upload --deliver a.txt --run cat \
  --step b --reads upload --deliver b.txt --run 'mkdir b.txt; tr a-z A-Z' \
  --step c --reads upload --deliver c.txt --run 'tr abc xyz'
[ "$(cat a.txt* b.txt.*.part c.txt c.txt.*.part | xargs)" = 'abc ABC earlier xyz' ]
expect_text err "can't deliver b.txt: it's a folder, but a.txt was delivered"
expect_text err "$(echo b.txt.*.part) is kept for b.txt"
expect_text err "$(echo c.txt.*.part) is kept for c.txt"
[ ! -s out ]
rm ./*.part

# However many drafts stay after a failed rename, the message has a path that each can be moved from.
mkdir 'the show'
echo hello > upload
set -- --step blocked --reads upload --run 'mkdir blocked; cat' --deliver blocked
for i in $(seq 100); do
  set -- "$@" --step "s$i" --reads upload --run cat --deliver "$PWD/the show/$(printf %0200d "$i")"
done
expect_exit 1 "$@"
rmdir blocked
tr ';' '\n' < err | sed -n 's/^ \(.*\) is kept for /\1|/p' | while IFS='|' read -r draft destination; do
  mv "$draft" "$destination"
done
[ "$(cat blocked 'the show'/* | grep -c hello)" = 101 ]
expect_tidy

# A link into a folder that's gone is replaced under a plain name too.
ln -s 2026/episode.mp3 latest.mp3
echo abc > upload
expect_exit 0 --step episode --reads upload --run cat --deliver latest.mp3
cmp - out <<'END'
round 1: upload episode
estimated peak parked: 0 B
delivered latest.mp3: 4 bytes
peak parked: 0 bytes
peak disk use: 4 bytes
END
[ ! -L latest.mp3 ]
[ ! -e 2026 ]
[ "$(cat latest.mp3*)" = abc ]
