#!/bin/sh
# What the program holds on disk as the system sees it, and the disk limit.
set -eu
. "$(dirname "$0")/helpers.sh"
printf '10\n-25\n5\n' > upload

# Each step lists the sizes of the parked files once it has read its input. The upload has to last
# through round 3, and be gone in round 4.
parked='cat > /dev/null; echo sizes $(find /proc/$(cat pid)/fd -lname "$TMPDIR/*" -exec stat -Lc %s {} +)'
start_on_zeros 1000 --measure a --reads upload --run "$parked" \
  --measure b --needs a --run "$parked" \
  --measure c --needs b --reads upload --run "$parked" \
  --measure d --needs c --run "$parked"
wait $!
expect_text out 'measured b: sizes 1000'
expect_text out 'measured c: sizes 1000'
grep -qx 'measured d: sizes' out || die "the upload outlived its readers: $(cat out)"

# Twenty endless streams race for the room. Each links to its draft, whose length outlives the run.
set -- --disk-limit 10000000 --measure bytes --reads upload --run 'wc -c'
for i in $(seq 20); do
  set -- "$@" --step "s$i" --size 0 --deliver "s$i" --run "ln s$i.*.part seen$i && sleep 0.3 && yes"
done
expect_exit 1 "$@"
expect_text err 'that would pass --disk-limit'
written=$(cat seen* | wc -c)
[ "$written" -le 10000000 ] || die "the drafts held $written bytes"
[ "$written" -gt $((10000000 - 20 * 65536)) ] || die "it gave up after $written bytes"
expect_tidy

# A deleted stream's space is free before the next round starts, however late its file is closed.
# Here that's very late, since this script keeps it open. The disk's own figures wouldn't do, as
# other programs share it.
mkfifo feed
"$PROGRAM" --measure first --reads upload --run 'wc -c' \
  --measure second --reads upload --needs first --run 'wc -c' \
  --measure left --needs second --run "stat -Lc %s /proc/$$/fd/4" < feed > out &
exec 3> feed
head -c 10000000 /dev/zero >&3
exec 4< "$(find /proc/$!/fd -lname "$TMPDIR/*")" 3>&-
wait $!
expect_text out 'measured second: 10000000'
expect_text out 'measured left: 0'
