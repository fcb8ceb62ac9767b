#!/bin/sh
# Runs that are refused, fail or get a signal.
set -eu
. "$(dirname "$0")/helpers.sh"
head -c 1000000 /dev/urandom > upload

wait_until() {
  for _ in $(seq 300); do
    if "$@"; then return; fi
    sleep 0.1
  done
  die "timed out: $*"
}

is_gone() { ! grep -qs '^State:.[RSD]' "/proc/$1/status"; }

# After a refusal or a dry run, the whole upload is still in the pipe, and nothing has run.
expect_unread() {
  expected=$1
  shift
  cat upload | {
    code=0
    "$PROGRAM" "$@" > out 2> err || code=$?
    [ "$code" = "$expected" ] || die "$*: exit code $code: $(cat err)"
    cmp - upload
  }
  [ ! -e ran ]
  expect_tidy
}

expect_unread 2 --measure fine --reads upload --run 'touch ran' \
  --measure a --needs b --run true --measure b --needs a --run true
expect_text err 'circle: a -> b -> a'
expect_unread 2 --step a --reads upload --run 'touch ran' --deliver a \
  --step b --reads upload --run cat --deliver missing/b
expect_unread 2 --scratch missing --measure a --reads upload --run 'touch ran' \
  --measure b --reads upload --needs a --run true
expect_unread 2 --step a --reads upload --deliver a.txt --run '' --run cat
expect_text err 'a has more than one --run'
expect_unread 0 --dry-run --step a --reads upload --run 'touch ran' --deliver a

# A failure in the last round delivers nothing, not even what the first round finished.
echo earlier > first
expect_exit 1 --step first --reads upload --run cat --deliver first \
  --measure bytes --reads upload --run 'wc -c' \
  --step second --reads upload --needs bytes --run 'cat; kill -9 $$' --deliver second
expect_text err 'second was killed by signal 9'
expect_text first earlier
[ ! -e second ]

# A measurement that's printed by a command that then fails starts nothing.
expect_exit 1 --measure bytes --reads upload --run 'wc -c; sleep 0.3; exit 7' \
  --measure late --needs bytes --run 'touch ran; echo yes'
expect_text err 'bytes exited with 7'
[ ! -e ran ]

# README.md's check of the upload's length keeps a short one from being delivered.
checking_length() {
  expect_exit "$1" --step checked --reads upload --run cat --deliver checked \
    --measure length --reads upload --run 'n=$(wc -c) && [ "$n" -eq '"$2"' ] && echo "$n"'
}
checking_length 1 1000001
[ ! -e checked ]
checking_length 0 1000000

# The reader of a failed command never sees its input end, even if it ignores SIGTERM.
expect_exit 1 --step broken --reads upload --run 'head -c 1000; exec >&-; sleep 1; exit 1' \
  --measure publish --reads broken --run 'trap "" TERM; cat > /dev/null; touch ran'
[ ! -e ran ]

# A command that leaves a process running may have had more to write.
expect_exit 1 --step a --reads upload --run 'sleep 100 & cat' --deliver a
expect_text err 'a left processes running'
expect_tidy

# If a destination is spoiled during the run, the message says what was delivered before it.
expect_exit 1 --step good --reads upload --run cat --deliver good \
  --step spoiled --reads upload --run 'mkdir spoiled; cat' --deliver spoiled
expect_text err "can't deliver spoiled: it's a folder, but good was delivered"
cmp upload good
cmp upload spoiled.*.part
rm spoiled.*.part
expect_tidy

# The files that weren't delivered stay, and the message says where they are and where they belong.
echo earlier > c.txt
echo abc > upload
expect_exit 1 --step a --reads upload --deliver a.txt --run cat \
  --step b --reads upload --deliver b.txt --run 'mkdir b.txt; tr a-z A-Z' \
  --step c --reads upload --deliver c.txt --run 'tr abc xyz'
[ "$(cat a.txt* b.txt.*.part c.txt c.txt.*.part | xargs)" = 'abc ABC earlier xyz' ]
expect_text err "can't deliver b.txt: it's a folder, but a.txt was delivered"
expect_text err "$(echo b.txt.*.part) is kept for b.txt"
expect_text err "$(echo c.txt.*.part) is kept for c.txt"
[ ! -s out ]
rm ./*.part

# A signal, while the upload is stalled, ends the commands and all that they started.
mkfifo stalled
for signal in 15 9; do
  rm -f pid
  "$PROGRAM" --measure slow --reads upload --run 'sleep 100 & echo $! > pid; wait' \
    --step a --reads upload --needs slow --run cat --deliver a < stalled &
  tool=$!
  exec 3> stalled
  echo some >&3
  wait_until test -s pid
  kill -$signal $tool
  code=0
  wait $tool || code=$?
  exec 3>&-
  [ $code = $((128 + signal)) ] || die "exit code $code after signal $signal"
  wait_until is_gone "$(cat pid)"
  [ ! -e a ]

  # Only SIGKILL leaves a draft, and nothing leaves a parked stream.
  if [ $signal = 9 ]; then rm a.*.part; fi
  expect_tidy
done

# A step that fails is noticed while its reader is busy, though some of its output is still unread.
echo talk > upload
for outro in 'head -c 100K /dev/zero; exit 1' 'timeout --foreground 1 head -c 10M /dev/zero'; do
  expect_exit 1 --step outro --run "$outro" \
    --step joined --reads upload --reads outro --deliver episode.txt \
    --run 'sleep 30; touch ran; cat - /dev/fd/3'
  expect_text err 'outro exited with 1'
  [ ! -e ran ] || die "'$outro' failed unnoticed"
  [ ! -s out ]
  expect_tidy
done
