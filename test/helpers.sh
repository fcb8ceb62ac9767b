# Shared by the shell scripts here, which run the built program, $PROGRAM, in an empty folder.
mkdir scratch
export TMPDIR="$PWD/scratch"

die() {
  echo "$*"
  exit 1
}

# Runs the program with the file `upload` piped in, and checks its exit code. What it prints goes
# to the files `out` and `err`.
expect_exit() {
  expected=$1
  shift
  code=0
  cat upload | timeout 60 "$PROGRAM" "$@" > out 2> err || code=$?
  [ "$code" = "$expected" ] || die "$*: expected exit code $expected, but got $code: $(cat err)"
}

# Starts the program in the background on so many zeros, with its process ID in the file `pid`.
start_on_zeros() {
  size=$1
  shift
  head -c "$size" /dev/zero | sh "$(dirname "$0")/record_pid.sh" "$@" > out &
}

# A last step measures `memory` with this command, and the function waits for the run and checks it.
memory='awk "/VmHWM/ { print \$2 }" /proc/$(cat pid)/status'
expect_little_memory() {
  wait $!
  kilobytes=$(sed -n 's/measured memory: //p' out)
  [ "$kilobytes" -lt 100000 ] || die "it took $kilobytes kB of memory"
}

expect_text() {
  grep -qF -- "$2" "$1" || die "expected '$2' in $1, but got: $(cat "$1")"
}

expect_tidy() {
  left=$(find . -name '*.part' -o -path './scratch/*')
  [ -z "$left" ] || die "left behind: $left"
}
