# What the test scripts share. It has no #! line, so that it isn't run as a test itself.
set -eu

failures=0

# Runs a function with its arguments, in a shell and an empty folder of its own, so that it can't
# rely on what another has left. A failure ends that check, and the script goes on to the next.
check() {
  # Putting the subshell in an `if`, or before `||`, would turn off `set -e` inside it.
  set +e
  (set -e; cd "$(mktemp -d ./check.XXXXXX)"; "$@")
  status=$?
  set -e
  if [ $status != 0 ]; then
    echo "failed: $*"
    failures=$((failures + 1))
  fi
}

# Every script ends with this, which fails if any of its checks did.
finish() { [ $failures = 0 ]; }

fail() {
  echo "$*"
  exit 1
}

# Runs a command, saves what it prints in the files out and err, and expects exit code $1.
expect_exit() {
  expected_code=$1
  shift
  code=0
  "$@" > out 2> err || code=$?
  [ $code = "$expected_code" ] \
    || fail "$*: expected exit code $expected_code, but got $code: $(cat err)"
}

# Expects file $1 to contain text $2.
expect_text() {
  grep -qF -- "$2" "$1" || fail "expected '$2' in $1, but got: $(cat "$1")"
}

# Runs awk program $1, with any other arguments as awk's options. The program can call
# span(start, minutes) to write hours such as 0600-0930. The start is in minutes after any midnight.
awk_with_span() {
  awk_program=$1
  shift
  awk "$@" '
    function clock(minute) { return sprintf("%02d%02d", minute % 1440 / 60, minute % 60) }
    function span(start, minutes) { return clock(start) "-" clock(start + minutes) }
  '"$awk_program"
}
