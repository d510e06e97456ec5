# How every script here runs the built program, $PROGRAM, and checks what it printed. A script starts
# in an empty folder, and may set $about to say which of its cases it has reached.

fail() { echo "${about:+$about: }$1"; head -20 out; exit 1; }

# run SECONDS EXIT_CODE ARGUMENTS... keeps the output in the file `out`.
run() {
  seconds=$1 expected=$2 code=0
  shift 2
  timeout "$seconds" "$PROGRAM" "$@" > out || code=$?
  [ "$code" != 124 ] || fail "$1 took over $seconds s"
  [ "$code" = "$expected" ] || fail "$1 exited with $code, and not $expected"
}

# expect_lines COUNT PATTERN checks how many lines of that output match an extended regular expression.
expect_lines() {
  found=$(grep -cE -- "$2" out) || true
  [ "$found" = "$1" ] || fail "expected $1 lines like '$2', but found $found"
}
