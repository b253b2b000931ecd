# The checks that the scripts share. Each says what went wrong, and ends the script.

fail() {
  echo "$*"
  exit 1
}

# Runs a command, saves what it prints in the files out and err, and checks its exit code.
expect_exit() {
  expected_code=$1
  shift
  code=0
  "$@" > out 2> err || code=$?
  [ "$code" = "$expected_code" ] \
    || fail "$*: expected exit code $expected_code, but got $code: $(head -n 5 err)"
}

# Does the same for a command that has to fail with nothing on standard output.
expect_failure() {
  expect_exit "$@"
  shift
  [ ! -s out ] || fail "$*: expected no output, but got: $(head -n 5 out)"
}

expect_text() {
  grep -qF -- "$2" "$1" || fail "expected '$2' in $1, but got: $(cat "$1")"
}
