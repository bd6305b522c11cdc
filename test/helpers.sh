# What the scripts here share. This has no #! line, so it isn't run as a test.

# Runs the built program, $PROGRAM, on a list that has findings, leaving the report in the file out.
check() {
  code=0
  "$PROGRAM" "$@" > out || code=$?
  [ "$code" = 1 ] || { echo "expected exit code 1, but got $code"; exit 1; }
}

expect_line() {
  if grep -qE -- "$1" out; then return; fi
  echo "expected '$1', but the report's first lines and any moves are:"
  head out
  grep 'Move' out || true
  exit 1
}
