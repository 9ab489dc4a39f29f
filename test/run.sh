#!/bin/sh
# Tests the output and exit codes of the built program, $PROGRAM. It runs in an empty folder.
set -eu

# Runs a command, saves what it prints in the files out and err, and checks its exit code.
expect_exit() {
  expected_code=$1
  shift
  code=0
  "$@" > out 2> err || code=$?
  if [ "$code" != "$expected_code" ]; then
    echo "$*: expected exit code $expected_code, but got $code: $(cat err)"
    exit 1
  fi
}

expect_text() {
  grep -qF -- "$2" "$1" || { echo "expected '$2' in $1, but got: $(cat "$1")"; exit 1; }
}

cat > house <<'END'
article = {label}: {title}. {journal} {volume}, {pages}.
book = {label}: {title}. {publisher}.
END

echo 'Smith JA. Sleep in rats. Brain. 1998;12(3):451-9.' > list
echo 'Smith 1998: Sleep in rats. Brain 12, 451–459.' > expected
expect_exit 0 "$PROGRAM" --style house list
diff expected out

echo 'Lee BA. Sleep. Part II. Brain. 1998;12:1-9.' >> list
expect_exit 1 "$PROGRAM" --style house < list
diff expected out
expect_text err '>>Part II.<<'

expect_exit 2 "$PROGRAM" --style house missing
expect_text err 'no such file or folder'

expect_exit 0 "$PROGRAM" --help
expect_text out usage
