#!/bin/sh
# Tests the output and exit codes of the built program, $PROGRAM. It runs in an empty folder.
set -eu

# Runs a command, saves what it prints in the files out and err, and checks its exit code.
expect_exit() {
  expected_code=$1
  shift
  code=0
  "$@" > out 2> err || code=$?
  if [ "$code" != "$expected_code" ]; then
    echo "$*: expected exit code $expected_code, but got $code: $(cat err)"
    exit 1
  fi
}

expect_text() {
  grep -qF -- "$2" "$1" || { echo "expected '$2' in $1, but got: $(cat "$1")"; exit 1; }
}

echo 'a manual' > manual
echo manual > update
expect_exit 0 "$PROGRAM" update --pid $$
expect_text out 'ready    overwrite    manual'

exec 3>> manual
expect_exit 1 "$PROGRAM" update --pid $$
expect_text out "(pid $$) has it open for appending"
exec 3>&-

# A shell may run its last command in its own place, and then $$ is the tool itself.
expect_exit 2 sh -c 'exec "$PROGRAM" update --pid $$'

expect_exit 2 "$PROGRAM" missing
expect_text err 'no such file or folder'

expect_exit 0 "$PROGRAM" --help
expect_text out usage
