#!/bin/sh
# Tests the files and exit codes of the built program, $PROGRAM. It runs in an empty folder.
set -eu

# Runs a command, saves what it prints in the files printed and err, and checks its exit code.
expect_exit() {
  expected_code=$1
  shift
  code=0
  "$@" > printed 2> err || code=$?
  if [ "$code" != "$expected_code" ]; then
    echo "$*: expected exit code $expected_code, but got $code: $(cat err)"
    exit 1
  fi
}

expect_text() {
  grep -qF -- "$2" "$1" || { echo "expected '$2' in $1, but got: $(cat "$1")"; exit 1; }
}

printf 'person ann\nperson bob\nann sends "Lunch" to bob\n' > script
expect_exit 0 "$PROGRAM" script first
expect_text first/mailboxes/bob/Inbox.mbox 'Subject: Lunch'

# The same script always gives the same bytes.
mkdir second
expect_exit 0 "$PROGRAM" - second/ < script
diff -r first second

expect_exit 2 "$PROGRAM" missing third
expect_text err 'no such file or folder'

expect_exit 0 "$PROGRAM" --help
expect_text printed usage
