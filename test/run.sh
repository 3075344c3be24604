#!/bin/sh
# Tests the output and exit codes of the built program, $PROGRAM. It runs in an empty folder.
set -eu

# Runs a command, saves what it prints in the files out and err, and checks its exit code.
expect_exit() {
  expected_code=$1
  shift
  code=0
  "$@" > out 2> err || code=$?
  if [ "$code" != "$expected_code" ]; then
    echo "$*: expected exit code $expected_code, but got $code: $(cat err)"
    exit 1
  fi
}

expect_text() {
  grep -qF -- "$2" "$1" || { echo "expected '$2' in $1, but got: $(cat "$1")"; exit 1; }
}

echo 'Nothing to see here.' > mail
expect_exit 1 "$PROGRAM" verify --first mail
expect_text err 'no complete ROOT block'

expect_exit 0 "$PROGRAM" --help
expect_text out usage

# Each command that prints says so with exit code 2 if its output can't be written.
expect_exit 0 "$PROGRAM" init -d log --from log@example.com --witness ann@example.com
echo 'an entry' > entry
expect_exit 3 env -u SMTP SMTP_PLAIN=127.0.0.1:1 "$PROGRAM" append -d log entry
root=$(cat out)
"$PROGRAM" prove-since -d log 0 > mail
"$PROGRAM" prove-entry -d log 1 > proof
for command in 'prove-entry -d log 1' 'prove-since -d log 0' 'root -d log' 'verify --first mail' \
    "verify-entry proof entry --root $root" 'check -d log entry' 'repair -d log entry' \
    "verify-log --root $root entry" 'add-witness -d log bob@example.com' \
    'remove-witness -d log bob@example.com'; do
  expect_exit 2 sh -c "\"\$PROGRAM\" $command > /dev/full"
  expect_text err 'root-witness: "standard output": the disk is full'
done
