#!/bin/sh
# Tests the output and exit codes of the built program, $PROGRAM. It runs in an empty folder.
set -eu

# Runs a command, saves what it prints in the files out and err, and checks its exit code.
expect_exit() {
  expected_code=$1
  shift
  code=0
  "$@" > out 2> err || code=$?
  if [ "$code" != "$expected_code" ]; then
    echo "$*: expected exit code $expected_code, but got $code: $(cat err)"
    exit 1
  fi
}

expect_text() {
  grep -qF -- "$2" "$1" || { echo "expected '$2' in $1, but got: $(cat "$1")"; exit 1; }
}

shape='--width 512 --height 300 --channels 4'
read_bytes=307200
expect_exit 0 "$PROGRAM" simulate raw $shape --reads 10
expect_exit 0 "$PROGRAM" pack raw packed $shape
expect_exit 0 "$PROGRAM" unpack packed restored
cmp raw restored

cat raw | "$PROGRAM" pack - - $shape | "$PROGRAM" unpack - - | cmp - raw

# The camera sends four and a half reads, and the packer is killed while it waits for the rest. Half a
# read is more than a pipe and a buffer hold, so by then the packer has finished the fourth.
mkfifo camera
"$PROGRAM" pack camera live $shape &
packer=$!
exec 3> camera
head -c $((read_bytes * 9 / 2)) raw >&3
kill -KILL $packer
wait $packer || true
exec 3>&-
expect_exit 3 "$PROGRAM" unpack live rescued
expect_text err 'after 4 complete reads'
head -c $((read_bytes * 4)) raw | cmp - rescued

expect_exit 0 "$PROGRAM" --help
expect_text out usage
