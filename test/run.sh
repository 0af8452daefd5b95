#!/bin/sh
# Tests the output and exit codes of the built program, $PROGRAM. It runs in an empty folder.
set -eu

# Runs a command, saves what it prints in the files out and err, and checks its exit code.
expect_exit() {
  expected_code=$1
  shift
  code=0
  "$@" > out 2> err || code=$?
  if [ "$code" != "$expected_code" ]; then
    echo "$*: expected exit code $expected_code, but got $code: $(cat err)"
    exit 1
  fi
}

expect_text() {
  grep -qF -- "$2" "$1" || { echo "expected '$2' in $1, but got: $(cat "$1")"; exit 1; }
}

shape='--width 512 --height 300 --channels 4'
read_bytes=307200
expect_exit 0 "$PROGRAM" simulate raw $shape --reads 10
expect_exit 0 "$PROGRAM" pack raw packed $shape
expect_exit 0 "$PROGRAM" unpack packed restored
cmp raw restored

cat raw | "$PROGRAM" pack - - $shape | "$PROGRAM" unpack - - | cmp - raw

# The camera sends four and a half reads, and the packer is killed while it waits for the rest. Half a
# read is more than a pipe and a buffer hold, so by then the packer has finished the fourth.
mkfifo camera
"$PROGRAM" pack camera live $shape &
packer=$!
exec 3> camera
head -c $((read_bytes * 9 / 2)) raw >&3
kill -KILL $packer
wait $packer || true
exec 3>&-
expect_exit 3 "$PROGRAM" unpack live rescued
expect_text err 'after 4 complete reads'
head -c $((read_bytes * 4)) raw | cmp - rescued

# However a folder is given, it's refused before there's any output.
mkdir night
ln -s night link
for input in - /dev/stdin night link; do
  for output in night.ramp -; do
    expect_exit 1 "$PROGRAM" pack $input $output $shape < night
    expect_text err "it's a folder"
    if [ -e night.ramp ] || [ -s out ]; then echo "pack $input $output left an output"; exit 1; fi
  done
done

# Nobody is writing to this pipe, and an output that exists is still refused.
expect_exit 1 "$PROGRAM" pack camera live $shape
expect_text err 'already exists'

expect_exit 0 "$PROGRAM" --help
expect_text out usage
