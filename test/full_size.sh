#!/bin/sh
# Runs a whole exposure of a 2048 x 2048 array through the built program, and then the extreme shapes.
set -eu

shape='--width 2048 --height 2048 --channels 32'
"$PROGRAM" simulate raw $shape --reads 60

# Prints the most memory that a command used, in MiB. It fails if the command does.
peak_memory() {
  python3 -c '
import resource, subprocess, sys
subprocess.run(sys.argv[1:], check=True, stdout=subprocess.DEVNULL)
peak = resource.getrusage(resource.RUSAGE_CHILDREN).ru_maxrss
print(peak >> (20 if sys.platform == "darwin" else 10))' "$@"
}

# The exposure is 480 MiB. Its pixels need 48 MiB, and the rest is for copies of one read.
memory=$(peak_memory "$PROGRAM" pack raw packed $shape)
[ "$memory" -lt 128 ] || { echo "pack used $memory MiB"; exit 1; }
memory=$(peak_memory "$PROGRAM" unpack packed restored)
[ "$memory" -lt 128 ] || { echo "unpack used $memory MiB"; exit 1; }
cmp raw restored
memory=$(peak_memory "$PROGRAM" rays packed)
[ "$memory" -lt 128 ] || { echo "rays used $memory MiB"; exit 1; }

hundredths=$(($(wc -c < packed) * 1600 / $(wc -c < raw)))
[ "$hundredths" -lt 545 ] || { echo "a count took $hundredths hundredths of a bit"; exit 1; }

# Another 4 GiB follows the exposure.
python3 -c 'import os; os.truncate("raw", os.path.getsize("raw") + (4 << 30))'
memory=$(peak_memory "$PROGRAM" pack raw first $shape --reads 60)
[ "$memory" -lt 128 ] || { echo "pack --reads used $memory MiB"; exit 1; }
cmp packed first
rm raw packed restored first

for shape in \
  '--width 1 --height 1' \
  '--width 1 --height 65535' \
  '--width 65535 --height 7 --channels 3' \
  '--width 65535 --height 2 --channels 65535'
do
  "$PROGRAM" simulate raw $shape --reads 20 --sky 4000
  "$PROGRAM" pack raw - $shape | "$PROGRAM" unpack - - | cmp - raw
  rm raw
done
