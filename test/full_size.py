#!/usr/bin/env python3
# Runs a whole exposure of a 2048 x 2048 array through the built program, and then the extreme shapes.
import filecmp, os
from common import output, run, run_within, shape

# The exposure is 480 MiB. Its pixels need 48 MiB, and the rest is for copies of one read.
array, max_mib = shape(2048, channels=32), 128
run("simulate", "raw", *array, "--reads", "60")
run_within(max_mib, "pack", "raw", "packed", *array)
run_within(max_mib, "unpack", "packed", "restored")
assert filecmp.cmp("raw", "restored", shallow=False)
run_within(max_mib, "rays", "packed")

bits = 16 * os.path.getsize("packed") / os.path.getsize("raw")
assert bits < 5.45, f"a count took {bits} bits"

# Another 4 GiB follows the exposure.
os.truncate("raw", os.path.getsize("raw") + (4 << 30))
run_within(max_mib, "pack", "raw", "first", *array, "--reads", "60")
assert filecmp.cmp("packed", "first", shallow=False)
for name in ["raw", "packed", "restored", "first"]:
    os.remove(name)

for extreme in [shape(1, 1), shape(1, 65535), shape(65535, 7, 3), shape(65535, 2, 65535)]:
    run("simulate", "raw", *extreme, "--reads", "20", "--sky", "4000")
    packed = output("pack", "raw", "-", *extreme)
    with open("raw", "rb") as raw:
        assert output("unpack", "-", "-", input=packed) == raw.read(), extreme
    os.remove("raw")
