#!/usr/bin/env python3
# `pack --reads` finishes by itself, though a real pipe stays open or never runs dry.
import os, signal, subprocess
from common import exit_code_of, output, shape, simulate, start_packer


def take(path):
    with open(path, "rb") as file:
        os.remove(path)
        return file.read()


# The camera goes quiet, and never closes its pipe.
os.mkfifo("camera")
for source in ["-", "camera"]:
    for side, reads in [(1, 1), (16, 100), (128, 60), (2048, 2)]:
        raw = simulate(shape(side), reads)
        options = [*shape(side), "--reads", str(reads)]
        packer = start_packer(source, "live", *options, stdin=subprocess.PIPE, bufsize=0)
        with packer.stdin if source == "-" else open(source, "wb", buffering=0) as camera:
            camera.write(raw)
            assert exit_code_of(packer) == 0, (source, side)
        assert take("live") == output("pack", "-", "-", *shape(side), input=raw), (source, side)

# The camera sends idle reads for ever. A device isn't a regular file, so there's no warning.
with open("/dev/zero", "rb") as endless:
    for source in ["-", "/dev/zero"]:
        packed = output("pack", source, "-", *shape(3), "--reads", "7", stdin=endless)
        assert packed == output("pack", "-", "-", *shape(3), input=bytes(7 * 18)), source

# The packer is held until the signal has come, so all of the reads are still in the pipe. If its
# output has gone too, as after Ctrl-C in a pipeline, it mustn't succeed.
raw = simulate(shape(16), 6)
for is_output_closed in [False, True]:
    packer = start_packer("camera", "-", *shape(16), "--reads", "4", stdout=subprocess.PIPE)
    with open("camera", "wb", buffering=0) as camera:
        header = packer.stdout.read(16)
        packer.send_signal(signal.SIGSTOP)
        os.waitpid(packer.pid, os.WUNTRACED)
        camera.write(raw)
        if is_output_closed:
            packer.stdout.close()
        packer.terminate()
        packer.send_signal(signal.SIGCONT)
        assert exit_code_of(packer) == (-signal.SIGTERM if is_output_closed else 0)
    if not is_output_closed:
        packed = header + packer.stdout.read()
        assert packed == output("pack", "-", "-", *shape(16), input=raw[:2048])
