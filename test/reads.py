#!/usr/bin/env python3
# `pack --reads` finishes by itself, though a real pipe stays open or never runs dry.
import os, signal, subprocess

program = os.environ["PROGRAM"]


def shape(side):
    return ["--width", str(side), "--height", str(side)]


def run(*args, **options):
    done = subprocess.run([program, *args], capture_output=True, check=True, timeout=60, **options)
    assert done.stderr == b"", (args, done.stderr)
    return done.stdout


def simulate(side, reads):
    return run("simulate", "-", *shape(side), "--reads", str(reads))


def start_packer(source, packed, side, reads, **options):
    args = [program, "pack", source, packed, *shape(side), "--reads", str(reads)]
    return subprocess.Popen(args, bufsize=0, **options)


def exit_code(packer):
    try:
        return packer.wait(timeout=30)
    finally:
        packer.kill()


def take(path):
    with open(path, "rb") as file:
        os.remove(path)
        return file.read()


# The camera goes quiet, and never closes its pipe.
os.mkfifo("camera")
for source in ["-", "camera"]:
    for side, reads in [(1, 1), (16, 100), (128, 60), (2048, 2)]:
        raw = simulate(side, reads)
        packer = start_packer(source, "live", side, reads, stdin=subprocess.PIPE)
        with packer.stdin if source == "-" else open(source, "wb", buffering=0) as camera:
            camera.write(raw)
            assert exit_code(packer) == 0, (source, side)
        assert take("live") == run("pack", "-", "-", *shape(side), input=raw), (source, side)

# The camera sends idle reads for ever. A device isn't a regular file, so there's no warning.
with open("/dev/zero", "rb") as endless:
    for source in ["-", "/dev/zero"]:
        packed = run("pack", source, "-", *shape(3), "--reads", "7", stdin=endless)
        assert packed == run("pack", "-", "-", *shape(3), input=bytes(7 * 18)), source

# The packer is held until the signal has come, so all of the reads are still in the pipe. If its
# output has gone too, as after Ctrl-C in a pipeline, it mustn't succeed.
raw = simulate(16, 6)
for is_output_closed in [False, True]:
    packer = start_packer("camera", "-", 16, 4, stdout=subprocess.PIPE)
    with open("camera", "wb", buffering=0) as camera:
        header = packer.stdout.read(16)
        packer.send_signal(signal.SIGSTOP)
        os.waitpid(packer.pid, os.WUNTRACED)
        camera.write(raw)
        if is_output_closed:
            packer.stdout.close()
        packer.terminate()
        packer.send_signal(signal.SIGCONT)
        assert exit_code(packer) == (-signal.SIGTERM if is_output_closed else 0)
    if not is_output_closed:
        assert header + packer.stdout.read() == run("pack", "-", "-", *shape(16), input=raw[:2048])
