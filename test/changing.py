#!/usr/bin/env python3
# Changes a real raw file while it's being packed, for each way that the file can be given.
import itertools, os, random
from subprocess import DEVNULL, PIPE
from common import run, shape, start_packer

array, read_bytes = shape(128), 128 * 128 * 2

# Noise doesn't shrink, so this is far more than a pipe holds.
noise = random.Random(1).randbytes(40 * read_bytes)


def write_at(offset, data):
    with open("raw", "r+b") as file:
        file.seek(offset)
        file.write(data)


def take_its_name(start, end):
    os.rename("raw", "renamed")
    with open("raw", "wb") as file:
        file.write(b"another exposure")


def grow_with_time_put_back(start, end):
    write_at(end, b"x")
    os.utime("raw", (0, 0))


# Each is told where the exposure starts and ends in the file. The packer is past its first read.
changes = {
    "grow": lambda start, end: write_at(end, noise),
    "grow, with the time put back": grow_with_time_put_back,
    "shrink": lambda start, end: os.truncate("raw", end - 5 * read_bytes - 7),
    "empty": lambda start, end: os.truncate("raw", 0),
    "write over": lambda start, end: write_at(start, b"other counts"),
    "touch": lambda start, end: os.utime("raw", ns=(0, 1000)),
}

harmless = {
    "nothing": lambda start, end: None,
    "rename": lambda start, end: os.rename("raw", "renamed"),
    "delete": lambda start, end: os.remove("raw"),
    "replace": take_its_name,
}

# The operand, how standard input is opened, and what a script has already read of it.
sources = [("raw", "rb", b""), ("-", "rb", b""), ("-", "r+b", b""), ("-", "rb", b"a header")]


# The packer is held up by its output, which isn't read any further until the action is done.
def pack_during(action, source, exposure, options):
    operand, mode, header = source
    with open("raw", "wb") as file:
        file.write(header + exposure)
    os.utime("raw", (0, 0))
    with open("raw", mode, buffering=0) as file:
        file.read(len(header))
        stdin = file if operand == "-" else DEVNULL
        packer = start_packer(operand, "-", *options, stdin=stdin, stdout=PIPE, stderr=PIPE)
    with packer:
        packed = packer.stdout.read(2 * read_bytes)
        action(len(header), len(header) + len(exposure))
        packed += packer.stdout.read()
        return packer.wait(), packer.stderr.read().decode(), packed


# `kept` is what an unchanged file gives back. `saved_in` checks the size of what a changed one
# gives, and returns how the message should count its reads.
def try_every_action(exposure, options, kept, saved_in):
    for source, (name, action) in itertools.product(sources, changes.items()):
        exit_code, message, packed = pack_during(action, source, exposure, options)
        case = (name, source, options, len(exposure), exit_code, message)
        assert exit_code == 1, case
        restored = run("unpack", "-", "-", input=packed, exit_code=3).stdout
        assert kept.startswith(restored), case
        expected = f"the raw file changed while it was being packed, and {saved_in(restored)} saved"
        assert message == f"rampack: {expected}\n", case

    for source, (name, action) in itertools.product(sources, harmless.items()):
        exit_code, message, packed = pack_during(action, source, exposure, options)
        case = (name, source, options, len(exposure), exit_code, message)
        assert exit_code == 0, case
        assert ("left out" in message) == (source[0] == "raw" and kept != exposure), case
        assert run("unpack", "-", "-", input=packed).stdout == kept, case


def whole_reads(restored):
    assert len(restored) % read_bytes == 0
    return f"{len(restored) // read_bytes} reads were"


for raw in [noise, noise + b"half a read"]:
    try_every_action(raw, array, raw, whole_reads)

# With --reads, the packer doesn't reach the file's end, and still has to see a change.
try_every_action(noise, [*array, "--reads", "30"], noise[: 30 * read_bytes], whole_reads)


def past_the_cube(restored):
    assert len(restored) > 2880 + 128
    return "1 read was"


# This FITS file has just one small read, so the packer is past its cube.
cards = ["SIMPLE  = T", "BITPIX  = 16", "NAXIS   = 3", "NAXIS1  = 8", "NAXIS2  = 8", "NAXIS3  = 1", "END"]
fits = "".join(card.ljust(80) for card in cards).ljust(2880).encode() + noise * 3
try_every_action(fits, ["--fits"], fits, past_the_cube)

# A packer that's refused leaves standard input for the next try.
with open("raw", "wb") as file:
    file.write(fits)
with open("raw", "rb") as stdin:
    run("pack", "-", "raw", *array, stdin=stdin, exit_code=1)
    assert stdin.read() == fits
