#!/usr/bin/env python3
# Changes a real raw file while it's being packed, for each way that the file can be given.
import itertools, os, random, subprocess

program = os.environ["PROGRAM"]
shape = ["--width", "128", "--height", "128"]
read_bytes, reads = 128 * 128 * 2, 40

# Noise doesn't shrink, so this is far more than a pipe holds.
exposure = random.Random(1).randbytes(reads * read_bytes)


def write_at(offset, data):
    with open("raw", "r+b") as file:
        file.seek(offset)
        file.write(data)


def take_its_name():
    os.rename("raw", "renamed")
    with open("raw", "wb") as file:
        file.write(b"another exposure")


def grow_with_time_put_back(end):
    write_at(end, b"x")
    os.utime("raw", (0, 0))


# Each is given the file's size. The packer has passed its first read by then.
changes = {
    "grow": lambda end: write_at(end, exposure),
    "grow, with the time put back": grow_with_time_put_back,
    "shrink": lambda end: os.truncate("raw", end - 5 * read_bytes - 7),
    "empty": lambda end: os.truncate("raw", 0),
    "write over": lambda end: write_at(end - len(exposure), b"other counts"),
    "touch": lambda end: os.utime("raw", ns=(0, 1000)),
}

harmless = {
    "nothing": lambda end: None,
    "rename": lambda end: os.rename("raw", "renamed"),
    "delete": lambda end: os.remove("raw"),
    "replace": lambda end: take_its_name(),
}

# The operand, how standard input is opened, and what a script has already read of it.
sources = [("raw", "rb", b""), ("-", "rb", b""), ("-", "r+b", b""), ("-", "rb", b"a header")]


def unpack(packed):
    return subprocess.run([program, "unpack", "-", "-"], input=packed, capture_output=True)


# The packer is held up by its output, which isn't read any further until the action is done.
def pack_during(action, source, unfinished, options=shape):
    operand, mode, header = source
    contents = header + exposure + unfinished
    with open("raw", "wb") as file:
        file.write(contents)
    os.utime("raw", (0, 0))
    with open("raw", mode, buffering=0) as stdin:
        stdin.read(len(header))
        packer = subprocess.Popen(
            [program, "pack", operand, "-", *options],
            stdin=stdin if operand == "-" else subprocess.DEVNULL,
            stdout=subprocess.PIPE,
            stderr=subprocess.PIPE,
        )
    with packer:
        packed = packer.stdout.read(2 * read_bytes)
        action(len(contents))
        packed += packer.stdout.read()
        return packer.wait(), packer.stderr.read().decode(), unpack(packed)


for source, unfinished in itertools.product(sources, [b"", b"half a read"]):
    for name, action in changes.items():
        exit_code, message, restored = pack_during(action, source, unfinished)
        saved = len(restored.stdout) // read_bytes
        case = (name, source, unfinished, exit_code, message, restored.returncode, saved)
        assert (exit_code, restored.returncode) == (1, 3), case
        expected = f"the raw file changed while it was being packed, and {saved} reads were saved"
        assert message == f"rampack: {expected}\n", case
        assert restored.stdout == exposure[: saved * read_bytes], case

    for name, action in harmless.items():
        exit_code, message, restored = pack_during(action, source, unfinished)
        case = (name, source, unfinished, exit_code, message, restored.returncode)
        assert (exit_code, restored.returncode) == (0, 0), case
        assert restored.stdout == exposure + unfinished, case

# With --reads, the packer doesn't reach the file's end, and still has to see a change.
wanted = 30
for source in sources:
    options = [*shape, "--reads", str(wanted)]
    for name, action in changes.items():
        exit_code, message, restored = pack_during(action, source, b"", options)
        saved = len(restored.stdout) // read_bytes
        case = (name, source, exit_code, message, restored.returncode, saved)
        assert (exit_code, restored.returncode) == (1, 3) and saved <= wanted, case
        assert message.endswith(f"being packed, and {saved} reads were saved\n"), case
        assert restored.stdout == exposure[: saved * read_bytes], case

    for name, action in harmless.items():
        exit_code, message, restored = pack_during(action, source, b"", options)
        case = (name, source, exit_code, message, restored.returncode)
        assert (exit_code, restored.returncode) == (0, 0), case
        assert ("left out" in message) == (source[0] == "raw"), case
        assert restored.stdout == exposure[: wanted * read_bytes], case

# As a FITS file, the exposure has just one small read, so the packer is past its cube.
cards = ["SIMPLE  = T", "BITPIX  = 16", "NAXIS   = 3", "NAXIS1  = 8", "NAXIS2  = 8", "NAXIS3  = 1", "END"]
exposure = "".join(card.ljust(80) for card in cards).ljust(2880).encode() + exposure * 3
for source in sources:
    for name, action in changes.items():
        exit_code, message, restored = pack_during(action, source, b"", ["--fits"])
        case = (name, source, exit_code, message, restored.returncode)
        assert (exit_code, restored.returncode) == (1, 3), case
        assert message.endswith("changed while it was being packed, and 1 read was saved\n"), case
        assert len(restored.stdout) > 2880 + 128 and exposure.startswith(restored.stdout), case

    for name, action in harmless.items():
        exit_code, message, restored = pack_during(action, source, b"", ["--fits"])
        assert (exit_code, restored.returncode, restored.stdout) == (0, 0, exposure), (name, source)

# A packer that's refused leaves standard input for the next try.
with open("raw", "w+b") as file:
    file.write(exposure)
with open("raw", "rb") as stdin:
    refused = subprocess.run([program, "pack", "-", "raw", *shape], stdin=stdin, capture_output=True)
    assert refused.returncode == 1 and stdin.read() == exposure
