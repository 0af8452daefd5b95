#!/usr/bin/env python3
# Runs FITS files through the built program, at full size and through real pipes.
import array, filecmp, os, signal
from common import exit_code_of, run, run_within, shape, simulate, start_packer

mib = 1 << 20


def header(bitpix, axes, first="SIMPLE  =                    T"):
    sizes = [("BITPIX", bitpix), ("NAXIS", len(axes))]
    sizes += [(f"NAXIS{i + 1}", length) for i, length in enumerate(axes)]
    if first.startswith("XTENSION"):
        sizes += [("PCOUNT", 0), ("GCOUNT", 1)]
    cards = [first, *(f"{key:8}= {value:20}" for key, value in sizes), "END"]
    return "".join(card.ljust(80) for card in cards).ljust(2880).encode()


def image(axes):
    return header(16, axes, "XTENSION= 'IMAGE   '")


def stored(raw):
    counts = array.array("H", raw)
    counts.byteswap()
    swapped = bytearray(counts)
    swapped[::2] = swapped[::2].translate(bytes(byte ^ 128 for byte in range(256)))
    return swapped


def round_trip(max_mib, *options):
    for args in [
        ["pack", "cube.fits", "cube.ramp", "--fits", *options],
        ["unpack", "cube.ramp", "restored"],
        ["rays", "cube.ramp"],
    ]:
        run_within(max_mib, *args)
    assert filecmp.cmp("cube.fits", "restored", shallow=False)
    result = os.path.getsize("cube.ramp"), run("rays", "cube.ramp").stdout.decode().splitlines()
    for name in ["cube.fits", "cube.ramp", "restored"]:
        os.remove(name)
    return result


# Three ramps of a whole array have the same limit on memory as a raw file in full_size.py.
whole_array, reads = shape(2048, channels=32), 8
raw_size, raw_rays = 0, ["read,x,y,step"]
with open("cube.fits", "wb") as file:
    file.write(header(16, [2048, 2048, reads, 3]))
    for ramp, sky in enumerate(["12", "5000", "300"]):
        raw = simulate(whole_array, reads, "--sky", sky, "--seed", sky)
        file.write(stored(raw))
        packed = run("pack", "-", "-", *whole_array, input=raw).stdout
        raw_size += len(packed)
        for ray in run("rays", "-", input=packed).stdout.decode().splitlines()[1:]:
            read, rest = ray.split(",", 1)
            raw_rays.append(f"{ramp * reads + int(read)},{rest}")
size, rays = round_trip(128, "--channels", "32")
assert size <= raw_size + 2880, (size, raw_size)
assert len(rays) > 1000 and rays == raw_rays

# Memory doesn't grow with what follows the cube.
with open("cube.fits", "wb") as file:
    file.write(header(16, [4, 4, 2]))
    file.truncate(200 * mib)
round_trip(32)

# The most that can come before the counts, and one block more.
room = 16 * mib // 2880 * 2880 - 2 * 2880
with open("cube.fits", "wb") as file:
    file.write(header(8, [room]) + bytes(room) + image([4, 4, 2]) + bytes(64))
round_trip(96)
too_late = header(8, [room + 1]) + bytes(room + 2880) + image([4, 4, 2]) + bytes(64)
assert b"cube" in run("pack", "-", "late", "--fits", input=too_late, exit_code=1).stderr
assert not os.path.exists("late")

# A header can claim more than any file holds.
boast = header(16, [65535, 65535, 1 << 62, 1 << 62]) + b"some counts"
with open("cube.fits", "wb") as file:
    file.write(boast)
assert f"0 of {1 << 124} reads".encode() in run("pack", "-", "-", "--fits", input=boast).stderr
round_trip(32)

# Nobody is writing to this pipe, and a name that's taken is still refused.
os.mkfifo("camera")
os.symlink("nowhere", "link")
for taken in ["camera", "link"]:
    assert b"already exists" in run("pack", "camera", taken, "--fits", exit_code=1).stderr

# The packer is held until the signal has come, so the header is still in the pipe.
counts = simulate(shape(16), 6)
whole = header(16, [16, 16, 3, 2]) + stored(counts) + b"a table"
for sent, kept in [(len(whole), len(whole)), (2880 + 4 * 512 + 7, 2880 + 4 * 512)]:
    packer = start_packer("camera", f"live{sent}", "--fits")

    # This waits for the packer to open the pipe, by when it's catching signals.
    with open("camera", "wb", buffering=0) as camera:
        packer.send_signal(signal.SIGSTOP)
        camera.write(whole[:sent])
        packer.terminate()
        packer.send_signal(signal.SIGCONT)
        assert exit_code_of(packer) == -signal.SIGTERM
    assert run("unpack", f"live{sent}", "-", exit_code=3).stdout == whole[:kept]
