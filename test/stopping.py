#!/usr/bin/env python3
# A packer that's asked to stop keeps every read that's in a real pipe, and then does stop.
import fcntl, os, signal, subprocess, threading, time
from common import exit_code_of, run, shape, simulate, start_packer


# Returns once the packer has created its output, by when it's catching signals.
def ready_packer(source, packed, side, stdin):
    packer = start_packer(source, packed, *shape(side), stdin=stdin)
    while not os.path.exists(packed):
        assert packer.poll() is None
        time.sleep(0.01)
    return packer


def rescued(packed):
    return run("unpack", packed, "-", exit_code=3).stdout


os.mkfifo("camera")
for source in ["-", "camera"]:
    for side, reads in [(16, 100), (128, 60), (2048, 2)]:
        raw = simulate(shape(side), reads)
        packed = f"{side}{source}"
        packer = ready_packer(source, packed, side, subprocess.PIPE)
        with packer.stdin if source == "-" else open(source, "wb") as camera:
            camera.write(raw + b"half a read")
            camera.flush()
            packer.terminate()
            assert exit_code_of(packer) == -signal.SIGTERM
        restored = rescued(packed)
        assert restored == raw, f"{packed} has {len(restored) // (2 * side * side)} of {reads} reads"

# A backlog of millions of tiny reads would take minutes if each were synced.
raw = os.urandom(1_500_032 * 8)
packer = ready_packer("-", "tiny", 2, subprocess.PIPE)
if hasattr(fcntl, "F_SETPIPE_SZ"):  # So that even a busy machine sends it all in half a second.
    fcntl.fcntl(packer.stdin, fcntl.F_SETPIPE_SZ, 1 << 20)
threading.Timer(1, packer.terminate).start()
packer.stdin.write(raw)
packer.stdin.flush()
assert exit_code_of(packer, 50) == -signal.SIGTERM
assert rescued("tiny") == raw

# A camera that never stops can't keep the packer going.
with open("/dev/zero", "rb") as endless:
    packer = ready_packer("-", "endless", 1024, endless)
    packer.terminate()
    assert exit_code_of(packer) == -signal.SIGTERM
assert not any(rescued("endless"))
