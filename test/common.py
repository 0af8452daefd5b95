# What the scripts share: ways to run the built program, and to measure it.
import os, subprocess, sys

program = os.environ["PROGRAM"]


def shape(width, height=None, channels=1):
    return ["--width", str(width), "--height", str(height or width), "--channels", str(channels)]


# Runs a command to its end, and checks its exit code.
def run(*args, exit_code=0, through=(), **options):
    done = subprocess.run([*through, program, *args], capture_output=True, **options)
    assert done.returncode == exit_code, (args, done.returncode, done.stderr)
    return done


# What a command prints. It has to succeed within a minute, with no warning.
def output(*args, **options):
    done = run(*args, timeout=60, **options)
    assert done.stderr == b"", (args, done.stderr)
    return done.stdout


def simulate(shape, reads, *options):
    return output("simulate", "-", *shape, "--reads", str(reads), *options)


# A child's count of its memory starts at its parent's, so a command is measured from a small one.
meter = """
import resource, subprocess, sys
exit_code = subprocess.run(sys.argv[1:], stdout=subprocess.DEVNULL).returncode
print(resource.getrusage(resource.RUSAGE_CHILDREN).ru_maxrss)
sys.exit(exit_code)"""


# Like `run`, but it also checks the most memory that was used, and returns just the messages.
def run_within(max_mib, *args, **options):
    done = run(*args, through=[sys.executable, "-c", meter], **options)
    mib = int(done.stdout) >> (20 if sys.platform == "darwin" else 10)
    assert mib < max_mib, f"{args} used {mib} MiB"
    return done.stderr


def start_packer(*args, **options):
    return subprocess.Popen([program, "pack", *args], **options)


# Waits for a packer to exit, and kills it if it doesn't.
def exit_code_of(packer, seconds=30):
    try:
        return packer.wait(timeout=seconds)
    finally:
        packer.kill()
