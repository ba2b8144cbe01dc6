"""What the scripts in this folder share. It has no #! line, so it isn't run as one of them."""
import os
import pathlib
import re
import resource
import subprocess
import sys


def recut(*arguments, timeout=30, **options):
    """Runs the built program. The options are those of subprocess.run."""
    command = [os.environ["PROGRAM"], *arguments]
    return subprocess.run(command, capture_output=True, encoding="utf-8", errors="replace", timeout=timeout, **options)


def expect_success(*arguments, **options):
    run = recut(*arguments, **options)
    assert run.returncode == 0, run


def write_text(path, text):
    pathlib.Path(os.fsdecode(path)).write_text(text, encoding="utf-8")


def write_sheet(path, *audio_names, ending=""):
    """Each recording is one whole song."""
    songs = (f'FILE "{name}" WAVE\nTRACK {n} AUDIO\nINDEX 01 00:00:00\n' for n, name in enumerate(audio_names, 1))
    write_text(path, "".join(songs) + ending)


def contents(folder):
    """Returns all that's below a folder: a link's target, a file's bytes, or None."""
    return {
        path.relative_to(folder): os.readlink(path) if path.is_symlink() else path.read_bytes() if path.is_file() else None
        for path in pathlib.Path(folder).rglob("*")
    }


def peak_memory():
    """Returns the most bytes that any run of the program has held so far."""
    return resource.getrusage(resource.RUSAGE_CHILDREN).ru_maxrss * (1 if sys.platform == "darwin" else 1024)


def run_tests(script):
    """Calls each test_ function of a script, given its globals().

    The names come from its text, so a test that's defined too late or twice is an error.
    """
    text = pathlib.Path(script["__file__"]).read_text(encoding="utf-8")
    names = re.findall(r"^def (test_\w+)", text, re.MULTILINE)
    assert len(set(names)) == len(names), names
    for name in names:
        script[name]()
