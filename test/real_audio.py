#!/usr/bin/env python3
"""Runs the built program on real WAV files, and on a concert far larger than any real one."""
import csv
import itertools
import os
import random
import resource
import wave

from helpers import contents, expect_success, recut, run_tests, write_sheet, write_text

RATE = 48000
BYTES_PER_FRAME = RATE // 75 * 4


def cut(sheet, order, layout, out, *options):
    write_text("order.txt", order)
    expect_success("cut", sheet, "--order", "order.txt", "--layout", layout, "--out", out, *options)
    with open(f"{out}/ranges.csv", newline="", encoding="utf-8") as file:
        return list(csv.DictReader(file))


def write_wav(path, sound):
    with wave.open(path, "wb") as file:
        file.setparams((2, 2, RATE, 0, "NONE", ""))
        file.writeframes(sound)


def read_wav(path):
    with wave.open(path) as file:
        return file.readframes(file.getnframes())


def frames(sound, start, end):
    return sound[start * BYTES_PER_FRAME : end * BYTES_PER_FRAME]


def copy_ranges(rows, out):
    targets = {}
    for row in rows:
        target = targets.setdefault(row["target"], bytearray())
        assert len(target) == int(row["at"]) * BYTES_PER_FRAME
        target += frames(read_wav(row["source"]), int(row["start"]), int(row["end"]))
    for name, sound in targets.items():
        write_wav(f"{out}/{name}", sound)


def test_there_and_back():
    """A concert that's shuffled into a file for each track, and joined again, is the same sound."""
    sound = random.Random(1).randbytes(900 * BYTES_PER_FRAME)
    write_wav("live.wav", sound + bytes(40))  # It doesn't end on a whole frame.
    with open("live.cue", "w", encoding="cp1252", newline="\r\n") as file:
        file.write("""FILE "live.wav" WAVE
            TRACK 01 AUDIO
              TITLE "Hello, Zoë"
              INDEX 01 00:00:00
            TRACK 02 AUDIO
              INDEX 00 00:03:01
              INDEX 01 00:04:74
            TRACK 03 AUDIO
              INDEX 00 00:08:00
              INDEX 01 00:09:00
            """)

    order = "play 3\nplay 1\nplay 2\ngap 2 split 00:01:00\ngap 3 applause\n"
    copy_ranges(cut("live.cue", order, "file-per-track", "apart"), "apart")
    assert read_wav("apart/01.wav") == frames(sound, 675, 900)
    assert read_wav("apart/02 Hello, Zoë.wav") == frames(sound, 0, 301)
    assert read_wav("apart/03.wav") == frames(sound, 301, 675)

    order = "play 2\nplay 3\nplay 1\ngap 3 introduction\n"
    copy_ranges(cut("apart/recut.cue", order, "one-file", "joined"), "joined")
    assert read_wav("joined/recut.wav") == sound
    with open("joined/recut.cue", encoding="utf-8") as file:
        indexes = [line.split()[1:] for line in file if "INDEX" in line]
    assert indexes == [["01", "00:00:00"], ["00", "00:04:01"], ["01", "00:04:74"], ["01", "00:09:00"]]


def test_the_audio_is_what_the_ranges_name():
    write_wav("take.wav", random.Random(2).randbytes(2000 * BYTES_PER_FRAME))
    titles = ["../Why? \\ Zoë\t", "é" * 300, "CON", ".git", "Wait...", "\u202e\x85\ufffd\U0010ffff\uef80"]
    with open("take.cue", "w", encoding="utf-8") as file:
        file.write("FILE take.wav WAVE\n")
        for n, title in enumerate(titles, 1):
            file.write(f'TRACK {n} AUDIO\nTITLE "{title}"\nINDEX 01 00:{n - 1}:{n - 1}\n')

    order = "".join(f"play {n}\n" for n in range(len(titles), 0, -1))
    for layout in ["one-file", "file-per-track"]:
        copy_ranges(cut("take.cue", order, layout, f"{layout}-by-hand"), f"{layout}-by-hand")
        cut("take.cue", order, layout, layout, "--audio", "--fade", "00:03:00")  # It's all song.
        assert contents(layout) == contents(f"{layout}-by-hand")


def test_audio_is_only_copied_from_a_file_in_the_folder():
    os.mkdir("hall")
    for path in ["hall/near.wav", "away.wav"]:
        write_wav(path, b"x" * BYTES_PER_FRAME)
    os.symlink("near.wav", "hall/in.wav")
    os.symlink("../away.wav", "hall/out.wav")
    os.mkfifo("hall/pipe.wav")
    write_text("order.txt", "play 1")
    inside = ["near.wav", "in.wav", "../hall/near.wav", os.path.abspath("hall/near.wav")]
    for n, name in enumerate(inside + ["out.wav", "../away.wav", os.path.abspath("away.wav"), "pipe.wav"]):
        path, out = os.path.join("hall", name), f"from-hall-{n}"
        write_sheet("hall/a.cue", name)
        run = recut("cut", "hall/a.cue", f"--length={path}=00:00:01", "--order", "order.txt", "--out", out, "--audio")
        if name in inside:
            assert (run.returncode, run.stderr) == (0, ""), run
            assert read_wav(f"{out}/recut.wav") == b"x" * BYTES_PER_FRAME
        else:
            reason = "a plain file" if name == "pipe.wav" else "inside the sheet's folder"
            assert (run.returncode, run.stderr) == (1, f"recut: can't copy from {path}: it isn't {reason}\n"), run
            assert not os.path.exists(out)


def test_more_recordings_than_can_be_open_at_once():
    os.mkdir("many")
    for n in range(1, 201):
        write_wav(f"many/{n}.wav", bytes([n]) * BYTES_PER_FRAME)
    write_sheet("many/a.cue", *(f"{n}.wav" for n in range(1, 201)))
    write_text("order.txt", "".join(f"play {n}\n" for n in range(1, 201)))
    command = ["cut", "many/a.cue", "--order", "order.txt", "--out", "from-many", "--audio"]
    expect_success(*command, preexec_fn=lambda: resource.setrlimit(resource.RLIMIT_NOFILE, (100, 100)))
    assert read_wav("from-many/recut.wav") == b"".join(bytes([n]) * BYTES_PER_FRAME for n in range(1, 201))


def test_a_link_is_the_same_recording():
    write_wav("once.wav", bytes(BYTES_PER_FRAME))
    os.symlink("once.wav", "soft.wav")
    os.link("once.wav", "hard.wav")
    for link in ["soft.wav", "hard.wav"]:
        write_sheet("twice.cue", "once.wav", link)
        run = recut("draft", "twice.cue")
        assert run.returncode == 1
        assert run.stderr == f"recut: once.wav is used twice, the second time as {link}\n"


def routes_to(folder, turn):
    """Makes a recording, and a sheet for each way of reaching it. Yields their command lines."""
    for made in [folder, "other"]:
        os.makedirs(made, exist_ok=True)
    audio, hard, soft = f"{folder}/live.wav", f"hard-{folder}-{turn}.wav", f"soft-{folder}-{turn}.wav"
    write_wav(audio, bytes(BYTES_PER_FRAME))
    os.link(audio, f"other/{hard}")
    os.symlink(f"../{audio}", f"other/{soft}")
    inside = [(folder, "live.wav"), (f"./{folder}", "live.wav"), (f"other/../{folder}", "live.wav"), ("other", hard)]
    outside = [("other", f"../{audio}"), ("other", soft), ("other", os.path.abspath(audio))]
    for n, (home, name) in enumerate(inside + outside):
        sheet, path = f"{home}/{folder}-{turn}-{n}.cue", os.path.join(home, name)
        write_sheet(sheet, name)
        yield [sheet, f"--length={path}=00:00:01"]
        if (home, name) in inside:
            yield [sheet]


def test_two_sheets_are_refused_just_if_they_share_a_recording():
    firsts = list(routes_to("fri", 1))
    for folder in ["fri", "sat"]:
        for first, second in itertools.product(firsts, routes_to(folder, 2)):
            arguments = dict.fromkeys(first + second)  # A --length can only be given once.
            run = recut("draft", *arguments)
            expected = (1, True) if folder == "fri" else (0, False)
            assert (run.returncode, "is used twice" in run.stderr) == expected, (first, second, run.stderr)


def test_a_length_is_only_checked_against_a_file_in_the_folder():
    os.mkdir("home")
    for path in ["home/near.wav", "far.wav"]:
        write_wav(path, bytes(750 * BYTES_PER_FRAME))
    os.symlink("near.wav", "home/in.wav")
    os.symlink("../far.wav", "home/out.wav")
    os.mkfifo("home/pipe.wav")
    checked = ["near.wav", "in.wav", "../home/near.wav", os.path.abspath("home/near.wav")]
    for name in checked + ["out.wav", "../far.wav", os.path.abspath("far.wav"), "pipe.wav"]:
        path = os.path.join("home", name)
        write_sheet("home/a.cue", name)
        run = recut("draft", "home/a.cue", f"--length={path}=10:00:00")
        refusal = f"recut: the --length of {path} is 10:00:00, but it holds at most 00:10:00\n"
        assert (run.returncode, run.stderr) == ((1, refusal) if name in checked else (0, "")), run


def draft_of(folder, name):
    """Returns the exit code and the complaint, for a sheet that names this recording."""
    write_sheet(f"{folder}/a.cue", name)
    run = recut("draft", f"{folder}/a.cue")
    return run.returncode, run.stderr


def unmeasured(path, reason="it isn't inside the sheet's folder"):
    return 1, f"recut: can't tell how long {path} is: {reason}. Add --length \"{path}=MM:SS:FF\"\n"


def test_a_link_that_leads_out_gets_only_our_own_message():
    os.mkdir("loft")
    write_wav("cellar.wav", bytes(BYTES_PER_FRAME))
    os.symlink("../cellar.wav", "loft/a.wav")
    assert draft_of("loft", "a.wav") == unmeasured("loft/a.wav")


def test_a_link_is_followed_just_if_it_never_leaves_the_folder():
    os.makedirs("stage/wings")
    os.symlink("stage", "stage-door")
    for path in ["stage/take.wav", "street.wav"]:
        write_wav(path, bytes(BYTES_PER_FRAME))
    top = os.getcwd()
    inside = ["take.wav", "./wings/../take.wav", f"{top}/stage/take.wav", f"{top}/stage/wings/../take.wav"]
    outside = ["../street.wav", "../gone.wav", "../stage/take.wav", "wings/../../street.wav", "..", "/dev/zero"]
    outside += [f"{top}/street.wav", f"{top}/stage/../stage/take.wav", f"{top}/stage-two/take.wav"]
    for n, target in enumerate(inside + outside + ["gone.wav"]):
        os.symlink(target, f"stage/{n}.wav")
        os.symlink(f"../{n}.wav", f"stage/wings/{n}.wav")
        os.symlink(os.path.dirname(target) or ".", f"stage/{n}")
        names = [f"{n}.wav", f"wings/{n}.wav"] + ([f"{n}/{os.path.basename(target)}"] if target != ".." else [])
        for folder, name in itertools.product(["stage", "stage-door"], names):
            path = f"{folder}/{name}"
            expected = unmeasured(path) if target in outside else unmeasured(path, "no such file or folder")
            assert draft_of(folder, name) == ((0, "") if target in inside else expected), (target, path)

    os.symlink(f"{top}/stage-door/take.wav", "stage/by-the-door.wav")
    assert draft_of("stage-door", "by-the-door.wav") == (0, "")
    os.symlink("loop.wav", "stage/loop.wav")
    assert draft_of("stage", "loop.wav") == unmeasured("stage/loop.wav", "the path or the operation is invalid")


def test_a_folder_that_the_list_cannot_name_is_refused():
    os.mkdir(b"caf\xe9")
    write_sheet(b"caf\xe9/a.cue", "a.wav")
    with open(b"caf\xe9/a.wav", "wb") as file:
        write_wav(file, bytes(BYTES_PER_FRAME))
    write_text("order.txt", "play 1")
    run = recut("cut", b"caf\xe9/a.cue", "--order", "order.txt", "--out", "cafe")
    assert run.returncode == 1 and "its folder's name isn't UTF-8" in run.stderr
    assert not os.path.exists("cafe")


def test_no_drift_after_a_month_of_songs():
    count, length = 10_000, 4 * 4500 + 20 * 75 + 1
    with open("long.cue", "w") as file:
        for n in range(1, count + 1):
            file.write(f'FILE "{n}.mp3" MP3\nTRACK {n} AUDIO\nINDEX 01 00:00:00\n')

    order = "".join(f"play {n}\n" for n in range(count, 0, -1))
    lengths = [f"--length={n}.mp3=04:20:01" for n in range(1, count + 1)]
    rows = cut("long.cue", order, "one-file", "long", *lengths)
    assert [(row["source"], int(row["at"])) for row in rows] == [
        (f"{count - n}.mp3", n * length) for n in range(count)
    ]


run_tests(globals())
