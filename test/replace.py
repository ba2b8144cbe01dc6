#!/usr/bin/env python3
"""Runs cut --replace on a real disk, where paths can lead through links."""
import itertools
import os
import pathlib
import shutil
import tempfile
import wave

from helpers import contents, expect_success, recut, run_tests, write_sheet, write_text

MOVE_IT = "Move it, or use another --out"


def write_concert(name):
    with wave.open(f"{name}.wav", "wb") as file:
        file.setparams((1, 1, 75, 0, "NONE", ""))
        file.writeframes(b"abcd")
    write_sheet(f"{name}.cue", f"{os.path.basename(name)}.wav")


def cut(sheet, out, *options, cwd=None):
    run = recut("cut", sheet, "--order", os.path.abspath("order.txt"), "--out", out, *options, cwd=cwd)
    assert run.stdout == "", run
    return run.returncode, run.stderr


def earlier_cut(out):
    assert cut("live.cue", out, "--audio", "--layout", "file-per-track") == (0, "")


def expect_refusal(message, *arguments, cwd=None):
    before = contents(".")
    answer = cut(*arguments, cwd=cwd)
    assert answer == (1, f"recut: {message}\n"), (arguments, answer)
    assert contents(".") == before


def test_a_new_or_empty_folder_or_an_earlier_cut_ends_up_the_same():
    assert cut("live.cue", "fresh", "--audio") == (0, "")
    os.mkdir("empty")
    earlier = ["album", "slash/", "fresh/../round", os.path.abspath("absolute"), os.fsdecode(b"caf\xe9")]
    for out in earlier:
        earlier_cut(out)
    for out in ["new", "empty", *earlier]:
        assert cut("live.cue", out, "--audio", "--replace") == (0, ""), out
        assert contents(out) == contents("fresh")
    assert not any(name.startswith(".partial") for name in os.listdir("."))


def test_only_plain_files_are_removed():
    makers = [os.mkdir, os.mkfifo]
    makers += [lambda path, to=to: os.symlink(to, path) for to in ["../live.wav", "recut.cue", "..", "nowhere"]]
    for name, make in itertools.product(["01.wav", ".DS_Store", "Thumbs.db", "desktop.ini", "ours"], makers):
        earlier_cut("mixed")
        pathlib.Path("mixed", name).unlink(missing_ok=True)
        make(f"mixed/{name}")
        message = f"can't replace mixed, as it holds mixed/{name}, which isn't part of the earlier cut. {MOVE_IT}"
        expect_refusal(message, "live.cue", "mixed", "--replace")
        shutil.rmtree("mixed")


def test_a_hard_link_goes_but_not_the_recording():
    earlier_cut("linked")
    before = pathlib.Path("live.wav").read_bytes()
    os.remove("linked/01.wav")
    os.link("live.wav", "linked/01.wav")
    assert cut("live.cue", "linked", "--audio", "--replace") == (0, "")
    assert sorted(os.listdir("linked")) == ["ranges.csv", "recut.cue", "recut.wav"]
    assert pathlib.Path("live.wav").read_bytes() == before


def test_a_cut_knows_its_own_files_whatever_their_titles():
    for title in ['Sing, "Sing"', "Zoë ", "é" * 300, "=1+1", "\u202e\x85\ufffd\U0010ffff", "\U0010fe80", "\U0010fec3\U0010fea9"]:
        write_sheet("titled.cue", "live.wav", ending=f'TITLE "{title}"')
        for _ in range(2):
            assert cut("titled.cue", "titled", "--audio", "--layout", "file-per-track", "--replace") == (0, ""), title


def test_a_link_or_the_working_folder_is_refused():
    earlier_cut("real")
    os.symlink("real", "link")
    for out, cwd in [("link", None), ("link/", None), ("link/.", None), (".", "real"), ("./", "real")]:
        for options in [["--replace"], []]:
            message = f"{out} already exists. --out has to name a new or empty folder"
            expect_refusal(message, os.path.abspath("live.cue"), out, *options, cwd=cwd)


def test_the_sheet_and_the_list_have_to_be_plain_files():
    for name in ["recut.cue", "ranges.csv"]:
        for make in [os.mkfifo, lambda path: os.symlink("01.wav", path), lambda path: os.symlink("../live.cue", path)]:
            earlier_cut("odd")
            os.remove(f"odd/{name}")
            make(f"odd/{name}")
            message = "odd already exists. --out has to name a new or empty folder"
            expect_refusal(message, "live.cue", "odd", "--replace")
            shutil.rmtree("odd")


def test_a_source_in_the_folder_is_noticed_however_it_is_reached():
    earlier_cut("home")
    write_concert("home/a")
    os.symlink("home", "door")
    os.symlink("home/a.cue", "sheet.cue")
    os.symlink("home/a.wav", "sound.wav")
    refusal = f"can't replace {{}}, as it holds {{}}, which this cut is made from. {MOVE_IT}".format
    for sheet in ["door/a.cue", os.path.abspath("home/a.cue")]:
        expect_refusal(refusal("home", sheet), sheet, "home", "--replace")
    expect_refusal(refusal("home", "sheet.cue"), "sheet.cue", "home", "--replace", "--length=a.wav=0:0:4")
    expect_refusal(refusal("../home", "a.cue"), "a.cue", "../home", "--replace", cwd="home")
    for audio in ["sound.wav", "door/a.wav", os.path.abspath("home/a.wav")]:
        write_sheet("outside.cue", audio)
        expect_refusal(refusal("home", audio), "outside.cue", "home", "--replace", f"--length={audio}=0:0:4")


def test_a_source_in_the_hidden_folder_is_noticed_however_it_is_reached():
    for n, out in enumerate(["lost", os.fsdecode(b"perdu\xe9")]):
        hidden, door = f".partial-tree-of-{out}", f"door{n}"
        os.mkdir(hidden, 0o700)
        write_concert(f"{hidden}/a")
        os.symlink(hidden, door)
        os.symlink(f"{hidden}/a.wav", f"{door}.wav")
        write_sheet(f"{door}.cue", f"{door}.wav")
        for sheet, path in [(f"{door}/a.cue", f"{door}/a.cue"), (f"{door}.cue", f"{door}.wav")]:
            for spelled in [out, f"./{out}/", f"{door}/../{out}", os.path.abspath(out)]:
                before = contents(".")
                code, message = cut(sheet, spelled)
                assert code == 1 and f"as it holds {path}, which this cut is made from" in message, message
                assert contents(".") == before


def test_a_running_order_may_come_from_a_pipe_or_a_deleted_file():
    earlier_cut("piped")
    for order in ["/dev/stdin", "/dev/fd/0"]:
        command = ["cut", "live.cue", "--order", order, "--out", "piped", "--replace"]
        with tempfile.TemporaryFile() as deleted:
            deleted.write(b"play 1")
            deleted.seek(0)
            for source in [{"input": "play 1"}, {"stdin": deleted}]:
                os.mkdir(".partial-tree-of-piped", 0o700)
                expect_success(*command, **source)


def other_group():
    """Returns a group that we may give a folder to, and that a new one doesn't get."""
    groups = [os.getegid() + 1] if os.geteuid() == 0 else os.getgroups()
    return next((group for group in groups if group != os.getegid()), None)


def shared(out):
    return f"can't replace {out}, as it's shared with another group. Delete it, or use another --out"


def test_a_folder_that_is_shared_with_a_group_is_refused():
    if other_group() is None:
        return
    earlier_cut("choir")
    os.chown("choir", -1, other_group())
    os.chmod("choir", 0o775)
    expect_refusal(shared("choir"), "live.cue", "choir", "--replace")


def test_a_folder_is_replaced_or_else_is_said_to_be_shared():
    if other_group() is None:
        return
    groups = [os.getegid(), other_group()]
    modes = [0o700, 0o705, 0o750, 0o755, 0o770, 0o775, 0o777, 0o2755, 0o2775]
    for parent_group, parent_mode, group, mode in itertools.product(groups, [0o755, 0o2755], groups, modes):
        os.mkdir("stand")
        os.chown("stand", -1, parent_group)
        os.chmod("stand", parent_mode)
        earlier_cut("stand/album")
        usual_group = os.stat("stand/album").st_gid
        os.chown("stand/album", -1, group)
        os.chmod("stand/album", mode)
        if group != usual_group and mode >> 3 & 7 != mode & 7:
            expect_refusal(shared("stand/album"), "live.cue", "stand/album", "--replace")
        else:
            assert cut("live.cue", "stand/album", "--replace") == (0, ""), (parent_group, parent_mode, group, mode)
        shutil.rmtree("stand")


write_concert("live")
write_text("order.txt", "play 1")
run_tests(globals())
