// The --out folder is saved whole or not at all, whatever fails, and with or without --replace.
import server/scenarios {
  CommandResult, check_all_or_nothing, check_concurrent, main_host, read_file, run_command,
  write_file,
}
import ../main { concert_sheet, cut_command, with_tool }
import ./helpers {
  all_files, cut_again, files_in, most_disk_calls, refused, run_with_failing_call, with_earlier_cut,
}

test "nothing that exists is replaced" with scenarios {
  with_tool(() => {
    write_file("old/recut.cue", "precious")
    out = each("old", "live.cue", ".")
    expect run_command(cut_command.replace("--out new", "--out {out}"))
      == refused("{out} already exists. --out has to name a new or empty folder")
    expect read_file("old/recut.cue") == "precious" and read_file("live.cue") == concert_sheet
  })
}

test "whatever fails, there are both files or neither" with scenarios {
  with_tool(() => check_all_or_nothing(cut_command))
}

test "two cuts into one folder don't mix their files" with scenarios {
  with_tool(() => check_concurrent(cut_command, "{cut_command} --layout file-per-track", busy: [
    "busy",
  ]))
}

test "whatever fails, the folder holds the earlier cut or the new one" with scenarios {
  with_earlier_cut(() => check_all_or_nothing(cut_again))
}

test "two cuts that replace one folder don't mix their files" with scenarios {
  with_earlier_cut(() => {
    check_concurrent(cut_again, "cut a.cue --order order.txt --out new --audio --replace", busy: [
      "busy",
    ])
  })
}

test "a cut that can't finish writing leaves the earlier cut as it was" with scenarios {
  with_earlier_cut(() => {
    before = all_files()
    main_host().edit_disk(disk => { disk.free_bytes = each(0, 100, 250) })
    expect run_command(cut_again).exit_code == 1
    expect all_files() == before
  })
}

test "whichever call to the disk fails, a cut that fails keeps the earlier one" with scenarios {
  with_earlier_cut(() => {
    expect run_command(cut_again.replace("--out new", "--out fresh")) == CommandResult {}
    earlier = files_in("new")
    ran = run_with_failing_call(cut_again, each(0..=most_disk_calls)) else return
    if files_in("new") == earlier {
      expect ran.exit_code == 1
      return
    }

    expect files_in("new") == files_in("fresh")
    if ran != CommandResult {} {
      // All was written and the folders were swapped, but the disk didn't confirm the swap.
      expect ran == refused("can't make the new folder new: it may or may not have been done")
      aside =
        files_in(".partial-tree-of-new").map((path, bytes) => ("{path.cut('/').1 else ""}", bytes))
      expect Map.of_pairs(aside) == earlier
    }
  })
}

test "a cut makes no more calls to the disk than we try failing" with scenarios {
  with_earlier_cut(() => {
    expect run_with_failing_call(cut_again, most_disk_calls) is none
  })
}

test "on a disk that can't swap folders, the earlier cut isn't lost, whatever fails"
    with scenarios {
  with_earlier_cut(() => {
    expect run_command(cut_again.replace("--out new", "--out fresh")) == CommandResult {}
    earlier = files_in("new")
    main_host().edit_disk(disk => { disk.supports_swaps = false })
    simulate(() => { _ = run_command(cut_again) })
    if files_in("new").is_empty() {
      // The folder is put back, and isn't replaced, as it wasn't there to be checked.
      expect run_command(cut_again) == refused("can't make the new folder new: it already exists")
      expect files_in("new") == earlier
    }

    expect files_in("new") == earlier or files_in("new") == files_in("fresh")
    expect run_command(cut_again) == CommandResult {}
    expect files_in("new") == files_in("fresh")
  })
}
