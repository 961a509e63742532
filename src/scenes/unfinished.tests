// Unfinished downloads, and the files that stay with them.
import server/scenarios { CommandResult, main_host, read_file, run_command, write_file }
import ../main { file_everything, with_paths, with_rules }
import ./interrupting { run_with_pause }
import ./machine { all_files, lines }

test "a paused download of lftp's stays, and so does its status file" with scenarios {
  with_paths(["D/b.zip", "D/b.zip.lftp-pget-status", "D/done.txt"], () => {
    expect run_command("run rules") == CommandResult {
      stdout: lines([
        "D/b.zip stays: b.zip.lftp-pget-status is still downloading",
        `D/done.txt -> O/done.txt (rule "all")`,
      ]),
    }
  })
}

test "a swap file of Chrome's stays, in either case, with its file or without" with scenarios {
  with_paths(["D/c.txt", "D/c.txt.crswap", "D/lone.txt.CRSWAP"], () => {
    expect run_command("explain rules") == CommandResult {
      stdout: lines([
        "D/c.txt stays: c.txt.crswap is still downloading",
        "D/c.txt.crswap stays: it's an unfinished download",
        "D/lone.txt.CRSWAP stays: it's an unfinished download",
      ]),
    }
  })
}

test "a file stays with a swap file that has a number" with scenarios {
  with_paths(["D/c.txt", "D/c.txt.1", "D/c.txt.1.crswap", "D/d", "D/d.12.CRSWAP"], () => {
    expect run_command("explain rules") == CommandResult {
      stdout: lines([
        "D/c.txt stays: c.txt.1.crswap is still downloading",
        "D/c.txt.1 stays: c.txt.1.crswap is still downloading",
        "D/c.txt.1.crswap stays: it's an unfinished download",
        "D/d stays: d.12.CRSWAP is still downloading",
        "D/d.12.CRSWAP stays: it's an unfinished download",
      ]),
    }
  })
}

test "only digits before .crswap are a number, and they take a name too" with scenarios {
  files: List<Str> = ["D/e.txt", "D/f.txt", "D/g.txt", "D/h.txt"]
  beside: List<Str> = ["D/e.txt.1x.crswap", "D/f.txt..crswap", "D/g.txt.1.part", "O/h.txt.2.crswap"]
  with_paths(files + beside, () => {
    expect run_command("run rules") == CommandResult {
      stdout: lines([
        `D/e.txt -> O/e.txt (rule "all")`,
        `D/f.txt -> O/f.txt (rule "all")`,
        `D/g.txt -> O/g.txt (rule "all")`,
        `D/h.txt -> O/h (2).txt (rule "all")`,
      ]),
    }

    write_file("D/h.txt.3.crswap", "half")
    expect run_command("undo rules 4")
      == CommandResult { stdout: "O/h (2).txt -> D/h (2).txt (undo 4)\n" }
  })
}

test "a paused download of axel's stays, while a .st file that's alone is filed" with scenarios {
  with_paths(["D/a.iso", "D/a.iso.st", "D/b.iso", "D/b.iso.ST", "D/game.st"], () => {
    a = "D/a.iso stays: a.iso.st is still downloading"
    b = "D/b.iso stays: b.iso.ST is still downloading"
    game = `D/game.st -> O/game.st (rule "all")`
    expect run_command("explain rules") == CommandResult {
      stdout: lines([
        a,
        "D/a.iso.st stays: it's an unfinished download",
        b,
        "D/b.iso.ST stays: it's an unfinished download",
        game,
      ]),
    }

    expect run_command("run rules") == CommandResult { stdout: lines([a, b, game]) }
  })
}

test "a .st file takes no tag, and isn't a folder's companion" with scenarios {
  with_paths(["D/a.iso", "D/a.v2.iso.st", "D/demo/readme.txt", "D/demo.st"], () => {
    expect run_command("run rules") == CommandResult {
      stdout: lines([
        `D/a.iso -> O/a.iso (rule "all")`,
        `D/a.v2.iso.st -> O/a.v2.iso.st (rule "all")`,
        `D/demo.st -> O/demo.st (rule "all")`,
      ]),
    }
  })
}

test "a .crswap file takes its file's name, and a .st file doesn't" with scenarios {
  with_paths(["D/game", "D/n.txt", "O/game.st", "O/n.txt.crswap"], () => {
    if each(false, true) { main_host().edit_disk(disk => disk.mount("O")) }
    expect run_command("run rules") == CommandResult {
      stdout: lines([`D/game -> O/game (rule "all")`, `D/n.txt -> O/n (2).txt (rule "all")`]),
    }
  })
}

test "a companion that appears while earlier files are moved still makes its file stay"
    with scenarios {
  companion = each("z.zip.part", "z.Tag.zip.part", "z.zip.PART", "z.zip.sT")
  files: List<(Str, [u8])> = [("D/a", ""), ("D/z.zip", "")]
  with_rules(file_everything, files, () => {
    (result, was_early) = run_with_pause(() => {
      write_file("D/{companion}", "")
      read_file("D/a") is not none
    })

    if was_early == true {
      expect read_file("D/z.zip") == "" and read_file("O/z.zip") is none
      expect result.stdout.contains("D/z.zip stays: {companion} is still downloading")
    }
  })
}

test "a .st file stays if its download appears while earlier files are moved" with scenarios {
  with_rules(file_everything, [("D/a", ""), ("D/z.st", "")], () => {
    (_, was_early) = run_with_pause(() => {
      write_file("D/z", "")
      read_file("D/a") is not none
    })

    if was_early == true {
      expect all_files() == [("D/z", ""), ("D/z.st", ""), ("O/a", "")]
    }
  })
}
