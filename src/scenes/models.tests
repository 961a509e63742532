// Whole commands, compared with the slow models.
import server/scenarios {
  CommandResult, main_host, move_clock, remove_file, run_command, write_file,
}
import ../main { with_rules }
import ../model
import ../small_model
import ../undo_model
import ./machine { all_files, history_lines, numbered_moves }

test "a run leaves each file where a simple model does" (
  small_rules: [small_model.Rule; 4],
  small_files: [small_model.File; 4],
) with scenarios {
  var text = "watch a\nwatch b\n"
  for at, rule in small_rules { text.add(rule.text(at)) }
  with_rules(text, [("a/.keep", ""), ("b/.keep", "")], () => {
    var expected = all_files(), circles = 0
    for at, file in small_files {
      name = "{at}.{file.named.name}"
      write_file("{file.folder.name}/{name}", file.begins.name)
      end = small_model.final_folder(small_rules, file)
      if end is none { circles += 1 }
      expected.push(("{end else file.folder.name}/{name}", file.begins.name))
      if file.has_companion {
        write_file("{file.folder.name}/{name}.part", "")
        expected.push(("{file.folder.name}/{name}.part", ""))
      }
    }

    result = run_command("run rules")
    expect all_files() == expected.sorted()
    expect result.stdout.count("back and forth") == circles
    expect result.exit_code == if circles == 0 { 0 } else { 1 }
  })
}

// Checks what `explain` says, what `run` says, and where each file ends up.
fn expect_model_run(model_rules: [model.Rule], take world: model.World) {
  with_rules(model.rules_text(model_rules), [("a/.keep", ""), ("b/.keep", "")], () => {
    for (_, companion) in world.awaited { write_file(companion, "") }
    var expected = all_files()
    for is_old in [true, false] {
      for file in world.files.filter(file => file.is_old == is_old) {
        main_host().edit_disk(disk => disk.write_file(file.place.text(), file.contents))
      }

      if is_old { move_clock(24h * 10 + 1s) }
    }

    (moves, circles) = world.run(model_rules)
    for command in ["explain rules", "run rules"] {
      result = run_command(command)
      expect result.stdout.lines().filter(line => not line.contains(" stays: ")).join("\n")
        == moves.join("\n")
      expect result.stdout.count("back and forth") == circles
      expect result.exit_code == if circles == 0 { 0 } else { 1 }
    }

    expect history_lines() == numbered_moves(moves.join("\n"))
    expected.append(world.files.map(file => (file.place.text(), file.contents)))
    expect all_files() == expected.sorted()
  })
}

test "a run with renames, namesakes, sizes, ages and every kind of companion matches a model" (
  model_rules: [model.Rule; 4],
  sketches: [model.Sketch; 10],
  downloads_begun: [(model.Folder, model.Name, model.Companion); 2],
) with scenarios {
  var world = model.World {}
  for sketch in sketches { world.add_file(sketch) }
  for (folder, name, companion) in downloads_begun { world.add_download(folder, name, companion) }
  expect_model_run(model_rules, world)
}

// Generated worlds seldom have the right files in one folder for a number to be freed and reused.
test "a run in which any file leaves, and any two ask for one name, matches a model"
    with scenarios {
  var world = model.World {}
  for name in model.Name.all {
    world.add_file(model.Sketch { folder: :a, name, begins: :pdf, is_large: false, is_old: false })
  }

  named = [each(model.Name.all), each(model.Name.all), each(model.Name.all)]
  expect_model_run(
    [
      model.Rule { condition: :named(named[0]), also: none, move: :out, rename: none },
      model.Rule {
        condition: :named(named[1]),
        also: :named(named[2]),
        move: none,
        rename: :plain,
      },
    ],
    world,
  )
}

// Returns none for a step that isn't a command.
fn result_of_step(step: undo_model.Step, size: Int) -> CommandResult? {
  match step {
    :write(folder, name) => write_file("{folder.name}/{name.name}", "x".repeat(size))
    :remove(folder, name) => remove_file("{folder.name}/{name.name}")
    :run(folder) => {
      write_file("rules", "watch {folder.name}\nrule all\nmove {folder.other().name}")
      return run_command("run rules")
    }
    :undo(number) => return run_command("undo rules {number.map(it => "{it}") else ""}")
    :release(number) => return run_command("release rules {number.map(it => "{it}") else ""}")
  }

  none
}

test "any runs, undos, releases and edits end as in a simple model" (steps: [undo_model.Step; 14])
    with scenarios {
  with_rules("", [("d/.keep", ""), ("e/.keep", "")], () => {
    var world = undo_model.World {}, expected = all_files()
    opening: List<undo_model.Step> = [:write(:d, :a), :write(:d, :b), :run(:d)]
    for step in opening + steps[..] {
      (exit_code, printed) = world.play(step)
      if result_of_step(step, world.steps) is some(result) {
        expect result.exit_code == exit_code
        expect result.stdout == printed.map(line => "{line}\n").join("")
      }
    }

    expected.append(world.files.map(file => (file.path(), "x".repeat(file.size))))
    expect all_files() == expected.sorted() and history_lines() == world.history()
  })
}
