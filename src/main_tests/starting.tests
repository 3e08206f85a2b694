// Starting the program, and stopping it.
import server/scenarios { becomes_true, read_file, start_command, write_file }
import ../main
import ./program { open_hole, press, quit, refused_start, screen }

test "a new hole is named after its folder, however the path is spelled" with scenarios {
  scenarios.run(main.main, autostart: false, () => {
    write_file("holes/DH-7/photos/tray-1.jpg", "")
    for path in ["holes/DH-7", "./holes/DH-7//", "holes/DH-7/.", "holes/DH-7/photos/../"] {
      process = start_command(path, has_terminal: true)
      press(process, "", "Hole DH-7")
      quit(process)
    }
  })
}

// Logs 60 m in a new hole, and returns its cutting list.
fn cutting_list_of_new_hole(folder: Str) -> Text {
  process = start_command(folder, has_terminal: true)
  press(process, "", "Hole DH-7")
  press(process, "z0\r60\r\rw", "lists are up to date")
  quit(process)
  read_file("{folder}/cutting-list.csv") else panic("there's no cutting list")
}

test "holes with the same name and log have their checks at other numbers" with scenarios {
  scenarios.run(main.main, autostart: false, () => {
    lists = ["north", "south", "east", "west"].map(site => cutting_list_of_new_hole("{site}/DH-7"))
    expect Set.of(lists).size == lists.size
  })
}

test "a hole can't be open in two windows" with scenarios {
  scenarios.run(main.main, autostart: false, () => {
    first = open_hole()
    expect refused_start().contains("open in another window")
    press(first, "2", "no bags yet")
  })
}

test "it says so if there's no terminal" with scenarios {
  scenarios.run(main.main, autostart: false, () => {
    process = start_command("hole")
    expect process.wait_for_exit(1s) == 1 and process.stderr().contains("can't use the terminal")
  })
}

test "q quits, and Ctrl-C isn't a success" with scenarios {
  scenarios.run(main.main, autostart: false, () => {
    for (key, code) in [("q", 0), ("\x03", 130)] {
      process = open_hole()
      process.type_text(key)
      expect process.wait_for_exit(1s) == code
    }
  })
}

test "after SIGTERM the terminal is put back, and the hole can be opened again" with scenarios {
  scenarios.run(main.main, autostart: false, () => {
    first = open_hole()
    press(first, "z0\r2\r\r", "2 samples")
    first.signal(:term)
    expect becomes_true(1s, () => first.terminal_output().contains("\x1b[?1049l"))
    _ = first.wait_for_exit(1s)
    press(open_hole(), "", "2 samples")
  })
}

test "sealed numbers outlast a kill and a later edit, and reach the dispatch list" with scenarios {
  scenarios.run(main.main, autostart: false, () => {
    first = open_hole()
    press(first, "r\r9\rBasalt\rz5\r6\r\r2ssss", "4 of 4 sealed")
    press(first, "w", "lists are up to date")
    cutting = read_file("holes/DH-7/cutting-list.csv") else panic("there's no cutting list")
    first.signal(:kill)
    _ = first.wait_for_exit(1s)

    second = open_hole()
    press(second, "", "lists are up to date")
    press(second, "z0\r2\r\r", "4 of 6 sealed")
    press(second, "w", "lists are up to date")
    expect read_file("holes/DH-7/cutting-list.csv") is some(later) and later.starts_with(cutting)
    expect read_file("holes/DH-7/dispatch-list.csv") == "Sample\r\n1001\r\n1002\r\n1003\r\n1004\r\n"
  })
}

test "what's taken back is saved, and u goes no further than the opening" with scenarios {
  scenarios.run(main.main, autostart: false, () => {
    process = open_hole()
    press(process, "r0\r60\rBasalt\r", "Log (1)")
    press(process, "dy", "Nothing is logged yet")
    press(process, "uy", "Log (1)")
    quit(process)

    again = open_hole()
    press(again, "u", "There's nothing to take back.")
    expect screen(again).words().list().join(" ").contains("rock 0.00 60.00 60.00 Basalt")
  })
}
