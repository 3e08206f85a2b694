// These tests run the real main on a simulated machine.
import extra/tui
import server/scenarios { HostProcess, becomes_true, read_file, start_command, write_file }

fn screen(process: HostProcess) -> Text {
  var pane = tui.Pane.new(80, 24, 0)
  _ = pane.push(process.terminal_output().bytes)
  pane.frame(0).text()
}

// Types the keys, and waits for the screen to show the text.
fn press(process: HostProcess, keys: Str, expected: Str) {
  process.type_text(keys)
  expect becomes_true(1s, () => screen(process).contains(expected))
}

fn open_hole() -> HostProcess {
  process = start_command("holes/DH-7/", has_terminal: true)
  press(process, "", "Hole DH-7")
  process
}

test "q quits, and Ctrl-C isn't a success" with scenarios {
  scenarios.run(main, autostart: false, () => {
    for (key, code) in [("q", 0), ("\x03", 130)] {
      process = open_hole()
      process.type_text(key)
      expect process.wait_for_exit(1s) == code
    }
  })
}

test "a hole can't be open in two windows" with scenarios {
  scenarios.run(main, autostart: false, () => {
    first = open_hole()
    second = start_command("holes/DH-7", has_terminal: true)
    expect second.wait_for_exit(1s) == 1
    expect (second.stderr() + second.terminal_output()).contains("open in another window")
    press(first, "2", "no bags yet")
  })
}

test "a damaged sheet is reported and left alone" with scenarios {
  scenarios.run(main, autostart: false, () => {
    write_file("hole/sheet.json", "shopping list")
    process = start_command("hole", has_terminal: true)
    expect process.wait_for_exit(1s) == 1
    expect (process.stderr() + process.terminal_output()).contains("can't use sheet.json")
    expect read_file("hole/sheet.json") == "shopping list"
  })
}

test "it says so if there's no terminal" with scenarios {
  scenarios.run(main, autostart: false, () => {
    process = start_command("hole")
    expect process.wait_for_exit(1s) == 1 and process.stderr().contains("can't use the terminal")
  })
}
