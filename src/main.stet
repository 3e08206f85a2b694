// coresheet FOLDER
//
// A logging form for one drill hole. Its sheet and its lists are kept in FOLDER.
import cli
import io
import json
import screen_io { ScreenIo }
import terminal
import extra/term_ui as ui
import ./app { App }
import ./earlier_lists
import ./hole_folder { Hole, HoleFolder }
import ./numbering { Numbering }
import ./sheet { Record, Sheet }
import ./sheet_file
import ./view

// Logs drill core, and divides it into numbered samples.
data Options {
  folder: cli.File,  // the hole's folder, which is made if it's missing
}

Options is cli.Cli { folder as "FOLDER" }

// How long the program has to finish after a signal such as SIGTERM.
const time_to_stop = 5s

type Failure { message: LogLine }

// The sheet isn't read until this window has the hole to itself.
claim before hole_folder.load(_) { lock_folder returned _ }

// A hole is started only if its folder was found to have no record of an earlier one.
claim before new_hole(_) { last hole_folder.load returned none }

// Nothing else writes, renames or removes a file.
claim never uses files except [
  files.read,
  io.make_folders,
  io.lock,
  sheet_file.save,
  HoleFolder.write_lists,
]

// No save gets around the folder's checks.
claim never uses sheet_file.save except [HoleFolder.save_change, HoleFolder.write_lists]

// Two windows on one hole would give the same number to different samples.
fn lock_folder(folder: Path) -> io.Lock {
  {
    io.make_folders(folder)
    io.lock(folder, 0s)
  } catch e {
    if e.reason is :busy {
      fail Failure { message: "that hole is open in another window" }
    }

    fail Failure { message: "can't open the folder: {e}" }
  }
}

fn load(folder: Path) -> Hole? {
  hole_folder.load(folder) catch e {
    reason: LogLine = match e {
      io.Error(problem) => "{problem}"
      json.Error(problem) => "{problem}"
      sheet_file.NewerSheet(newer) =>
        "a newer version may have saved it, since this one doesn't know {newer.path}"
      sheet.Refusal(refusal) => "{refusal.message()}"
      earlier_lists.EarlierLists(_) => fail Failure {
        message: "sheet.json is missing. Put it back, or move the lists away to start a new hole.",
      }
    }

    fail Failure { message: "can't use {sheet_file.sheet_name}: {reason}" }
  }
}

fn last_name(path: Str) -> Text {
  path.split('/').filter(name => not name.is_empty()).last() else path
}

fn folder_name(folder: cli.File) -> Text {
  typed = last_name(folder.text())
  if typed is not "." | ".." { return typed }
  last_name(io.real_path(folder.path())) catch e {
    fail Failure { message: "can't open the folder: {e}" }
  }
}

fn new_hole(name: Str) -> Hole {
  // If holes shared a seed, the laboratory would find the checks at the same numbers in each.
  claim any Random.below(choices) returned drawn {
    choices == 1 << 32 and result.sheet.record.numbering.seed == drawn
  }

  claim result.first_list is :unwritten

  numbering = Numbering { seed: u32(Random.below(1 << 32)) }
  empty = Sheet.new(Record { hole: name, numbering }) catch _ {
    panic("only a sealed bag or a shipment can make a record wrong")
  }

  Hole { sheet: empty, first_list: :unwritten }
}

// Takes over the terminal, runs the view until it ends, and then puts the terminal back.
fn run_on_screen(edit state: App) -> ui.Ending {
  (ending, received) = terminal.full_screen(time_to_stop, screen => with ScreenIo = screen.io() {
    ui.run(edit state, (edit draft, edit provider) => with ui.View = edit provider {
      view.show(edit draft)
    })
  }) catch e {
    fail Failure { message: "can't use the terminal: {e}" }
  }

  // If a signal stopped the program, it exits by that signal once main has returned.
  if received is some(signal) { Signals.exit_with_signal(signal) }
  ending
}

fn run(folder: cli.File) -> ui.Ending {
  _lock = lock_folder(folder.path())
  var state = App.new(folder.path(), load(folder.path()) else new_hole(folder_name(folder)))
  run_on_screen(edit state)
}

pub fn main() -> u8 {
  options = cli.read<Options>("coresheet") catch e { return cli.report(e) }
  ending = run(options.folder) catch e { return io.report(1, "coresheet: {e.message}") }
  match ending {
    :quit => 0
    :interrupted => 130  // as a shell reports Ctrl-C
  }
}
