// The state of the interface, and what the user can do to it.
import ./bags { Bag }
import ./form { Form }
import ./history { History }
import ./hole_folder { Hole, HoleFolder }
import ./local_date
import ./notices { Notice }
import ./questions { Action, Answer, Prompt, Question }
import ./selection { Selection }
import ./sheet { Change, Record }
import ./sheet_file
import ./shown_sheet { LogRow, ShownSheet }

pub type Dialog = closed | form(Form) | question(Question)

pub type App {
  pub readonly folder: HoleFolder,
  // The whole App is copied at every key, so these two are shared.
  pub readonly shown: Frozen<ShownSheet>,
  pub readonly history: Frozen<History>,
  pub selection: Selection = Selection.new(),
  pub dialog: Dialog = :closed,
  pub notice: Notice? = none,
}
  // Nothing here gets around the folder's rule about its first list.
  claim every method {
    hole_folder.is_earned((old @folder).first_list, @folder.first_list)
  }
  // The history ends with the log that's on the screen.
  claim @history.logs.last() == @shown.sheet.record.log
  // The sheet on the screen is replaced only by one that has just been saved.
  claim every method {
    identical(@shown, old @shown)
      or (last sheet_file.save(path, saved, _) returned _
        and identical(path, @folder.path)
        and saved == @shown.sheet)
  }
  // Even if it isn't replaced, no other sheet is the last to be saved.
  claim every method {
    if last sheet_file.save(_, saved, _) returned _ { saved == @shown.sheet }
  }
  // The lists stop being up to date when the sheet changes, and only writing them makes them so.
  claim every method {
    if @folder.list_state is :up_to_date {
      ((old @folder).list_state is :up_to_date and @shown.sheet.record == (old @shown).sheet.record)
        or (last HoleFolder.write_lists(folder, listed) returned _
          and identical(folder.path, @folder.path)
          and listed == @shown.sheet)
    }
  }

pub fn App.new(take path: Path, take hole: Hole) -> App {
  claim result.folder.first_list == hole.first_list

  App {
    folder: HoleFolder.new(path, hole),
    history: Frozen.of(History.new(hole.sheet.record.log)),
    shown: Frozen.of(ShownSheet.new(take hole.sheet)),
  }
}

// Saves the change that the action stands for, and then shows it. Returns that change.
fn App.commit(edit self, action: Action) -> Change {
  spec earlier = (old @history).logs
  claim if fails { @history.logs == earlier and identical(@shown, old @shown) }

  // Every change that alters the log is remembered, and no other.
  claim if succeeds and action is :make(_) {
    now = @shown.sheet.record.log
    @history.logs == if now == (old @shown).sheet.record.log { earlier } else { earlier + [now] }
  }

  // Once a change is taken back, the log is exactly as it was before that change.
  claim if succeeds and action is :take_back {
    @history.logs == earlier[..earlier.size - 1]
      and @shown.sheet.record
        == Record { ..(old @shown).sheet.record, log: earlier[earlier.size - 2] }
  }

  change = match action {
    :make(asked) => asked
    :take_back => (@history.latest() else panic("there's a change to take back")).reversal()
  }

  changed = @shown.sheet.after(change)
  @folder.save_change(@shown.sheet, changed)

  (before, after) = (@shown.sheet.record.log, changed.record.log)
  match action {
    :make(_) => @history.edit_value(past => past.remember(before, change, after))
    :take_back => @history.edit_value(past => past.forget_latest(after))
  }

  @shown = Frozen.of(ShownSheet.new(changed))
  change
}

// Selects the entry, if the action puts one in the log.
fn App.carry_out(edit self, action: Action) {
  if @commit(action) is :put_entry(layer, _, entry) {
    @selection.go_to_entry(LogRow { layer, entry }, @shown)
  }
}

// Returns false, and tells the user why, if the change wasn't made.
fn App.attempt(edit self, action: Action) -> Bool {
  @carry_out(action) catch e {
    @notice = notices.problem("{e}")
    return false
  }

  true
}

pub fn App.prompt(edit self, take prompt: Prompt) {
  match take prompt {
    :ask(question) => @dialog = :question(question)
    :tell(notice) => @notice = notice
  }
}

pub fn App.answer(edit self, chosen: Answer) {
  @dialog = :closed
  if @attempt(chosen.action) { @notice = chosen.notice }
}

// Seals one bag and moves on, so that a row of bags takes one key each.
pub fn App.seal(edit self, bag: Bag) {
  to_seal = @shown.sheet.bags_to_seal(bag.number, bag.number)
  if to_seal.is_empty() {
    @notice = notices.already_sealed(bag)
  } else {
    if not @attempt(:make(:seal(bag.number, bag.number))) { return }
    @notice = notices.sealed(to_seal.map(each => each.number), @shown.sheet.is_early_check(bag))
  }

  @selection.move_down(@shown)
}

pub fn App.ask_to_ship(edit self) {
  current = @shown.sheet
  going = current.bags_to_ship()
  if going.is_empty() {
    @notice = notices.nothing_to_ship(current)
    return
  }

  var blank = Form.shipment(current.record, going, current.unsent_count() - going.size)
  blank.suggest_date(local_date.today())
  @dialog = :form(blank)
}

// Closes the form if it's accepted. Otherwise it stays open with the reason, and this returns the
// position of the field to correct.
pub fn App.submit_form(edit self) -> Size? {
  // The form may have been left open overnight.
  if edit @dialog is :form(open) and open.purpose is :shipment {
    open.suggest_date(local_date.today())
  }

  :form(filled) = copy @dialog else panic("a form is open")
  change = filled.change() catch mistake {
    @dialog = :form(Form { ..filled, problem: mistake.message })
    return mistake.field
  }

  @carry_out(:make(change)) catch e {
    @dialog = :form(Form { ..filled, problem: "{e}" })
    return 0
  }

  @dialog = :closed
  if change is :ship(_, _) {
    @notice = notices.shipped(@shown.sheet.record.shipments.size)
  }

  none
}

pub fn App.write_lists(edit self) {
  claim identical(@shown, old @shown)

  @folder.write_lists(@shown.sheet) catch e {
    @notice = notices.lists_not_written("{e}")
    return
  }

  @notice = notices.lists_written(@shown.sheet)
}
