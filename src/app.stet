// The state of the interface, and what the user can do to it.
import ./bags { Bag, Number }
import ./form { Form }
import ./history { History }
import ./hole_folder { Hole, HoleFolder }
import ./list_files
import ./local_date
import ./selection { Selection }
import ./sheet { Change, Record, Refusal, Sheet }
import ./sheet_file
import ./shown_sheet { LogRow, ShownSheet }

// `take_back` reverses the latest change to the log.
pub type Action = make(Change) | take_back

// A key that answers a question. `notice` is shown once its action has been carried out.
pub data Answer { key: Char, help: Text, action: Action, notice: Notice? = none }

fn yes(take action: Action) -> Answer { Answer { key: 'y', help: "yes", action } }

// An action that could do harm by accident waits for an answer. No is always one, so it isn't
// listed.
pub data Question { title: Text, text: Text, answers: List<Answer> }

pub type Dialog = closed | form(Form) | question(Question)

pub data Notice { text: Text, is_problem: Bool = false }

pub type App {
  pub readonly folder: HoleFolder,
  // The whole App is copied at every key, so these two are shared.
  pub readonly shown: Frozen<ShownSheet>,
  history: Frozen<History>,
  pub selection: Selection = Selection.new(),
  pub dialog: Dialog = :closed,
  pub notice: Notice? = none,
}
  claim every method {
    hole_folder.is_earned((old @folder).first_list, @folder.first_list)
  }
  // The history ends with the log that's on the screen.
  claim @history.logs.last() == @shown.sheet.record.log
  // The sheet on the screen is replaced only by one that has just been saved.
  claim every method {
    identical(@shown, old @shown)
      or (last sheet_file.save(path, saved, _) returned _
        and identical(path, @folder.path)
        and saved == @shown.sheet)
  }
  // Even if it isn't replaced, no other sheet is the last to be saved.
  claim every method {
    if last sheet_file.save(_, saved, _) returned _ { saved == @shown.sheet }
  }
  // The lists stop being up to date when the sheet changes, and only writing them makes them so.
  claim every method {
    if @folder.list_state is :up_to_date {
      ((old @folder).list_state is :up_to_date and @shown.sheet.record == (old @shown).sheet.record)
        or (last HoleFolder.write_lists(folder, listed) returned _
          and identical(folder.path, @folder.path)
          and listed == @shown.sheet)
    }
  }

pub fn App.new(take path: Path, take hole: Hole) -> App {
  claim result.folder.first_list == hole.first_list

  App {
    folder: HoleFolder.new(path, hole),
    history: Frozen.of(History.new(hole.sheet.record.log)),
    shown: Frozen.of(ShownSheet.new(take hole.sheet)),
  }
}

// Saves the change that the action stands for, and then shows it. Returns that change.
fn App.commit(edit self, action: Action) -> Change {
  spec earlier = (old @history).logs
  claim if fails { @history.logs == earlier and identical(@shown, old @shown) }

  // Every change that alters the log is remembered, and no other.
  claim if succeeds and action is :make(_) {
    now = @shown.sheet.record.log
    @history.logs == if now == (old @shown).sheet.record.log { earlier } else { earlier + [now] }
  }

  // Once a change is taken back, the log is exactly as it was before that change.
  claim if succeeds and action is :take_back {
    @history.logs == earlier[..earlier.size - 1]
      and @shown.sheet.record
        == Record { ..(old @shown).sheet.record, log: earlier[earlier.size - 2] }
  }

  change = match action {
    :make(asked) => asked
    :take_back => (@history.latest() else panic("there's a change to take back")).reversal()
  }

  changed = @shown.sheet.after(change)
  @folder.save_change(@shown.sheet, changed)

  (before, after) = (@shown.sheet.record.log, changed.record.log)
  match action {
    :make(_) => @history.edit_value(past => past.remember(before, change, after))
    :take_back => @history.edit_value(past => past.forget_latest(after))
  }

  @shown = Frozen.of(ShownSheet.new(changed))
  change
}

// Selects the entry, if the action puts one in the log.
fn App.carry_out(edit self, action: Action) {
  if @commit(action) is :put_entry(layer, _, entry) {
    @selection.go_to_entry(LogRow { layer, entry }, @shown)
  }
}

pub fn App.ask_to_ship(edit self) {
  current = @shown.sheet
  going = current.bags_to_ship()
  if going.is_empty() {
    open = current.bags.first_where(bag => not current.is_sealed(bag.number))
    hint = if open is some(bag) { " The lowest open bag is {bag.number}." } else { "" }
    @notice = Notice { text: Refusal.nothing_ready.message() + hint, is_problem: true }
    return
  }

  var blank = Form.shipment(current.record, going, current.unsent_count() - going.size)
  blank.suggest_date(local_date.today())
  @dialog = :form(blank)
}

// Closes the form if it's accepted. Otherwise it stays open with the reason, and this returns the
// position of the field to correct.
pub fn App.submit_form(edit self) -> Size? {
  // The form may have been left open overnight.
  if edit @dialog is :form(open) and open.purpose is :shipment {
    open.suggest_date(local_date.today())
  }

  :form(filled) = copy @dialog else panic("a form is open")
  change = filled.change() catch mistake {
    @dialog = :form(Form { ..filled, problem: mistake.message })
    return mistake.field
  }

  @carry_out(:make(change)) catch e {
    @dialog = :form(Form { ..filled, problem: "{e}" })
    return 0
  }

  @dialog = :closed
  if change is :ship(_, _) {
    number = @shown.sheet.record.shipments.size
    @notice = Notice {
      text: "Saved shipment {number}. Press w, and send {list_files.shipment_name(number)} with the bags.",
    }
  }

  none
}

pub fn App.ask_to_delete(edit self, row: LogRow) {
  @dialog = :question(Question {
    title: "Delete this {row.layer.title}?",
    text: "{row.entry.span.text()}  {row.entry.note}",
    answers: [yes(:make(:remove_entry(row.layer, row.entry.span)))],
  })
}

pub fn App.ask_to_take_back(edit self) {
  step = @history.latest() else {
    @notice = Notice { text: "There's nothing to take back." }
    return
  }

  (subject, text): (Text, Text) = match step {
    :added(layer, entry) => ("added {layer.title} at {entry.span.text()}", "It will be removed.")
    :edited(layer, before, after) => (
      "edited {layer.title} at {after.span.text()}",
      "It will go back to {before.span.text()}  {before.note}",
    )
    :deleted(layer, entry) => (
      "deleted {layer.title} at {entry.span.text()}",
      "It will come back as {entry.span.text()}  {entry.note}",
    )
  }

  @dialog =
    :question(Question { title: "Take back the {subject}?", text, answers: [yes(:take_back)] })
}

// Returns false, and tells the user why, if the change wasn't made.
fn App.attempt(edit self, action: Action) -> Bool {
  @carry_out(action) catch e {
    @notice = Notice { text: "{e}", is_problem: true }
    return false
  }

  true
}

pub fn App.answer(edit self, chosen: Answer) {
  @dialog = :closed
  if @attempt(chosen.action) { @notice = chosen.notice }
}

// Gives "1", "1 and 2" or "1, 2 and 3".
fn in_words(numbers: [Number]) -> Text {
  require not numbers.is_empty()

  earlier = numbers[..numbers.size - 1].map(number => "{number}").join(", ")
  last = numbers[numbers.size - 1]
  if earlier.is_empty() { "{last}" } else { "{earlier} and {last}" }
}

const bunch_warning = "The checks will bunch if the block fills later."

// Seals one bag and moves on, so that a row of bags takes one key each.
pub fn App.seal(edit self, bag: Bag) {
  to_seal = @shown.sheet.bags_to_seal(bag.number, bag.number)
  if to_seal.is_empty() {
    @notice = Notice { text: "Bag {bag.number} is already sealed." }
  } else {
    if not @attempt(:make(:seal(bag.number, bag.number))) { return }
    sealed = "Sealed {in_words(to_seal.map(each => each.number))}."
    @notice = if @shown.sheet.is_early_check(bag) {
      Notice { text: "{sealed} {bunch_warning}", is_problem: true }
    } else {
      Notice { text: sealed }
    }
  }

  @selection.move_down(@shown)
}

pub fn App.ask_to_seal_through(edit self, last: Bag) {
  to_seal = @shown.sheet.bags_to_seal(1, last.number)
  if to_seal.is_empty() {
    @notice = Notice { text: "Every bag up to {last.number} is already sealed." }
    return
  }

  (lowest, highest) = (to_seal[0].number, to_seal[to_seal.size - 1].number)
  var question = Question {
    title: "Seal {to_seal.size.with_noun("bag", "bags")}?",
    text: "The first is {lowest}, and the last is {highest}.",
    answers: [yes(:make(:seal(1, last.number)))],
  }

  checks = to_seal.filter(bag => @shown.sheet.is_early_check(bag)).map(bag => bag.number)
  if not checks.is_empty() {
    count = checks.size.with_noun("check", "checks")
    question.text += "\nThat includes {count} whose block isn't full.\n{bunch_warning}"
      + "\nPress h to hold the {count} open, and seal the rest."
    question.answers.push(Answer {
      key: 'h',
      help: "hold",
      action: :make(:seal_and_hold(1, last.number)),
      notice: Notice { text: "Held {in_words(checks)} open. Leave a held bag unfilled." },
    })
  }

  @dialog = :question(question)
}

pub fn App.ask_to_reopen(edit self, bag: Bag) {
  if @shown.sheet.refusal_to_reopen(bag.number) is some(refusal) {
    @notice = Notice { text: refusal.message(), is_problem: true }
    return
  }

  reopened = @shown.sheet.record.sealed.filter(each => sheet.is_reopened_with(each, bag.number))
  if reopened.is_empty() {
    @notice = Notice { text: "Bag {bag.number} isn't sealed." }
    return
  }

  @dialog = :question(Question {
    title: "Reopen {reopened.map(each => "{each.number}").join(" and ")}?",
    text: "An open bag's number can go to another sample. Don't reopen one that has been sent.",
    answers: [yes(:make(:reopen(bag.number)))],
  })
}

pub fn App.ask_to_cancel(edit self) {
  shipment = @selection.shipment(@shown) else panic("a shipment is selected")
  if shipment.is_canceled {
    @notice = Notice { text: "Shipment {shipment.number} is already canceled." }
    return
  }

  @dialog = :question(Question {
    title: "Cancel shipment {shipment.number}?",
    text: "Its {shipment.bags.size} bags will be merely sealed again.\n"
      + "Open bags may be renumbered.\nDon't cancel a shipment that has left.",
    answers: [yes(:make(:cancel(shipment.number)))],
  })
}

pub fn App.write_lists(edit self) {
  claim identical(@shown, old @shown)

  @folder.write_lists(@shown.sheet) catch e {
    @notice = Notice { text: "Can't write the lists: {e}", is_problem: true }
    return
  }

  @notice = Notice { text: written_message(@shown.sheet) }
}

fn written_message(current: Sheet) -> Text {
  cutting = "{list_files.cutting_name} ({current.bags.size.with_noun("bag", "bags")})"
  dispatch = "{list_files.dispatch_name} (the {current.unsent_count()} sealed"
  last = current.record.shipments.last() else return "Wrote {cutting} and {dispatch})."
  earlier = if last.number > 1 { "{list_files.shipment_name(1)} to " } else { "" }
  "Wrote {cutting}, {dispatch} and not sent) and {earlier}{list_files.shipment_name(last.number)}."
}
