// The state of the interface, and what the user can do to it.
import system
import time
import zone
import ./bags { Bag, Number }
import ./cuts { Piece }
import ./depth { Span }
import ./form { Form }
import ./history { History }
import ./hole_folder { Hole, HoleFolder }
import ./list_files
import ./log { Entry, Layer }
import ./sheet { Change, Record, Refusal, Sheet }
import ./sheet_file
import ./shipments { Shipment }

pub table Page | title: Str {
  log          | "Log"
  bags         | "Bags"
  left_out     | "Left out"
  shipments    | "Shipments"
}

pub data LogRow { layer: Layer, entry: Entry }

pub data Sample { span: Span, is_sealed: Bool }

// A sheet, with what the screen needs of it worked out once and not at every key. Each list is in
// order of depth.
pub data Contents {
  sheet: Sheet,
  log_rows: List<LogRow>,
  left_out: List<Piece>,
  samples: List<Sample>,
}

fn Contents.new(take current: Sheet) -> Contents {
  log_rows = Layer.all
    .flat_map(layer => current.record.log.track(layer).entries
      .map(entry => LogRow { layer, entry }))
    .sorted_by(row => row.entry.span.from)
  left_out = current.pieces.filter(piece => piece.reason_left_out() is not none)
  samples = current.bags
    .filter_map(bag => Sample { span: try bag.sample(), is_sealed: current.is_sealed(bag.number) })
    .sorted_by(sample => sample.span.from)
  Contents { sheet: current, log_rows, left_out, samples }
}

// `take_back` reverses the latest change to the log.
pub type Action = make(Change) | take_back

// A third answer to a question, whose change leaves these checks open.
pub data Hold { change: Change, checks: List<Number> }

// An action that could do harm by accident waits for a yes.
pub data Question { title: Text, text: Text, action: Action, hold: Hold? = none }

pub type Dialog = closed | form(Form) | question(Question)

pub data Notice { text: Text, is_problem: Bool = false }

pub type App {
  pub readonly folder: HoleFolder,
  // The whole App is copied at every key, so these two are shared.
  pub readonly contents: Frozen<Contents>,
  history: Frozen<History>,
  pub page: Page = :log,
  // The selected row of each page.
  selections: [Size; 4] = [0; 4],
  pub dialog: Dialog = :closed,
  pub notice: Notice? = none,
}
  claim every method {
    hole_folder.is_earned((old @folder).first_list, @folder.first_list)
  }
  // The history ends with the log that's on the screen.
  claim @history.logs.last() == @contents.sheet.record.log
  // The sheet on the screen is replaced only by one that has just been saved.
  claim every method {
    identical(@contents, old @contents)
      or (last sheet_file.save(path, saved, _) returned _
        and identical(path, @folder.path)
        and saved == @contents.sheet)
  }
  // Even if it isn't replaced, no other sheet is the last to be saved.
  claim every method {
    if last sheet_file.save(_, saved, _) returned _ { saved == @contents.sheet }
  }
  // The lists stop being up to date when the sheet changes, and only writing them makes them so.
  claim every method {
    if @folder.list_state is :up_to_date {
      ((old @folder).list_state is :up_to_date
          and @contents.sheet.record == (old @contents).sheet.record)
        or (last HoleFolder.write_lists(folder, listed) returned _
          and identical(folder.path, @folder.path)
          and listed == @contents.sheet)
    }
  }

pub fn App.new(take path: Path, take hole: Hole) -> App {
  claim result.folder.first_list == hole.first_list

  App {
    folder: HoleFolder.new(path, hole),
    history: Frozen.of(History.new(hole.sheet.record.log)),
    contents: Frozen.of(Contents.new(take hole.sheet)),
  }
}

pub fn App.row_count(self, page: Page) -> Size {
  match page {
    :log => @contents.log_rows.size
    :bags => @contents.sheet.bags.size
    :left_out => @contents.left_out.size
    :shipments => @contents.sheet.record.shipments.size
  }
}

pub fn App.selected(self) -> Size { @selections[Int(@page)] }

pub fn App.select(edit self, row: Size) { @selections[Int(@page)] = row }

pub fn App.turn_page(edit self, step: Int) {
  @page = Page.all[(Int(@page) + step).floor_mod(Page.all.size)]
}

pub fn App.selected_entry(self) -> LogRow? {
  if @page is :log { @contents.log_rows.get(@selected()) } else { none }
}

fn App.commit(edit self, action: Action) {
  spec earlier = (old @history).logs
  claim if fails {
    @history.logs == earlier and identical(@contents, old @contents)
  }

  // Every change that alters the log is remembered, and no other.
  claim if succeeds and action is :make(_) {
    now = @contents.sheet.record.log
    @history.logs == if now == (old @contents).sheet.record.log { earlier } else { earlier + [now] }
  }

  // Once a change is taken back, the log is exactly as it was before that change.
  claim if succeeds and action is :take_back {
    @history.logs == earlier[..earlier.size - 1]
      and @contents.sheet.record
        == Record { ..(old @contents).sheet.record, log: earlier[earlier.size - 2] }
  }

  change = match action {
    :make(asked) => asked
    :take_back => (@history.latest() else panic("there's a change to take back")).reversal()
  }

  changed = @contents.sheet.after(change)
  @folder.save_change(@contents.sheet, changed)

  (before, after) = (@contents.sheet.record.log, changed.record.log)
  match action {
    :make(_) => @history.edit_value(past => past.remember(before, change, after))
    :take_back => @history.edit_value(past => past.forget_latest(after))
  }

  @contents = Frozen.of(Contents.new(changed))
  if change is :put_entry(layer, _, entry) { @go_to_entry(LogRow { layer, entry }) }
}

fn App.go_to_entry(edit self, row: LogRow) {
  @page = :log
  @select(@contents.log_rows.find(row) else panic("the entry has just been added"))
}

// Returns none if the machine's time zone isn't known, since another zone's date could be wrong.
fn local_date() -> time.Date? {
  here = zone.local(system.time_zone()) catch _ { return none }
  here.to_local(Clock.now()).date
}

pub fn App.ask_to_ship(edit self) {
  current = @contents.sheet
  going = current.bags_to_ship()
  if going.is_empty() {
    open = current.bags.first_where(bag => not current.is_sealed(bag.number))
    hint = if open is some(bag) { " The lowest open bag is {bag.number}." } else { "" }
    @notice = Notice { text: Refusal.nothing_ready.message() + hint, is_problem: true }
    return
  }

  var blank = Form.shipment(current.record, going, current.unsent_count() - going.size)
  blank.suggest_date(local_date())
  @dialog = :form(blank)
}

// Closes the form if it's accepted. Otherwise it stays open with the reason, and this returns the
// position of the field to correct.
pub fn App.submit_form(edit self) -> Size? {
  // The form may have been left open overnight.
  if edit @dialog is :form(open) and open.purpose is :shipment { open.suggest_date(local_date()) }

  :form(filled) = copy @dialog else panic("a form is open")
  change = filled.change() catch mistake {
    @dialog = :form(Form { ..filled, problem: mistake.message })
    return mistake.field
  }

  @commit(:make(change)) catch e {
    @dialog = :form(Form { ..filled, problem: "{e}" })
    return 0
  }

  @dialog = :closed
  if change is :ship(_, _) {
    number = @contents.sheet.record.shipments.size
    @notice = Notice {
      text: "Saved shipment {number}. Press w, and send {list_files.shipment_name(number)} with the bags.",
    }
  }

  none
}

pub fn App.ask_to_delete(edit self, row: LogRow) {
  @dialog = :question(Question {
    title: "Delete this {row.layer.title}?",
    text: "{row.entry.span.text()}  {row.entry.note}",
    action: :make(:remove_entry(row.layer, row.entry.span)),
  })
}

pub fn App.ask_to_take_back(edit self) {
  step = @history.latest() else {
    @notice = Notice { text: "There's nothing to take back." }
    return
  }

  (subject, text): (Text, Text) = match step {
    :added(layer, entry) => ("added {layer.title} at {entry.span.text()}", "It will be removed.")
    :edited(layer, before, after) => (
      "edited {layer.title} at {after.span.text()}",
      "It will go back to {before.span.text()}  {before.note}",
    )
    :deleted(layer, entry) => (
      "deleted {layer.title} at {entry.span.text()}",
      "It will come back as {entry.span.text()}  {entry.note}",
    )
  }

  @dialog = :question(Question { title: "Take back the {subject}?", text, action: :take_back })
}

// Returns false, and tells the user why, if the change wasn't made.
fn App.try_commit(edit self, action: Action) -> Bool {
  @commit(action) catch e {
    @notice = Notice { text: "{e}", is_problem: true }
    return false
  }

  true
}

pub fn App.answer_yes(edit self) {
  :question(question) = replace(edit @dialog, :closed) else panic("a question is open")
  _ = @try_commit(question.action)
}

pub fn App.answer_hold(edit self, hold: Hold) {
  @dialog = :closed
  if @try_commit(:make(hold.change)) {
    @notice = Notice { text: "Held {in_words(hold.checks)} open. Leave a held bag unfilled." }
  }
}

// Gives "1", "1 and 2" or "1, 2 and 3".
fn in_words(numbers: [Number]) -> Text {
  require not numbers.is_empty()

  earlier = numbers[..numbers.size - 1].map(number => "{number}").join(", ")
  last = numbers[numbers.size - 1]
  if earlier.is_empty() { "{last}" } else { "{earlier} and {last}" }
}

const bunch_warning = "The checks will bunch if the block fills later."

pub fn App.selected_bag(self) -> Bag? {
  if @page is :bags { @contents.sheet.bags.get(@selected()) } else { none }
}

// Seals one bag and moves on, so that a row of bags takes one key each.
pub fn App.seal(edit self, bag: Bag) {
  to_seal = @contents.sheet.bags_to_seal(bag.number, bag.number)
  if to_seal.is_empty() {
    @notice = Notice { text: "Bag {bag.number} is already sealed." }
  } else {
    if not @try_commit(:make(:seal(bag.number, bag.number))) { return }
    sealed = "Sealed {in_words(to_seal.map(each => each.number))}."
    @notice = if @contents.sheet.is_early_check(bag) {
      Notice { text: "{sealed} {bunch_warning}", is_problem: true }
    } else {
      Notice { text: sealed }
    }
  }

  if @selected() + 1 < @row_count(:bags) { @select(@selected() + 1) }
}

pub fn App.ask_to_seal_through(edit self, last: Bag) {
  to_seal = @contents.sheet.bags_to_seal(1, last.number)
  if to_seal.is_empty() {
    @notice = Notice { text: "Every bag up to {last.number} is already sealed." }
    return
  }

  (lowest, highest) = (to_seal[0].number, to_seal[to_seal.size - 1].number)
  var question = Question {
    title: "Seal {to_seal.size.with_noun("bag", "bags")}?",
    text: "The first is {lowest}, and the last is {highest}.",
    action: :make(:seal(1, last.number)),
  }

  checks = to_seal.filter(bag => @contents.sheet.is_early_check(bag)).map(bag => bag.number)
  if not checks.is_empty() {
    count = checks.size.with_noun("check", "checks")
    question.text += "\nThat includes {count} whose block isn't full.\n{bunch_warning}"
      + "\nPress h to hold the {count} open, and seal the rest."
    question.hold = Hold { change: :seal_and_hold(1, last.number), checks }
  }

  @dialog = :question(question)
}

pub fn App.ask_to_reopen(edit self, bag: Bag) {
  if @contents.sheet.refusal_to_reopen(bag.number) is some(refusal) {
    @notice = Notice { text: refusal.message(), is_problem: true }
    return
  }

  reopened = @contents.sheet.record.sealed.filter(each => sheet.is_reopened_with(each, bag.number))
  if reopened.is_empty() {
    @notice = Notice { text: "Bag {bag.number} isn't sealed." }
    return
  }

  @dialog = :question(Question {
    title: "Reopen {reopened.map(each => "{each.number}").join(" and ")}?",
    text: "An open bag's number can go to another sample. Don't reopen one that has been sent.",
    action: :make(:reopen(bag.number)),
  })
}

pub fn App.selected_shipment(self) -> read Shipment? {
  if @page is :shipments { @contents.sheet.record.shipments.get(@selected()) } else { none }
}

pub fn App.ask_to_cancel(edit self) {
  shipment = @selected_shipment() else panic("a shipment is selected")
  if shipment.is_canceled {
    @notice = Notice { text: "Shipment {shipment.number} is already canceled." }
    return
  }

  @dialog = :question(Question {
    title: "Cancel shipment {shipment.number}?",
    text: "Its {shipment.bags.size} bags will be merely sealed again.\n"
      + "Open bags may be renumbered.\nDon't cancel a shipment that has left.",
    action: :make(:cancel(shipment.number)),
  })
}

pub fn App.write_lists(edit self) {
  claim identical(@contents, old @contents)

  @folder.write_lists(@contents.sheet) catch e {
    @notice = Notice { text: "Can't write the lists: {e}", is_problem: true }
    return
  }

  @notice = Notice { text: written_message(@contents.sheet) }
}

fn written_message(current: Sheet) -> Text {
  cutting = "{list_files.cutting_name} ({current.bags.size.with_noun("bag", "bags")})"
  dispatch = "{list_files.dispatch_name} (the {current.unsent_count()} sealed"
  last = current.record.shipments.last() else return "Wrote {cutting} and {dispatch})."
  earlier = if last.number > 1 { "{list_files.shipment_name(1)} to " } else { "" }
  "Wrote {cutting}, {dispatch} and not sent) and {earlier}{list_files.shipment_name(last.number)}."
}
