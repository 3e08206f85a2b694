// The screen as a whole, and what each key does.
import extra/term_ui as ui
import extra/tui { Run, Style }
import ./app { App }
import ./dialogs
import ./form { Form }
import ./pages
import ./shown_sheet { Page }
import ./questions
import ./strip

// This runs again after every key, so the state changes only inside a handler.
pub fn show(edit state: App) {
  // A notice stays until the next key.
  ui.intercept_keys(_event => {
    state.notice = none
    false
  })

  title_line(state)
  page_tabs(state)
  ui.panel("", height: :fill, () => pages.show(edit state))
  strip.show(state)
  notice_line(state)
  page_keys(edit state)
  log_keys(edit state)
  bag_keys(edit state)
  shipment_keys(edit state)
  if ui.is_pressed(:char('x'), help: "ship") { state.ask_to_ship() }
  if ui.is_pressed(:char('w'), help: "write") { state.write_lists() }
  if ui.is_pressed(:char('q'), help: "quit") { ui.quit() }
  ui.key_help()
  dialogs.show(edit state)
}

fn title_line(state: App) {
  current = state.shown.sheet
  samples = state.shown.samples.size
  counts = [
    samples.with_noun("sample", "samples"),
    (current.bags.size - samples).with_noun("check", "checks"),
    "{current.record.sealed.size} of {current.bags.size} sealed",
  ]

  ui.row(gap: 2, () => {
    ui.label(" Hole {current.record.hole}", style: Style { bold: true }, width: :fill)
    ui.label("{counts.join(" · ")} ")
  })
}

fn page_tabs(state: App) {
  runs = Page.all.map(page => Run {
    text: " {Int(page) + 1} {page.title} ({state.shown.row_count(page)}) ",
    style: Style { reverse: page == state.selection.page },
  })

  ui.with_size(height: :fit, (columns, _) => {
    // This goes by the longer label, so that the table doesn't jump when the lists are written.
    if runs.sum(run => run.text.size) + up_to_date_label.size <= columns {
      ui.row(() => {
        ui.styled_text(runs, wraps: false, width: :fill)
        list_state_label(state)
      })
    } else {
      ui.styled_text(runs, wraps: false)
      list_state_label(state)
    }
  })
}

const up_to_date_label = "lists are up to date "

fn list_state_label(state: App) {
  has_something_to_list = Page.all.any(page => state.shown.row_count(page) > 0)
  if state.folder.list_state is :up_to_date {
    ui.label(up_to_date_label, style: Style { color: :green }, align: :right)
  } else if state.folder.list_state is :out_of_date or has_something_to_list {
    ui.label("lists need writing ", style: Style { color: :yellow }, align: :right)
  }
}

fn notice_line(state: App) {
  notice = state.notice else return ui.label("")
  ui.text(notice.text, style: Style { color: if notice.is_problem { :red } else { :green } })
}

fn page_keys(edit state: App) {
  for at, digit in ['1', '2', '3', '4'] {
    if ui.is_pressed(:char(digit)) { state.selection.page = Page.all[at] }
  }

  if ui.is_pressed(:tab) or ui.is_pressed(:right) { state.selection.turn_page(1) }
  if ui.is_pressed(:tab, mods: :shift) or ui.is_pressed(:left) { state.selection.turn_page(-1) }
}

fn log_keys(edit state: App) {
  record = state.shown.sheet.record
  if ui.is_pressed(:char('r'), help: "rock") { state.dialog = :form(Form.new_entry(:rock, record)) }
  if ui.is_pressed(:char('z'), help: "zone") { state.dialog = :form(Form.new_entry(:zone, record)) }
  if ui.is_pressed(:char('l'), help: "lost") { state.dialog = :form(Form.new_entry(:lost, record)) }
  if ui.is_pressed(:char('p'), help: "pref") { state.dialog = :form(Form.preferences(record)) }
  if state.selection.page is :log and ui.is_pressed(:char('u'), help: "undo") {
    state.prompt(questions.take_back(state.history.latest()))
  }

  row = state.selection.entry(state.shown) else return
  if ui.is_pressed(:char('e'), help: "edit") or ui.is_pressed(:enter) {
    state.dialog = :form(Form.edit_entry(row.layer, row.entry))
  }

  if ui.is_pressed(:char('d'), help: "del") or ui.is_pressed(:delete) {
    state.prompt(questions.delete(row))
  }
}

fn bag_keys(edit state: App) {
  bag = state.selection.bag(state.shown) else return
  if ui.is_pressed(:char('s'), help: "seal") { state.seal(bag) }
  if ui.is_pressed(:char('a'), help: "above") {
    state.prompt(questions.seal_through(bag, state.shown.sheet))
  }

  if ui.is_pressed(:char('o'), help: "open") {
    state.prompt(questions.reopen(bag, state.shown.sheet))
  }
}

fn shipment_keys(edit state: App) {
  shipment = state.selection.shipment(state.shown) else return
  if ui.is_pressed(:char('d'), help: "cancel") or ui.is_pressed(:delete) {
    state.prompt(questions.cancel(shipment))
  }
}
