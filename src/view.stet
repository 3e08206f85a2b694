// The screen as a whole, and what each key does.
import extra/term_ui as ui
import extra/tui { Run, Style }
import ./app { App, Page }
import ./pages

// This runs again after every key, so the state changes only inside a handler.
pub fn show(edit state: App) {
  title_line(state)
  page_tabs(state)
  ui.panel("", height: :fill, () => pages.show(edit state))
  page_keys(edit state)
  if ui.is_pressed(:char('q'), help: "quit") { ui.quit() }
  ui.key_help()
}

fn title_line(state: App) {
  current = state.contents.sheet
  samples = state.contents.sample_count
  counts = [
    samples.with_noun("sample", "samples"),
    (current.bags.size - samples).with_noun("check", "checks"),
    "{current.record.sealed.size} of {current.bags.size} sealed",
  ]

  ui.row(gap: 2, () => {
    ui.label(" Hole {current.record.hole}", style: Style { bold: true }, width: :fill)
    ui.label("{counts.join(" · ")} ")
  })
}

fn page_tabs(state: App) {
  runs = Page.all.map(page => Run {
    text: " {Int(page) + 1} {page.title} ({state.row_count(page)}) ",
    style: Style { reverse: page == state.page },
  })

  ui.styled_text(runs, wraps: false)
}

fn page_keys(edit state: App) {
  for at, digit in ['1', '2', '3'] {
    if ui.is_pressed(:char(digit)) { state.page = Page.all[at] }
  }

  if ui.is_pressed(:tab) or ui.is_pressed(:right) { state.turn_page(1) }
  if ui.is_pressed(:tab, mods: :shift) or ui.is_pressed(:left) { state.turn_page(-1) }
}
