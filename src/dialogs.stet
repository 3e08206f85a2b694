// The boxes that open over the screen.
import extra/term_ui as ui
import extra/tui { Style }
import ./app { App }
import ./form { Form }
import ./questions { Question }

const width: ui.Length = :fixed(64)

fn field_name(at: Size) -> Text { "field {at}" }

// Returns true when Enter is pressed in the last field.
fn form_fields(edit filled: Form) -> Bool {
  var is_submitted = false
  for at in 0..filled.fields.size {
    ui.row(gap: 1, () => {
      edit field = filled.fields[at]
      name = field_name(at)
      ui.label(field.label, style: Style { bold: ui.has_focus(name) }, width: :fixed(21))
      if ui.text_input(name, edit field.value, placeholder: field.suggestion) {
        is_submitted = at == filled.fields.size - 1
        if not is_submitted { ui.focus(field_name(at + 1)) }
      }
    })
  }

  is_submitted
}

fn form_dialog(edit state: App, title: Str) {
  ui.dialog("form", title, width: width, () => {
    :form(filled) = edit state.dialog else return
    if not filled.summary.is_empty() { ui.text(filled.summary) }
    is_submitted = form_fields(edit filled)
    ui.text(filled.problem, style: Style { color: :red })
    ui.label("Enter: next field, then save   Ctrl-U: clear   Esc: cancel", style: ui.theme().muted)
    if is_submitted and state.submit_form() is some(field) { ui.focus(field_name(field)) }
    if ui.is_pressed(:escape) { state.dialog = :closed }
  })
}

fn question_dialog(edit state: App, question: Question) {
  ui.dialog("question", question.title, width: width, gap: 1, () => {
    ui.text(question.text)
    for answer in question.answers {
      if ui.is_pressed(:char(answer.key), help: answer.help) { state.answer(answer) }
    }

    if ui.is_pressed(:char('n'), help: "no") or ui.is_pressed(:escape) { state.dialog = :closed }
    ui.key_help()
  })
}

pub fn show(edit state: App) {
  match state.dialog {
    :closed => {}
    :form(filled) => form_dialog(edit state, filled.title)
    :question(question) => question_dialog(edit state, question)
  }
}
