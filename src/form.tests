import ./fixtures { logged_sheet, new_entry }
import ./numbering { BlockSize, FirstNumber, Numbering }

fn filled(take form: Form, field: Size, value: Str) -> Form {
  var changed = form
  changed.fields[field].value = value
  changed
}

fn wrong_field(form: Form) -> Size? {
  _ = form.change() catch mistake { return mistake.field }
  none
}

fn rock_form() -> Form {
  filled(filled(Form.new_entry(:rock, logged_sheet().record), 1, "12.5"), 2, " Gabbro ")
}

test "a new rock starts where the deepest one ends" {
  expect rock_form().change() == new_entry(:rock, 900, 1250, "Gabbro")
}

test "a mistake in an entry names its field" {
  (field, value) = each((1, ""), (0, "-1"), (1, "9"), (1, "8"), (1, "12.505"), (2, " "))
  expect wrong_field(filled(rock_form(), field, value)) == field
}

test "preferences that aren't edited change nothing" {
  logged = logged_sheet()
  expect logged.after(Form.preferences(logged.record).change()) == logged
}

test "a mistake in the preferences names its field" {
  (field, value) = each((0, ""), (1, "0"), (2, "0.2"), (2, "2"), (4, "0"), (4, "A1"), (5, "3"))
  expect wrong_field(filled(Form.preferences(logged_sheet().record), field, value)) == field
}

test "any preferences are shown as they are, and read as they're typed" (
  limits: Limits,
  first: FirstNumber,
  block_size: BlockSize,
) {
  hole = "Rio Tinto Ñ-{first}"
  asked = Change.set_preferences(Preferences { hole, limits, first, block_size })
  numbering = Numbering { first, block_size, seed: 5 }
  expect Form.preferences(Record { hole, limits, numbering }).change() == asked

  lengths = [limits.shortest, limits.preferred, limits.longest].map(length => meters(length))
  var typed = Form.preferences(logged_sheet().record)
  for field, value in [hole] + lengths + ["{first}", "{block_size}"] {
    typed = filled(typed, field, value)
  }

  expect typed.change() == asked
}

test "any entry is shown as it is, and replaces just itself" (layer: Layer, span: Span) {
  entry = Entry { span, note: "Tuff, welded" }
  expect Form.edit_entry(layer, entry).change() == :put_entry(layer, span, entry)
}

test "a pasted or wide space is ignored like any other" {
  space = each("\u{a0}", "\u{3000}")
  expect filled(rock_form(), 1, "12.5{space}").change() == rock_form().change()
  expect wrong_field(filled(rock_form(), 2, space)) == 2
  expect wrong_field(filled(Form.preferences(logged_sheet().record), 0, space)) == 0
}
