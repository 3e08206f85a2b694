// Holding checks open until their block is full.
import io
import random
import system { FakeDisk }
import ../bags { Bag }
import ../depth { Span }
import ../disk { is_on_disk, save_sheet }
import ../fixtures { basalt_hole, empty_sheet, new_entry }
import ../inspect { expect_scattered_checks, is_check_in_short_block }
import ../numbering { Numbering }
import ../sheet { Record, Sheet }
import ./window { Window, last_row, ship_north }

with Fs, Disk, FileInfo, FileControl = FakeDisk.new()

const bunch_warning = "will bunch if the block fills later"

// A hole with small blocks, so that a few zones fill several.
fn small_block_window(edit rng: random.Rng, seed: u32) -> Window {
  numbering = Numbering { first: 1 + rng.below(9), block_size: 4 + rng.below(5), seed }
  Window.after_first_list(Sheet.new(Record { hole: "DH-7", numbering }))
}

// Seals every bag, but answers h wherever that's offered. Returns the screen.
fn Window.hold(edit self) -> Text {
  @press(if @press("2{last_row}a").contains("h hold") { "h" } else { "y" })
}

fn Window.checks(self) -> List<Bag> { @sheet().bags.filter(bag => bag.kind() is not :core) }

fn Window.select_blank(edit self, after: Int = 0) {
  row = @sheet().bags.find_where(bag => bag.number > after and bag.kind() is :blank)
  @state.selection.select(row else panic("there's no blank"))
}

test "a warns of checks in a block that isn't full, and h holds them open" {
  var window = Window.after_first_list(empty_sheet())
  question = window.press("z0\r1\r\r2{last_row}a")
  expect question.contains(bunch_warning) and question.contains("y yes h hold n no")

  [one, two, three] = window.checks().map(bag => bag.number) else panic("there are three checks")
  screen = window.press("h")
  expect screen.contains("1 of 4 sealed") and screen.contains("Held {one}, {two} and {three} open")
  held = window.sheet()
  expect held.record.sealed[0].kind() is :core and is_on_disk(held)

  expect window.hold().contains("Held {one}, {two} and {three} open") and window.sheet() == held
  expect window.press("x").contains("No block is ready to ship.")
  expect window.press("ay").contains("4 of 4 sealed")
  expect window.press(ship_north).contains("Saved shipment 1.") and window.sheet().sent.size == 4
}

test "h seals a full block's checks, and s seals a held one with the warning" (seed: u32) {
  var window = Window.after_first_list(basalt_hole(seed).after(new_entry(:zone, 0, 1800)))
  save_sheet(window.sheet())
  before = window.sheet().bags
  expect window.hold().contains("21 of 24 sealed") and window.sheet().bags == before
  expect window.sheet().record.sealed
    == before.filter(bag => bag.number <= 1020 or bag.sample() == Span { from: 1700, to: 1800 })

  window.select_blank(after: 1020)
  screen = window.press("s")
  expect screen.contains("22 of 24 sealed") and screen.contains(bunch_warning)
}

test "a full block is sealed with no warning and no h" {
  var window = Window.after_first_list(empty_sheet())
  question = window.press("z0\r17\r\r2{last_row}a")
  expect question.contains("the last is 1020") and not question.contains(each("bunch", "hold"))
  expect window.press("h").contains("Seal 20 bags?") and window.sheet().record.sealed == []

  window.select_blank()
  screen = window.press("ns")
  expect screen.contains("1 of 20 sealed") and not screen.contains("bunch")
}

test "holding a reopened check seals nothing, and leaves the lists up to date" (seed: u32) {
  var window =
    Window.before_first_list(Sheet.new(Record { hole: "DH-7", numbering: Numbering { seed } }))
  _ = window.press("z0\r1\r\r2{last_row}ay")
  window.select_blank()
  blank = window.state.selection.bag(window.state.shown) else panic("it's selected")
  question = window.press("oyw{last_row}a")
  expect question.contains("Seal 1 bag?")
  expect question.contains("That includes 1 check whose block isn't full.")

  screen = window.press("h")
  expect screen.contains("Held {blank.number} open. Leave a held bag unfilled.")
  expect screen.contains("3 of 4 sealed") and screen.contains("lists are up to date")
}

test "held checks are still open in the next window, and are sealed once their block is full" {
  var window = Window.before_first_list(empty_sheet())
  _ = window.press("z0\r1\r\r2{last_row}ahw")

  var again = Window.reopened()
  screen = again.press("")
  expect screen.contains("1 of 4 sealed") and screen.contains("lists are up to date")
  question = again.press("z1\r17\r\r2{last_row}a")
  expect question.contains("Seal 19 bags?") and not question.contains(each("bunch", "hold"))
  expect again.press("y").contains("20 of 20 sealed")
}

test "if h can't be saved, the screen doesn't say that anything is held" {
  var window = Window.before_first_list(empty_sheet())
  _ = window.press("z0\r1\r\r")
  io.save("sheet.json", io.read_text("sheet.json").replace("DH-7", "DH-8"))
  screen = window.press("2{last_row}ah")
  expect screen.contains("Can't save: sheet.json has changed. Quit, and open the hole again.")
  expect screen.contains("0 of 4 sealed") and not screen.contains("Held")
}

test "checks that are held as a hole is logged end up scattered" {
  set_time_limit(120s)
  expect_scattered_checks(seed => {
    io.remove("sheet.json")
    var window = Window.after_first_list(basalt_hole(seed))
    for (top, bottom) in [(0, 1), (1, 18), (18, 34)] {
      _ = window.press("z{top}\r{bottom}\r\r")
      _ = window.hold()
    }

    window.sheet()
  })
}

test "however short the zones are, held checks fall where they would if sealed at the end" (
  seed: u32,
) {
  var rng = random.new(seed), window = small_block_window(edit rng, seed), top = 0
  for _ in 0..6 {
    bottom = top + 1 + rng.below(3)
    _ = window.press("z{top}\r{bottom}\r\r")
    _ = window.hold()
    top = bottom
  }

  held = window.sheet()
  at_once = Sheet.new(Record { ..held.record, sealed: [] })
  expect held.bags.map(bag => (bag.number, bag.kind()))
    == at_once.bags.map(bag => (bag.number, bag.kind()))
  expect held.record.sealed == held.bags.filter(bag => not is_check_in_short_block(held, bag))
}

test "a key warns just when it would seal a check in a block that isn't full" (seed: u32) {
  var rng = random.new(seed), window = small_block_window(edit rng, seed)
  for step in 0..8 {
    // Deleting a zone can leave short blocks in the middle of a hole.
    is_deleted = step > 0 and rng.below(3) == 0
    _ = window.press(
      if is_deleted { "1dy2" } else { "z{step * 5}\r{step * 5 + 1 + rng.below(5)}\r\r2" }
    )
    before = window.sheet()
    bag = rng.choice(before.bags) else continue
    window.state.selection.select(before.bags.find(bag) else panic("it's one of them"))

    is_single = rng.below(2) == 0
    all_sealed = before.after(:seal(if is_single { bag.number } else { 1 }, bag.number))
    early = all_sealed.record.sealed.filter(
      each => not before.record.sealed.has(each) and is_check_in_short_block(before, each)
    )
    screen = window.press(if is_single { "s" } else { "a" })
    expect screen.contains(bunch_warning) == (early != [])
    expect screen.contains("h hold") == (early != [] and not is_single)

    if screen.contains("h hold") and rng.below(3) > 0 {
      notice = window.press("h").cut_text("Held").1 else panic("it doesn't say what's held")
      named = notice.cut_text("open").0.words().filter_map(word => word.trim_suffix(",").to_int())
      expect named == early.map(each => Int(each.number))
      expect window.sheet().record.sealed
        == all_sealed.record.sealed.filter(each => not early.has(each))
    } else {
      _ = window.press("y")
      expect window.sheet() == all_sealed
    }

    expect window.sheet().bags == before.bags
  }
}
