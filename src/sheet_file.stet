// Reads and saves a hole's sheet.json.
import io
import json { Json }
import ./bags { Bag, Kind }
import ./list_writer { byte_order_mark }
import ./log { Log }
import ./numbering { Numbering }
import ./sheet { Record, Sheet }
import ./shipments { Shipment }
import ./stretch { Limits }

pub const sheet_name = "sheet.json"

pub fn path_of(folder: Path, name: Str) -> Path { "{folder}/{name}" }

// What the file holds: a Record, and whether the hole's first list is recorded (see `FirstList`).
// The fields are written out, since `format.Flat` is slower to read, and names other mistakes
// first.
data SavedSheet {
  hole: Text,
  limits: Limits = Limits {},
  numbering: Numbering,
  log: Log = Log {},
  sealed: List<Bag> = [],
  shipments: List<Shipment> = [],
  // The default is for the sheets that earlier versions saved.
  has_written_list: Bool = true,
}

SavedSheet is Json { is_saved = true }

// The saved sheet has a name that this version doesn't know. `path` says where.
pub data NewerSheet { path: Text }

pub NewerSheet is Shown {
  fn text(self) -> Text {
    "a newer version may have saved {sheet_name}. Quit, and open the hole in that version."
  }
}

// `decode_saved` doesn't say whether this is why it failed, so the text is read again, by a reader
// that does. That has to accept just the same text, or it could stop somewhere else. So it's as
// strict, and isn't shown the byte order mark that an editor may add, which `decode_saved` skips.
fn has_unknown_field(saved: [u8]) -> Bool {
  text = saved.utf8() else return false
  _ = json.decode_known<SavedSheet>(
    text.trim_prefix(byte_order_mark),
    :known,
    accepts_quoted_numbers: false,
    accepts_null_as_empty: false,
  ) catch stop {
    return stop.unknown
  }

  false
}

// Whether the error is about what kind of thing a bag holds, and not about its depths or original.
// Only its path tells those apart, by the name after `contents`:
//   sealed[0].contents               an unknown kind that's a bare word, as "blank" is
//   sealed[0].contents.pulp          an unknown kind that has values
//   sealed[0].contents.core.from_cm  a known kind with a wrong depth
//   sealed[0].contents.duplicate[0]  a known kind with a wrong original
fn is_unknown_kind(problem: json.Error) -> Bool {
  inside = problem.path.cut_text(".contents").1 else return false
  name = inside.trim_prefix(".").cut('.').0.cut('[').0
  problem.cause is :invalid and problem.has_wrong_form() and Kind.from_name(name) is none
}

// Returns the record, and whether the file says that the hole has written a list.
pub fn read_saved(folder: Path) -> (Record, Bool)? {
  text = io.read(path_of(folder, sheet_name)) catch io.Error { reason: :missing, .. } {
    return none
  }

  saved = json.decode_saved<SavedSheet>(text) catch e {
    if is_unknown_kind(e) or has_unknown_field(text) { fail NewerSheet { path: e.path } }
    fail e
  }

  SavedSheet { hole, limits, numbering, log, sealed, shipments, has_written_list } = take saved
  (Record { hole, limits, numbering, log, sealed, shipments }, has_written_list)
}

pub table Conflict | advice: Str {
  changed          | "has changed. Quit, and open the hole again."
  damaged          | "is damaged. Move it away, and then make a change here to save this copy."
}

pub Conflict is Shown {
  fn text(self) -> Text { "{sheet_name} {@advice}" }
}

pub type Presence = present | missing

// Fails if the folder has any sheet but this one. The lock doesn't keep out a program that syncs or
// restores the folder, and the sheet that it brings may have more bags sealed.
pub fn check_unchanged(folder: Path, shown: Sheet, has_written_list: Bool) -> Presence {
  saved = read_saved(folder) catch json.Error(_) { fail Conflict.damaged }
  (record, says_written) = saved else return :missing
  if record != shown.record or says_written != has_written_list { fail Conflict.changed }
  :present
}

// Building a SavedSheet would copy every sealed bag, so this adds to the record's own JSON.
pub fn saved_text(current: Sheet, has_written_list: Bool) -> Text {
  var text = json.encode(current.record)
  _ = text.pop()  // the closing brace
  text.add(",\"has_written_list\":{has_written_list}}")
  json.pretty(text) + "\n"
}

pub spec fn was_saved(folder: Path, name: Str) -> Bool {
  any io.save(path, _, is_durable) returned _ {
    identical(path, path_of(folder, name)) and is_durable
  }
}

pub fn save(folder: Path, current: Sheet, has_written_list: Bool) {
  claim never uses files except [io.save]
  claim before io.save(path, saved, _) {
    identical(path, path_of(folder, "sheet.json"))
      and saved == saved_text(current, has_written_list).bytes
  }

  claim if succeeds { was_saved(folder, "sheet.json") }

  io.save(path_of(folder, sheet_name), saved_text(current, has_written_list))
}

// Whether the file has this sheet, or can't be read to find out.
pub fn may_hold(folder: Path, current: Sheet, has_written_list: Bool) -> Bool {
  text = io.read(path_of(folder, sheet_name)) catch e { return e.reason is not :missing }
  text == saved_text(current, has_written_list).bytes
}
