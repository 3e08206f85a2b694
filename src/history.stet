// The changes that have been made to the log since the hole was opened, and how to take each back.
import ./depth { Span }
import ./log { Entry, Layer, Log, Track }
import ./sheet { Change }

// What a change did to the log.
pub type Step =
  | added(layer: Layer, entry: Entry)
  | edited(layer: Layer, before: Entry, after: Entry)
  | deleted(layer: Layer, entry: Entry)

fn entry_with(track: Track, span: Span?) -> Entry? {
  track.entries.first_where(entry => entry.span == span)
}

// Returns none if the change leaves this log the same.
fn step_of(log: Log, change: Change) -> Step? {
  match change {
    :put_entry(layer, replaced, entry) => {
      before = entry_with(log.track(layer), replaced) else return :added(layer, entry)
      if before == entry { none } else { :edited(layer, before, entry) }
    }
    :remove_entry(layer, span) => :deleted(layer, try entry_with(log.track(layer), span))
    :set_up(_) | :seal(_, _) | :reopen(_) | :ship(_, _) | :cancel(_) => none
  }
}

// Taking back is an ordinary change, so it can't harm a sealed bag any more than an edit can.
pub fn Step.reversal(self) -> Change {
  match self {
    :added(layer, entry) => :remove_entry(layer, entry.span)
    :edited(layer, before, after) => :put_entry(layer, after.span, before)
    :deleted(layer, entry) => :put_entry(layer, none, entry)
  }
}

// The steps that haven't been taken back, oldest first.
pub type History { steps: List<Step> = [] }

pub fn History.new() -> History { History {} }

pub fn History.latest(self) -> Step? { @steps.last() }

// Remembers a change that has been made, if it altered the log.
pub fn History.remember(edit self, before: Log, change: Change) {
  if step_of(before, change) is some(step) { @steps.push(step) }
}

pub fn History.forget_latest(edit self) { _ = @steps.pop() }
