// The changes that have been made to the log since the hole was opened, and how to take each back.
import ./changes { is_log_as_asked, would_log_twice }
import ./depth { Span }
import ./log { Entry, Layer, Log, Track }
import ./sheet { Change, Sheet }

// What a change did to the log.
pub type Step =
  | added(layer: Layer, entry: Entry)
  | edited(layer: Layer, before: Entry, after: Entry)
  | deleted(layer: Layer, entry: Entry)

fn entry_with(track: Track, span: Span?) -> Entry? {
  claim every entry: Entry {
    (result == entry) == (track.entries.has(entry) and entry.span == span)
  }

  track.entries.first_where(entry => entry.span == span)
}

// Returns none if the change leaves this log the same.
fn step_of(log: Log, change: Change) -> Step? {
  match change {
    :put_entry(layer, replaced, entry) => {
      before = entry_with(log.track(layer), replaced) else return :added(layer, entry)
      if before == entry { none } else { :edited(layer, before, entry) }
    }
    :remove_entry(layer, span) => :deleted(layer, try entry_with(log.track(layer), span))
    :set_preferences(_)
      | :seal(_, _)
      | :seal_and_hold(_, _)
      | :reopen(_)
      | :ship(_, _)
      | :cancel(_) => none
  }
}

// Taking back is an ordinary change, so it can't harm a sealed bag any more than an edit can.
pub fn Step.reversal(self) -> Change {
  match self {
    :added(layer, entry) => :remove_entry(layer, entry.span)
    :edited(layer, before, after) => :put_entry(layer, after.span, before)
    :deleted(layer, entry) => :put_entry(layer, none, entry)
  }
}

proof fn reversal_undoes(before: Log, change: Change, after: Log) {
  require is_log_as_asked(before, change, after) and not would_log_twice(before, change)
  claim if step_of(before, change) is some(step) {
    is_log_as_asked(after, step.reversal(), before) and after != before
  } else {
    after == before
  }

  if step_of(before, change) is none { changes.change_decides_log(before, change, after, before) }
}

// A change that's taken straight back leaves the same record, which is all that the plan and the
// lists are made from.
pub proof fn straight_back_restores_sheet(
  before: Sheet,
  change: Change,
  changed: Sheet,
  step: Step,
  restored: Sheet,
) {
  require step_of(before.record.log, change) == step
  require identical(before.after(change), changed) catch _ { false }
  require identical(changed.after(step.reversal()), restored) catch _ { false }
  claim restored.record == before.record

  log = changed.record.log
  reversal_undoes(before.record.log, change, log)
  changes.change_decides_log(log, step.reversal(), before.record.log, restored.record.log)
}

pub type History {
  // The steps that haven't been taken back, oldest first.
  steps: List<Step>,
  // The log before each step, and then as it is now.
  pub readonly logs: ProofOnly<List<Log>>,
}
  claim @logs.size == @steps.size + 1
  claim every at, step in @steps { is_log_as_asked(@logs[at + 1], step.reversal(), @logs[at]) }

pub fn History.new(log: Log) -> History { History { steps: [], logs: proof_only([log]) } }

pub fn History.latest(self) -> Step? { @steps.last() }

// Remembers a change that has been made, if it altered the log.
pub fn History.remember(edit self, before: Log, change: Change, after: Log) {
  proved require @logs.last() == before
  proved require is_log_as_asked(before, change, after) and not would_log_twice(before, change)
  claim @logs == if after == before { old @logs } else { old @logs + [after] }

  proof reversal_undoes(before, change, after)
  @steps.push(step_of(before, change) else return)
  @logs = proof_only(@logs + [after])
}

// `restored` is the log that the latest step's reversal has made.
pub fn History.forget_latest(edit self, restored: Log) {
  proved require @latest() is some(step)
    and is_log_as_asked(@logs[@logs.size - 1], step.reversal(), restored)
  claim @logs == (old @logs)[..old @logs.size - 1] and @logs.last() == restored

  spec at = @steps.size - 1
  proof changes.change_decides_log(@logs[at + 1], @steps[at].reversal(), @logs[at], restored)
  _ = @steps.pop()
  @logs = proof_only(@logs[..at + 1])
}
