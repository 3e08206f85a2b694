// What the user is asked before an action, and what each answer does.
import ./bags { Bag }
import ./history { Step }
import ./notices { Notice, bunch_warning }
import ./sheet { Change, Sheet }
import ./shipments { Shipment }
import ./shown_sheet { LogRow }

// `take_back` reverses the latest change to the log.
pub type Action = make(Change) | take_back

// A key that answers a question. `notice` is shown once its action has been carried out.
pub data Answer { key: Char, help: Text, action: Action, notice: Notice? = none }

// An action that could do harm by accident waits for an answer. No is always one, so it isn't
// listed.
pub data Question { title: Text, text: Text, answers: List<Answer> }

// If there's nothing to ask, a notice says why.
pub type Prompt = ask(Question) | tell(Notice)

fn yes(take action: Action) -> Answer { Answer { key: 'y', help: "yes", action } }

pub fn delete(row: LogRow) -> Prompt {
  :ask(Question {
    title: "Delete this {row.layer.title}?",
    text: "{row.entry.span.text()}  {row.entry.note}",
    answers: [yes(:make(:remove_entry(row.layer, row.entry.span)))],
  })
}

pub fn take_back(latest: Step?) -> Prompt {
  step = latest else return :tell(Notice { text: "There's nothing to take back." })
  (subject, text): (Text, Text) = match step {
    :added(layer, entry) => ("added {layer.title} at {entry.span.text()}", "It will be removed.")
    :edited(layer, before, after) => (
      "edited {layer.title} at {after.span.text()}",
      "It will go back to {before.span.text()}  {before.note}",
    )
    :deleted(layer, entry) => (
      "deleted {layer.title} at {entry.span.text()}",
      "It will come back as {entry.span.text()}  {entry.note}",
    )
  }

  :ask(Question { title: "Take back the {subject}?", text, answers: [yes(:take_back)] })
}

pub fn seal_through(last: Bag, current: Sheet) -> Prompt {
  to_seal = current.bags_to_seal(1, last.number)
  if to_seal.is_empty() {
    return :tell(Notice { text: "Every bag up to {last.number} is already sealed." })
  }

  (lowest, highest) = (to_seal[0].number, to_seal[to_seal.size - 1].number)
  var question = Question {
    title: "Seal {to_seal.size.with_noun("bag", "bags")}?",
    text: "The first is {lowest}, and the last is {highest}.",
    answers: [yes(:make(:seal(1, last.number)))],
  }

  checks = to_seal.filter(bag => current.is_early_check(bag)).map(bag => bag.number)
  if not checks.is_empty() {
    count = checks.size.with_noun("check", "checks")
    question.text += "\nThat includes {count} whose block isn't full.\n{bunch_warning}"
      + "\nPress h to hold the {count} open, and seal the rest."
    question.answers.push(Answer {
      key: 'h',
      help: "hold",
      action: :make(:seal_and_hold(1, last.number)),
      notice: notices.held(checks),
    })
  }

  :ask(question)
}

pub fn reopen(bag: Bag, current: Sheet) -> Prompt {
  if current.refusal_to_reopen(bag.number) is some(refusal) {
    return :tell(notices.problem(refusal.message()))
  }

  reopened = current.record.sealed.filter(each => sheet.is_reopened_with(each, bag.number))
  if reopened.is_empty() {
    return :tell(Notice { text: "Bag {bag.number} isn't sealed." })
  }

  :ask(Question {
    title: "Reopen {reopened.map(each => "{each.number}").join(" and ")}?",
    text: "An open bag's number can go to another sample. Don't reopen one that has been sent.",
    answers: [yes(:make(:reopen(bag.number)))],
  })
}

pub fn cancel(shipment: Shipment) -> Prompt {
  if shipment.is_canceled {
    return :tell(Notice { text: "Shipment {shipment.number} is already canceled." })
  }

  :ask(Question {
    title: "Cancel shipment {shipment.number}?",
    text: "Its {shipment.bags.size} bags will be merely sealed again.\n"
      + "Open bags may be renumbered.\nDon't cancel a shipment that has left.",
    answers: [yes(:make(:cancel(shipment.number)))],
  })
}
