// The truckloads of bags that have gone to a laboratory.
import time
import ./bags { Bag, Number }
import ./blocks { is_in_complete_block, share_block }
import ./numbering { Numbering }

pub type ShipmentNumber = Int where it >= 1

type BagNumbers = List<Number>
  where it.size > 0 and every i in 1..it.size { it[i - 1] < it[i] },
    "must have some bags, in order of number"

// `hole` is the name at the time of shipping. A shipment has only its bags' numbers, so nothing
// that's made from it can tell the laboratory what they hold.
pub data Shipment {
  number: ShipmentNumber,
  hole: Text,
  laboratory: Text,
  date: time.Date,
  bags: BagNumbers,
  is_canceled: Bool = false,
}

// The shipment of each bag that's in one which isn't canceled.
pub type Sent = Map<Number, ShipmentNumber>

pub spec fn Shipment.carries(self, bag: Number) -> Bool { not @is_canceled and @bags.has(bag) }

// Whether the shipment with this number has the bag, and isn't canceled.
pub spec fn is_sent_in(number: Int, bag: Number, shipments: [Shipment]) -> Bool {
  any shipment in shipments { shipment.number == number and shipment.carries(bag) }
}

pub spec fn is_sent(bag: Number, shipments: [Shipment]) -> Bool {
  any shipment in shipments { shipment.carries(bag) }
}

pub spec fn are_numbered_in_order(shipments: [Shipment]) -> Bool {
  every i in 0..shipments.size { shipments[i].number == i + 1 }
}

pub spec fn share_no_bag(shipments: [Shipment]) -> Bool {
  every j in 0..shipments.size {
    every i in 0..j {
      every bag: Number {
        not (shipments[i].carries(bag) and shipments[j].carries(bag))
      }
    }
  }
}

// Whether `sent` has just the bags that these shipments carry, each with the right one.
pub spec fn is_index_of(sent: Sent, shipments: [Shipment]) -> Bool {
  (every bag: Number { sent.has(bag) == is_sent(bag, shipments) }) and every shipment in shipments {
    every bag: Number { shipment.carries(bag) == (sent.get(bag) == shipment.number) }
  }
}

pub spec fn carry_only(shipments: [Shipment], bags: [Bag]) -> Bool {
  every number: Number {
    if is_sent(number, shipments) {
      any bag in bags { bag.number == number }
    }
  }
}

// Whether each bag that's sent went with all of its block, which has a sample and all three checks.
pub spec fn carry_whole_blocks(shipments: [Shipment], bags: [Bag], numbering: Numbering) -> Bool {
  every shipment in shipments {
    every bag in bags {
      if shipment.carries(bag.number) {
        is_in_complete_block(bag, bags, numbering) and every other in bags {
          if share_block(bag, other, numbering) { shipment.carries(other.number) }
        }
      }
    }
  }
}

pub spec fn are_consistent(shipments: [Shipment], sealed: [Bag], numbering: Numbering) -> Bool {
  are_numbered_in_order(shipments)
    and share_no_bag(shipments)
    and carry_only(shipments, sealed)
    and carry_whole_blocks(shipments, sealed, numbering)
}

// Only a file that was edited by hand has these.
pub type Contradiction =
  | misnumbered(shipment: ShipmentNumber)
  | sent_twice(bag: Number)
  | not_sealed(bag: Number)
  | split_block(bag: Number)
  | incomplete_block(bag: Number)

pub fn Contradiction.message(self) -> Text {
  match self {
    :misnumbered(shipment) => "Shipment {shipment} is out of order."
    :sent_twice(bag) => "Bag {bag} is in two shipments."
    :not_sealed(bag) => "Bag {bag} is in a shipment, but isn't sealed."
    :split_block(bag) => "Only part of the block of bag {bag} is in its shipment."
    :incomplete_block(bag) => "The block of bag {bag} was sent without a sample or a check."
  }
}

fn sent_bags(shipments: [Shipment]) -> Sent {
  claim succeeds == (are_numbered_in_order(shipments) and share_no_bag(shipments))
  claim if succeeds { is_index_of(result, shipments) }

  var sent = Sent()
  for at, shipment in shipments {
    invariant are_numbered_in_order(shipments[..at]) and share_no_bag(shipments[..at])
    invariant is_index_of(sent, shipments[..at])

    if shipment.number != at + 1 { fail Contradiction.misnumbered(shipment.number) }
    if shipment.is_canceled { continue }
    spec earlier = sent
    for done, number in shipment.bags {
      invariant every bag: Number {
        if shipment.bags[..done].has(bag) {
          sent.get(bag) == shipment.number and not earlier.has(bag)
        } else {
          sent.get(bag) == earlier.get(bag)
        }
      }

      if sent.put(number, shipment.number) is not none { fail Contradiction.sent_twice(number) }
    }
  }

  sent
}

spec fn is_whole_or_unsent(block: [Bag], sent: Sent) -> Bool {
  every bag in block {
    if sent.has(bag.number) {
      blocks.has_every_kind(block)
        and every other in block { sent.get(other.number) == sent.get(bag.number) }
    }
  }
}

fn check_block(block: [Bag], sent: Sent) {
  claim succeeds == is_whole_or_unsent(block, sent)

  gone = block.first_where(bag => sent.has(bag.number)) else return
  shipment = sent.get(gone.number)
  if block.any(bag => sent.get(bag.number) != shipment) {
    fail Contradiction.split_block(gone.number)
  }

  if not blocks.is_complete(block) { fail Contradiction.incomplete_block(gone.number) }
}

spec fn went_with_block(bag: Bag, sent: Sent, sealed: [Bag], numbering: Numbering) -> Bool {
  not sent.has(bag.number)
    or (is_in_complete_block(bag, sealed, numbering) and every other in sealed {
      if share_block(bag, other, numbering) { sent.get(other.number) == sent.get(bag.number) }
    })
}

proof fn block_decides(block: [Bag], sent: Sent, sealed: [Bag], numbering: Numbering) {
  require blocks.is_block_of(block, sealed, numbering)
  claim is_whole_or_unsent(block, sent)
    == every bag in block { went_with_block(bag, sent, sealed, numbering) }

  prove every bag in block {
    blocks.has_every_kind(block) == is_in_complete_block(bag, sealed, numbering)
  }
}

// Returns the bags that are sent, or fails if the shipments contradict each other or `sealed`.
pub fn check(shipments: [Shipment], sealed: [Bag], numbering: Numbering) -> Sent {
  proved require bags.is_ascending(sealed)
  claim succeeds == are_consistent(shipments, sealed, numbering)
  claim if succeeds { is_index_of(result, shipments) }

  sent = sent_bags(shipments)
  for number, _ in sent {
    if bags.find_bag(sealed, number) is none { fail Contradiction.not_sealed(number) }
  }

  for block in blocks.divide(sealed, numbering) {
    proof block_decides(block, sent, sealed, numbering)
    check_block(block, sent)
  }

  prove every bag in sealed { went_with_block(bag, sent, sealed, numbering) }
  sent
}

// Adding or removing bags in the blocks that aren't sent leaves the sent ones whole.
pub proof fn blocks_stay_whole(
  shipments: [Shipment],
  before: [Bag],
  after: [Bag],
  numbering: Numbering,
) {
  require carry_whole_blocks(shipments, before, numbering)
  require every bag in before {
    if is_sent(bag.number, shipments) { after.has(bag) }
  }

  require every bag in after {
    if is_sent(bag.number, shipments) {
      before.has(bag) and every other in after {
        if share_block(bag, other, numbering) { before.has(other) }
      }
    }
  }

  claim carry_whole_blocks(shipments, after, numbering)
}
