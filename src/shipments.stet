// The truckloads of bags that have gone to a laboratory.
import time
import ./bags { Bag, Kind, Number, Numbering }

pub type ShipmentNumber = Int where it >= 1

type BagNumbers = List<Number>
  where it.size > 0 and every i in 1..it.size { it[i - 1] < it[i] },
    "must have some bags, in order of number"

// `hole` is the name at the time of shipping. A shipment has only its bags' numbers, so nothing
// that's made from it can tell the laboratory what they hold.
pub data Shipment {
  number: ShipmentNumber,
  hole: Text,
  laboratory: Text,
  date: time.Date,
  bags: BagNumbers,
  is_canceled: Bool = false,
}

// The shipment of each bag that's in one which isn't canceled.
pub type Sent = Map<Number, ShipmentNumber>

// Whether the shipment with this number has the bag, and isn't canceled.
pub spec fn is_sent_in(number: Int, bag: Number, shipments: [Shipment]) -> Bool {
  any shipment in shipments {
    shipment.number == number and not shipment.is_canceled and shipment.bags.has(bag)
  }
}

// Only a file that was edited by hand has these.
pub type Contradiction =
  | misnumbered(shipment: ShipmentNumber)
  | sent_twice(bag: Number)
  | not_sealed(bag: Number)
  | split_block(bag: Number)
  | incomplete_block(bag: Number)

pub fn Contradiction.message(self) -> Text {
  match self {
    :misnumbered(shipment) => "Shipment {shipment} is out of order."
    :sent_twice(bag) => "Bag {bag} is in two shipments."
    :not_sealed(bag) => "Bag {bag} is in a shipment, but isn't sealed."
    :split_block(bag) => "Only part of the block of bag {bag} is in its shipment."
    :incomplete_block(bag) => "The block of bag {bag} was sent without a sample or a check."
  }
}

// Whether a block has a sample and all three checks.
pub fn is_complete(block: [Bag]) -> Bool {
  Kind.all.all(kind => block.any(bag => bag.kind() == kind))
}

fn sent_bags(shipments: [Shipment]) -> Sent {
  var sent = Sent()
  for at, shipment in shipments {
    if shipment.number != at + 1 { fail Contradiction.misnumbered(shipment.number) }
    if shipment.is_canceled { continue }
    for number in shipment.bags {
      if sent.put(number, shipment.number) is not none { fail Contradiction.sent_twice(number) }
    }
  }

  sent
}

fn check_block(block: [Bag], sent: Sent) {
  gone = block.first_where(bag => sent.has(bag.number)) else return
  shipment = sent.get(gone.number)
  if block.any(bag => sent.get(bag.number) != shipment) {
    fail Contradiction.split_block(gone.number)
  }

  if not is_complete(block) { fail Contradiction.incomplete_block(gone.number) }
}

// Returns the bags that are sent, or fails if the shipments contradict each other or `sealed`.
pub fn check(shipments: [Shipment], sealed: [Bag], numbering: Numbering) -> Sent {
  proved require bags.is_ascending(sealed)

  sent = sent_bags(shipments)
  for number, _ in sent {
    if bags.find_bag(sealed, number) is none { fail Contradiction.not_sealed(number) }
  }

  for block in bags.blocks(sealed, numbering) { check_block(block, sent) }

  sent
}
