import ./bags { Kind }
import ./depth { Span }
import ./fixtures { basalt_hole, day, new_entry }
import ./sheet { Record, Sheet }

// Has the blocks 1001 to 1020 and 1021 to 1031.
fn sealed_hole() -> Sheet {
  basalt_hole(5).after(new_entry(:zone, 0, 2500)).after(:seal(1, 1031))
}

fn shipment(number: ShipmentNumber, first: Number, last: Number) -> Shipment {
  numbers = List.filled_by(last - first + 1, at => Number(first + at))
  Shipment { number, hole: "DH-7", laboratory: "Assay North", date: day(7), bags: numbers }
}

fn canceled(take earlier: Shipment) -> Shipment { Shipment { ..earlier, is_canceled: true } }

fn with_shipments(take shipments: List<Shipment>) -> Sheet {
  Sheet.new(Record { ..sealed_hole().record, shipments })
}

fn message_about(shipments: List<Shipment>) -> Text? {
  _ = with_shipments(shipments) catch refusal { return refusal.message() }
  none
}

test "a saved sheet says which shipment has each bag" {
  current = with_shipments([canceled(shipment(1, 1001, 1031)), shipment(2, 1021, 1031)])
  expect [1001, 1020, 1021, 1031].map(number => current.sent.get(number)) == [none, none, 2, 2]
  expect current.bags == sealed_hole().bags
}

test "a canceled shipment's bags may have become anything" {
  expect with_shipments([canceled(shipment(1, 7, 9))]).sent.is_empty()
}

test "shipments that contradict each other or the bags are refused" {
  (first, second) = (shipment(1, 1001, 1020), shipment(2, 1021, 1031))
  for (shipments, reason) in [
    ([first, canceled(first)], "Shipment 1 is out of order."),
    ([second, first], "Shipment 2 is out of order."),
    ([first, shipment(2, 1001, 1031)], "Bag 1001 is in two shipments."),
    ([first, shipment(2, 1021, 1032)], "Bag 1032 is in a shipment, but isn't sealed."),
    ([first, shipment(2, 1022, 1031)], "Only part of the block of bag 1022 is in its shipment."),
    (
      [shipment(1, 1001, 1021), shipment(2, 1022, 1031)],
      "Only part of the block of bag 1021 is in its shipment.",
    ),
  ] {
    expect message_about(shipments) == reason
  }
}

test "a block that was sent without a sample or one of its checks is refused" {
  kind = each(Kind.all)
  var record = sealed_hole().record
  record.sealed.retain(bag => {
    bag.number <= 1020 and bag.kind() != kind and not (kind is :core and bag.kind() is :duplicate)
  })

  record.shipments = [Shipment { ..shipment(1, 1, 1), bags: record.sealed.map(bag => bag.number) }]
  expect Sheet.new(record) fails :contradiction(:incomplete_block(_))
}

test "later samples pass over a sent block's unused numbers, and get their own checks" {
  later = with_shipments([shipment(1, 1001, 1031)]).after(new_entry(:zone, 3000, 3900))
  expect later.bags[..31] == sealed_hole().bags
  expect later.bags[31..].map(bag => Int(bag.number)) == List.filled_by(12, at => 1041 + at)
  expect later.bags[31..].count(bag => bag.kind() is :core) == 9
    and blocks.is_complete(later.bags[31..])
}

test "a sent bag can't be reopened, and one that's merely sealed can" {
  current = with_shipments([canceled(shipment(1, 1001, 1031)), shipment(2, 1021, 1031)])
  sent = each(current.bags[20..]).number
  expect current.after(:reopen(sent)) fails :reopens_sent(sent, 2)
  expect not current.after(:reopen(1020)).is_sealed(1020)
}

test "an edit that would spoil a sent bag names that one, and not one that's merely sealed" {
  current = with_shipments([shipment(1, 1021, 1031)])
  expect current.after(new_entry(:lost, 0, 2500)) fails :spoils_sent(_, _, :lost_core, 1)
  expect current.after(new_entry(:lost, 0, 100)) fails :spoils_sealed(_, _, :lost_core)
}

test "a sample can't be reopened if a file has its duplicate in a sent block" {
  (upper, lower) = (Span { from: 0, to: 100 }, Span { from: 100, to: 200 })
  sealed = [
    Bag { number: 1001, contents: :core(upper) },
    Bag { number: 1021, contents: :core(lower) },
    Bag { number: 1022, contents: :duplicate(1001, upper) },
    Bag { number: 1023, contents: :blank },
    Bag { number: 1024, contents: :reference },
  ]

  edited = Record { ..basalt_hole(5).record, sealed, shipments: [shipment(1, 1021, 1024)] }
  expect Sheet.new(edited).after(:reopen(1001)) fails :reopens_sent(1022, 1)
}
