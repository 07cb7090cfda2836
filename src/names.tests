test "an aircraft has one spelling" {
  expect Aircraft.read("g-euPt") is some(aircraft) and "{aircraft}" == "G-EUPT"
  expect Aircraft.read("n123ab") == Aircraft.read("N123AB")
  expect Aircraft.read(each("", "N 1", "N1\n", "Ñ1")) is none
}

test "a name or a reason is one line" {
  expect Words.of("Zoë O'Neil") is not none
  expect Words.of(each("", "  ", "Ann\nTotal 0.0 L", "\u{1b}[2J")) is none
}

test "an id reads back as itself, and as no other kind" (id: TicketId) {
  expect TicketId.read("{id}") == id
  expect TicketId.read("{id}".lower_ascii()) == id
  expect DifferenceId.read("{id}") is none and CheckId.read("{id}") is none
}

test "each kind of id has its letter" {
  expect DifferenceId.read("B-D12") == DifferenceId { hose: :b, number: 12 }
  expect CheckId.read("a-c1") == CheckId { hose: :a, number: 1 }
  expect TicketId.read(each("", "A", "A-T", "A-T0", "C-T1", "A-T-1", "A-T99999999999999999999"))
    is none
}

test "a flight is spelled like a registration" {
  expect Flight.read("lh400") is some(flight) and "{flight}" == "LH400"
  expect Flight.read(each("", "LH 400", "LH400\n")) is none
}

test "a receipt's id has no hose" {
  expect ReceiptId.read(each("R12", "r12")) == ReceiptId { number: 12 }
  expect ReceiptId.read(each("", "R", "1", "R0", "R-1", "A-R1", "R99999999999999999999")) is none
}
