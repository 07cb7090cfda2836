// The names and numbers that the crew types and that tickets print.
import unicode

// Which of the truck's two hoses.
pub table Hose | letter: Str {
  a            | "A"
  b            | "B"
}

pub fn Hose.other(self) -> Hose {
  if self is :a { :b } else { :a }
}

pub Hose is Shown, FromText {
  misfit = "must be A or B"
  fn text(self) -> Text { @letter }
  fn read(text: Str) -> Hose? { Hose.from_name(text.lower_ascii()) }
}

// A registration, in capitals, so that one aircraft has one spelling.
pub type Aircraft { registration: Text }
  claim @registration.size > 0
    and every c in @registration.bytes { c is 'A'..='Z' | '0'..='9' | '-' }

pub Aircraft is Equal

pub Aircraft is Shown, FromText {
  misfit = "must be a registration of letters, digits and hyphens"
  fn text(self) -> Text { @registration }

  fn read(text: Str) -> Aircraft? {
    fits = text.bytes.all(c => c.is_letter() or c.is_digit() or c == '-')
    if fits and not text.is_empty() { Aircraft { registration: text.upper_ascii() } } else { none }
  }
}

// A flight number, which is spelled like a registration.
pub type Flight { spelling: Aircraft }

pub Flight is Equal

pub Flight is Shown, FromText {
  misfit = "must be a flight number of letters, digits and hyphens"
  fn text(self) -> Text { @spelling.text() }
  fn read(text: Str) -> Flight? { Flight { spelling: try Aircraft.read(text) } }
}

// A person's name or a reason. It's one line, so it can't forge another line of a ticket.
pub type Words = Text where is_one_line(it), "must be one line that isn't blank"

fn is_one_line(text: Str) -> Bool {
  not unicode.trim(text).is_empty() and not text.char_list().any(c => c.is_unsafe_to_print())
}

// Who gives an order. The books keep it as Words, since an earlier release took any of those.
pub type Name = Words where shows_someone(it), "must have a visible letter or digit"

pub fn shows_someone(name: Str) -> Bool {
  name.char_list().any(c => (unicode.is_letter(c) or unicode.is_digit(c)) and not is_blank(c))
}

// Unicode counts Hangul's fillers and two blank hieroglyphs as letters.
fn is_blank(c: Char) -> Bool {
  unicode.is_default_ignorable(c) or c is '\u{13441}' | '\u{13442}'
}

// Each hose numbers its own tickets, differences and checks, from 1.
pub type Number = Size where it >= 1

pub data TicketId { hose: Hose, number: Number }
pub data DifferenceId { hose: Hose, number: Number }
pub data CheckId { hose: Hose, number: Number }

pub TicketId is Shown, FromText {
  misfit = "must be a ticket, such as A-T1"
  fn text(self) -> Text { "{@hose}-T{@number}" }

  fn read(text: Str) -> TicketId? {
    (hose, number) = try read_id(text, "T")
    TicketId { hose, number }
  }
}

pub DifferenceId is Shown, FromText {
  misfit = "must be a difference, such as A-D1"
  fn text(self) -> Text { "{@hose}-D{@number}" }

  fn read(text: Str) -> DifferenceId? {
    (hose, number) = try read_id(text, "D")
    DifferenceId { hose, number }
  }
}

pub CheckId is Shown, FromText {
  misfit = "must be a counter check, such as A-C1"
  fn text(self) -> Text { "{@hose}-C{@number}" }

  fn read(text: Str) -> CheckId? {
    (hose, number) = try read_id(text, "C")
    CheckId { hose, number }
  }
}

// The truck numbers its receipts, whatever their hoses.
pub data ReceiptId { number: Number }

pub ReceiptId is Shown, FromText {
  misfit = "must be a receipt, such as R1"
  fn text(self) -> Text { "R{@number}" }

  fn read(text: Str) -> ReceiptId? {
    capitals = text.upper_ascii()
    digits = try capitals.strip_prefix("R")
    ReceiptId { number: try Number.of(try digits.parse_digits(10)) }
  }
}

// What `ticket` can print again.
pub type PaperId = ticket(TicketId) | receipt(ReceiptId)

pub PaperId is Shown, FromText {
  misfit = "must be a ticket or a receipt, such as A-T1 or R1"

  fn text(self) -> Text {
    match self {
      :ticket(id) => id.text()
      :receipt(id) => id.text()
    }
  }

  fn read(text: Str) -> PaperId? {
    if TicketId.read(text) is some(id) { :ticket(id) } else { :receipt(try ReceiptId.read(text)) }
  }
}

fn read_id(text: Str, kind: Str) -> (Hose, Number)? {
  capitals = text.upper_ascii()
  (letter, some(rest)) = capitals.cut('-') else return none
  digits = try rest.strip_prefix(kind)
  (try Hose.read(letter), try Number.of(try digits.parse_digits(10)))
}

// The journal saves each of these as its text.
claim every hose: Hose { Hose.read(hose.text()) == hose }
claim every aircraft: Aircraft { Aircraft.read(aircraft.text()) == aircraft }
claim every id: TicketId { TicketId.read(id.text()) == id }
claim every id: DifferenceId { DifferenceId.read(id.text()) == id }
claim every id: CheckId { CheckId.read(id.text()) == id }
claim every id: ReceiptId { ReceiptId.read(id.text()) == id }
claim every flight: Flight { Flight.read(flight.text()) == flight }
