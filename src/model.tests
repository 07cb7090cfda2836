// Compares the whole program with a plain model of the truck, which knows how much fuel really
// moved, and so nothing of counters, clocks or journals.
import server/scenarios { kill, power_loss, remove_file, run_command, wait, write_file }
import ./scenes/rig { crew, rows, switch_on, with_truck }

table Side | letter: Str | turn: Int | counts_per_liter: Int | liters_per_minute: Int {
  a        | "A"         | 100_000   | 10                    | 1200
  b        | "B"         | 10_000    | 1                     | 300
}

table Plane | registration: Str {
  n1        | "N1"
  n2        | "N2"
}

table Outage | time: Duration {
  brief      | 4m
  long       | 11m  // A delivery doesn't resume by itself.
  overnight  | 8h   // Either counter could have gone round.
}

type Amount = Int where 0 <= it <= 10

// Counts back from the newest of its kind, so that a step usually names a real one.
type Place = Int where 1 <= it <= 3

// A night has time for 5 on hose A, and 14 on B.
type Turns = Int where 1 <= it <= 15

type Answer = by_the_counter | turns_more(Turns) | a_liter_more | after_reset(Amount)

type Action =
  | start(Plane)
  | rename(Plane)
  | resume
  | finish
  | assign(Place, Plane, Amount?)
  | leave(Place)
  | settle(Place, Answer)
  | correct(ticket: Place, Plane?, Amount?)
  | raise(ticket: Place, Plane?, more: Amount?, from: Place)

// The density is in ten-thousandths.
data Asked {
  first: Pick,
  second: Pick? = none,
  third: Pick? = none,
  density: Density = 8020,
  has_flight: Bool = false,
  replaces: Place? = none,
}

type Pick = (Side, Place)
type Density = Int where 6000 <= it <= 9000

type Step =
  | flow(Side, Amount)
  | outage(Outage, hundreds: [Amount; 2], is_power_cut: Bool)
  | reset(Side)  // The count goes back by a liter.
  | order(Side, Action)
  | receipt(Asked)
  | close
  | wrap_up                               // Answers all that's open, and then closes the shift.
  | unplugged(meters: [Bool; 2], Ending)  // Those meters are dead for just that long.

type Ending = finish(Side) | wrap_up

type Steps = List<Step> where it.size <= 24

// `confirmed` has the numbers of the differences that it lists.
data Open { plane: Plane, liters: Int = 0, is_held: Bool = false, confirmed: List<Int> = [] }

data Paper {
  plane: Plane,
  liters: Int,
  confirmed: List<Int> = [],
  has_warning: Bool = false,
  corrected_by: Int? = none,
}

data Gap { least: Int, is_impossible: Bool, is_settled: Bool = false, written_off: Int = 0 }
data Stray { liters: Int, given_to: List<Plane> = [], is_left: Bool = false }

data Line {
  side: Side,
  dial: Int = -100,  // In liters, so that it soon rolls over.
  is_dead: Bool = false,
  moved: Int = 0,
  open: Open? = none,
  tickets: List<Paper> = [],
  strays: List<Stray> = [],
  checks: List<Gap> = [],
  growing: Int? = none,
  at_opening: [Int; 3] = [0; 3],
  earlier_checks: Size = 0,  // Those of closed shifts.
}

// A receipt. `printed` has its rows, without Issued, and `listed` its row of the summary.
data Slip {
  tickets: List<(Side, Int)>,
  printed: List<Text>,
  listed: Text,
  replaced_by: Int? = none,
}

data Model {
  lines: [Line; 2] = [Line { side: :a }, Line { side: :b }],
  summaries: List<Text> = [],  // As each was printed when its shift closed.
  slips: List<Slip> = [],
  earlier_slips: Size = 0,  // Those of closed shifts.
}

fn number_at(place: Place, size: Int) -> Int {
  if place <= size { size + 1 - place } else { 1 }
}

fn Gap.settle(edit self, liters: Int) {
  @is_settled = true
  if liters < @least and not @is_impossible { @written_off = @least - liters }
}

fn Stray.is_open(self) -> Bool { @liters > 0 and not @is_left }

fn Line.has_question(self) -> Bool {
  @checks.any(check => not check.is_settled) or @strays.any(stray => stray.is_open())
}

// The ticket that now has this one's fuel.
fn Line.newest(self, number: Int) -> Int {
  if @tickets[number - 1].corrected_by is some(later) { @newest(later) } else { number }
}

// The liters that have moved, are ticketed and are unexplained.
fn Line.totals(self) -> [Int; 3] {
  counting = @tickets.filter(paper => paper.corrected_by is none)
  [@moved, counting.sum(paper => paper.liters), @strays.sum(stray => stray.liters)]
}

fn Line.hold(edit self) {
  if edit @open is some(open) { open.is_held = true }
}

fn Line.flow(edit self, liters: Int) {
  @dial += liters
  @moved += liters
  if edit @open is some(open) and not open.is_held {
    open.liters += liters
  } else if liters > 0 {
    if @growing is none { @strays.push(Stray { liters: 0 }) }
    number = @growing else @strays.size
    @strays[number - 1].liters += liters
    @growing = number
  }
}

fn Line.lose_track(edit self, liters: Int) {
  @dial += liters
  @checks.push(Gap { least: liters.floor_mod(@side.turn), is_impossible: liters < 0 })
  @growing = none
  @hold()
}

fn Line.answered(edit self, number: Int) {
  if @growing == number { @growing = none }
}

fn Line.reissue(edit self, number: Int, plane: Plane?, liters: Int) {
  original = @tickets[number - 1]
  @tickets.push(Paper { ..original, plane: plane else original.plane, liters })
  @tickets[number - 1].corrected_by = @tickets.size
}

fn Line.lists(self, plane: Plane, difference: Int) -> Bool {
  counting = @tickets.filter(paper => paper.corrected_by is none and paper.plane == plane)
  counting.any(paper => paper.confirmed.has(difference))
    or (@open is some(open) and open.plane == plane and open.confirmed.has(difference))
}

fn Line.liters_for(self, check: Int, answer: Answer) -> Int {
  least = @checks.get(check - 1)?.least else 0
  match answer {
    :by_the_counter => least
    :turns_more(turns) => least + turns * @side.turn
    :a_liter_more => least + 1
    :after_reset(liters) => liters
  }
}

// Returns whether the recorder should accept the action.
fn Line.act(edit self, action: Action) -> Bool {
  match action {
    :start(plane) => {
      if @open is not none { return false }
      (@open, @growing) = (Open { plane }, none)
    }
    :rename(plane) => {
      edit open = @open else return false
      if open.plane == plane or not open.confirmed.is_empty() { return false }
      open.plane = plane
    }
    :resume => {
      edit open = @open else return false
      if not open.is_held { return false }
      open.is_held = false
      @growing = none
    }
    :finish => {
      open = @open.take() else return false
      @tickets.push(Paper {
        plane: open.plane,
        liters: open.liters,
        confirmed: open.confirmed,
        has_warning: @is_dead,
      })
    }
    :assign(place, plane, wanted) => {
      number = number_at(place, @strays.size)
      has_its_share = @lists(plane, number)
      edit stray = @strays.get(number - 1) else return false
      if wanted is none and @open?.plane != plane { return false }
      liters = wanted else stray.liters
      if liters == 0 or liters > stray.liters { return false }
      if stray.given_to.has(plane) and has_its_share { return false }
      stray.liters -= liters
      stray.given_to.push(plane)
      if edit @open is some(open) and open.plane == plane {
        open.liters += liters
        open.confirmed.push(number)
        if @growing == number and stray.liters == 0 { open.is_held = false }
      } else {
        @tickets.push(Paper { plane, liters, confirmed: [number] })
      }

      @answered(number)
    }
    :leave(place) => {
      number = number_at(place, @strays.size)
      edit stray = @strays.get(number - 1) else return false
      if not stray.is_open() { return false }
      stray.is_left = true
      @answered(number)
    }
    :settle(place, answer) => {
      number = number_at(place, @checks.size)
      if @checks.get(number - 1)?.is_settled != false or answer is :a_liter_more { return false }
      liters = @liters_for(number, answer)
      minutes = if @checks[number - 1].is_impossible { 0 } else { 8 * 60 }
      if answer is :turns_more(_) and liters > minutes * @side.liters_per_minute { return false }
      @checks[number - 1].settle(liters)
      @moved += liters
      if liters > 0 { @strays.push(Stray { liters }) }
    }
    :correct(place, plane, wanted) => {
      number = number_at(place, @tickets.size)
      paper = @tickets.get(number - 1) else return false
      liters = wanted else paper.liters
      if paper.corrected_by is not none or liters > paper.liters { return false }
      if liters == paper.liters and (plane else paper.plane) == paper.plane { return false }
      if liters < paper.liters {
        @strays.push(Stray { liters: paper.liters - liters, is_left: true })
      }

      @reissue(number, plane, liters)
    }
    :raise(place, plane, wanted, from) => {
      (number, source) = (number_at(place, @tickets.size), number_at(from, @strays.size))
      paper = @tickets.get(number - 1) else return false
      edit stray = @strays.get(source - 1) else return false
      more = wanted else return false
      if paper.corrected_by is not none or more == 0 or more > stray.liters { return false }
      stray.liters -= more
      @reissue(number, plane, paper.liters + more)
      @tickets[@tickets.size - 1].confirmed.push(source)
      @answered(source)
    }
  }

  true
}

fn option<T: Shown>(name: Str, given: T?) -> Text {
  if given is some(value) { " --{name} {value}" } else { "" }
}

fn Line.command(self, action: Action) -> Text {
  hose = @side.letter
  match action {
    :start(plane) => "start {hose} {plane}"
    :rename(plane) => "rename {hose} {plane}"
    :resume => "resume {hose}"
    :finish => "finish {hose}"
    :assign(place, plane, liters) =>
      "assign {hose}-D{number_at(place, @strays.size)} {plane} --by Ann" + option("liters", liters)
    :leave(place) => "leave {hose}-D{number_at(place, @strays.size)} --by Ann"
    :settle(place, answer) => {
      number = number_at(place, @checks.size)
      flag = if answer is :after_reset(_) { " --reset" } else { "" }
      "settle {hose}-C{number} --liters {@liters_for(number, answer)} --by Ann{flag}"
    }
    :correct(place, plane, liters) => @correction(place, plane, liters)
    :raise(place, plane, more, from) => {
      had = @tickets.get(number_at(place, @tickets.size) - 1)?.liters else 0
      @correction(place, plane, more.map(liters => had + liters))
        + " --from {hose}-D{number_at(from, @strays.size)}"
    }
  }
}

fn Line.correction(self, place: Place, plane: Plane?, liters: Int?) -> Text {
  "correct {@side.letter}-T{number_at(place, @tickets.size)} --reason x --by Ann"
    + option("aircraft", plane)
    + option("liters", liters)
}

fn Line.count(self) -> Int { @dial.floor_mod(@side.turn) * @side.counts_per_liter }

// How each line of `status` should begin, apart from its advice.
fn Line.headings(self) -> List<Text> {
  activity = match @open {
    none => "no delivery"
    some(open) if open.is_held => "{open.plane.registration} is ON HOLD at {open.liters}.0 L"
    some(open) => "fueling {open.plane.registration}, {open.liters}.0 L"
  }

  var lines: List<Text> = ["Hose {@side.letter} at count {@count()}: {activity}"]
  for at, check in @checks {
    if not check.is_settled {
      lines.push("  {@side.letter}-C{at + 1}: how much fuel moved")
    }
  }

  for at, stray in @strays {
    if stray.is_open() {
      lines.push("  {@side.letter}-D{at + 1}: where did {stray.liters}.0 L go?")
    }
  }

  lines
}

fn Model.show_counts(self) {
  for line in @lines {
    file = "meters/{line.side}"
    if line.is_dead { remove_file(file) } else { write_file(file, "{line.count()}\n") }
  }
}

// Takes the step both here and on the truck, and returns false if both refuse it.
fn Model.play(edit self, step: Step) -> Bool {
  match step {
    :flow(side, liters) => @lines[Int(side)].flow(liters)
    :reset(side) => @lines[Int(side)].lose_track(-1)
    :outage(outage, hundreds, is_power_cut) => {
      if is_power_cut { power_loss() } else { kill() }
      for edit line in @lines {
        liters = hundreds[Int(line.side)] * 100
        if outage is :long or liters > 0 { line.hold() }
        if outage is :overnight { line.lose_track(liters) } else { line.flow(liters) }
      }

      wait(outage.time)
      @show_counts()
      _ = switch_on()
    }
    :order(side, action) => return @order(side, action)
    :receipt(asked) => return @receipt(asked)
    :close => return @close()
    :wrap_up => {
      is_allowed = @wrap_up()
      expect is_allowed == @out_of_date().is_empty()
      if not is_allowed { return false }
    }
    :unplugged(meters, ending) => {
      for edit line in @lines { line.is_dead = meters[Int(line.side)] }
      @show_counts()
      is_allowed = match ending {
        :finish(side) => @order(side, :finish)
        :wrap_up => @wrap_up()
      }

      for edit line in @lines { line.is_dead = false }
      @show_counts()
      wait(2s)
      return is_allowed
    }
  }

  @show_counts()
  wait(2s)
  true
}

fn Model.order(edit self, side: Side, action: Action) -> Bool {
  edit line = @lines[Int(side)]
  result = run_command(line.command(action))
  is_allowed = line.act(action)
  expect result.exit_code == if is_allowed { 0 } else { 1 }

  newest = line.tickets.size
  is_corrected = is_allowed and action is :correct(_, _, _) | :raise(_, _, _, _)
  expect said_out_of_date(result.stderr) == if is_corrected { @holders(side, newest) } else { [] }
  is_allowed
}

fn said_out_of_date(text: Str) -> List<Int> {
  parts = text.split_text(" is out of date").list()
  parts[..parts.size - 1].map(part => part.cut_last('R').1?.to_int() else panic("it names none"))
}

fn Model.counting_slips(self, fits: fn(Slip) -> Bool) -> List<Int> {
  var numbers = List<Int>()
  for at, slip in @slips {
    if slip.replaced_by is none and fits(slip) { numbers.push(at + 1) }
  }

  numbers
}

// The receipts that count, and have the fuel of this ticket that counts.
fn Model.holders(self, side: Side, number: Int) -> List<Int> {
  @counting_slips(slip => slip.tickets.any(((on, listed)) => {
    on == side and @lines[Int(side)].newest(listed) == number
  }))
}

fn Model.out_of_date(self) -> List<Int> {
  @counting_slips(slip => slip.tickets.any(((side, listed)) => {
    @lines[Int(side)].newest(listed) != listed
  }))
}

fn Model.receipt(edit self, asked: Asked) -> Bool {
  picks = [asked.first] + [asked.second, asked.third].filter_map(pick => pick)
  tickets = picks.map(((side, place)) => (side, number_at(place, @lines[Int(side)].tickets.size)))
  replaced = asked.replaces.map(place => number_at(place, @slips.size))

  var command = "receipt --density 0.{asked.density} --by Ann"
  for (side, number) in tickets { command.add(" {side.letter}-T{number}") }
  if asked.has_flight { command.add(" --flight lh1") }
  if replaced is some(number) { command.add(" --replaces R{number} --reason x") }

  exit_code = @receipt_exit_code(tickets, replaced)
  expect run_command(command).exit_code == exit_code
  if exit_code != 0 { return false }

  @slips.push(@slip(tickets, asked, replaced))
  if replaced is some(number) { @slips[number - 1].replaced_by = @slips.size }
  true
}

fn Model.receipt_exit_code(self, tickets: [(Side, Int)], replaced: Int?) -> Int {
  if Set.of(tickets).size < tickets.size { return 2 }

  var planes = List<Plane>()
  for (side, number) in tickets {
    paper = @lines[Int(side)].tickets.get(number - 1) else return 1
    if paper.corrected_by is not none { return 1 }
    if @holders(side, number).any(holder => holder != replaced) { return 1 }
    planes.push_unique(paper.plane)
  }

  if planes.size > 1 { return 1 }
  if @lines.any(line => line.open?.plane == planes[0] or line.has_question()) { return 1 }
  if replaced is some(number) and not @counting_slips(_ => true).has(number) { return 1 }
  0
}

fn Model.slip(self, tickets: [(Side, Int)], asked: Asked, replaced: Int?) -> Slip {
  papers = tickets.map(((side, number)) => @lines[Int(side)].tickets[number - 1])
  (id, plane) = ("R{@slips.size + 1}", papers[0].plane.registration)
  liters = papers.sum(paper => paper.liters)
  mass = (liters * asked.density + 5000) / 10_000

  var printed: List<Text> = ["FUEL RECEIPT {id}", "Aircraft {plane}"]
  var listed = "{id} {plane} {liters}.0 L {mass} kg"
  if asked.has_flight { printed.push("Flight LH1") }
  if replaced is some(number) {
    printed.append(["Replaces R{number}", "Reason x"])
    listed.add(" replaces R{number}")
  }

  for line in @lines {
    for at, paper in line.tickets {
      if tickets.has((line.side, at + 1)) {
        printed.push("{line.side.letter}-T{at + 1} {paper.liters}.0 L")
      }
    }
  }

  if papers.any(paper => paper.has_warning) {
    printed.push("Warning meter unreadable at the end, so the total may be short")
  }

  printed.append(["Total {liters}.0 L", "Density 0.{asked.density} kg/L", "Mass {mass} kg"])
  Slip { tickets, printed, listed }
}

fn Model.wrap_up(edit self) -> Bool {
  for side in Side.all { @answer_everything(side) }
  @close()
}

fn Model.answer_everything(edit self, side: Side) {
  _ = @order(side, :finish)
  edit line = @lines[Int(side)]
  for at, edit check in line.checks {
    if check.is_settled { continue }
    _ = crew("settle {side.letter}-C{at + 1} --liters 0 --reset --by Ann")
    check.settle(0)
  }

  for at, edit stray in line.strays {
    if not stray.is_open() { continue }
    _ = crew("leave {side.letter}-D{at + 1} --by Ann")
    stray.is_left = true
  }

  line.growing = none
}

fn Model.close(edit self) -> Bool {
  is_allowed =
    @lines.all(line => line.open is none and not line.has_question()) and @out_of_date().is_empty()

  result = run_command("close --by Ann")
  expect result.exit_code == if is_allowed { 0 } else { 1 }
  expect said_out_of_date(result.stderr) == @out_of_date()
  if not is_allowed { return false }

  @check_summary(result.stdout)
  @earlier_slips = @slips.size
  @summaries.push(result.stdout)
  for edit line in @lines {
    line.at_opening = line.totals()
    line.earlier_checks = line.checks.size
  }

  true
}

fn Model.check_summary(self, summary: Str) {
  expect summary.starts_with("SHIFT {@summaries.size + 1} ")
  warnings = @lines.filter(line => line.is_dead).map(line => {
    "Hose {line.side.letter}'s meter was unreadable at the close, so its figures may be short"
  })

  expect rows(summary.cut_text("\n\n").0)[3..] == warnings
  for at, label in ["Liters moved", "Ticketed", "Unexplained"] {
    figures = @lines.map(line => line.totals()[at] - line.at_opening[at])
    (a, b) = (figures[0], figures[1])
    expect rows(summary).has("{label} {a}.0 {b}.0 {a + b}.0")
    if label == "Ticketed" { expect listed_liters(summary, "Tickets") == a + b }
    if label == "Unexplained" { expect listed_liters(summary, "Unexplained") == a + b }
  }

  @check_write_offs(rows(summary))

  listed = @slips[@earlier_slips..].map(slip => slip.listed)
  section = summary.cut_text("\nReceipts\n").1.map(rest => rows(rest.cut_text("\n\n").0))
  expect section == if listed.is_empty() { none } else { listed }
}

fn Model.check_write_offs(self, summary: [Text]) {
  figures = @lines.map(line => line.checks[line.earlier_checks..].sum(check => check.written_off))
  (a, b) = (figures[0], figures[1])
  expect summary.filter(row => row.starts_with("Written off"))
    == if a + b > 0 { ["Written off {a}.0 {b}.0 {a + b}.0"] } else { [] }

  for line in @lines {
    for at in line.earlier_checks..line.checks.size {
      id = "{line.side.letter}-C{at + 1} "
      row = summary.first_where(row => row.starts_with(id)) else panic("{id}isn't listed")
      liters = line.checks[at].written_off
      expect row.cut_text("; ").1 == if liters > 0 { "{liters}.0 L written off" } else { none }
    }
  }
}

// Adds up the first amount on each line of a summary's section.
fn listed_liters(summary: Str, title: Str) -> Int {
  (_, some(rest)) = summary.cut_text("\n{title}\n") else return 0
  rest.cut_text("\n\n").0.lines().sum(line => {
    line.cut_text(".0 L").0.words().last()?.to_int() else panic("each line has an amount")
  })
}

fn Model.check_now(self) {
  @check_summary(crew("summary"))
  status = crew("status")
  shown = status.lines().filter(line => not line.starts_with("    "))
  headings = @lines.flat_map(line => line.headings())
    + @out_of_date().map(number => "R{number} is out of date")
  expect shown.size == headings.size
  for at, heading in headings { expect shown[at].starts_with(heading) }
}

fn Model.check_receipts(self) {
  for at, slip in @slips {
    var expected = copy slip.printed
    if slip.replaced_by is some(number) {
      expected.push("This receipt no longer counts. It was replaced by R{number}.")
    }

    if @out_of_date().has(at + 1) {
      expected.push("This receipt is out of date, since a ticket on it was corrected.")
    }

    printed = rows(crew("ticket R{at + 1}"))
    expect printed.filter(row => not row.starts_with("Issued by Ann at ")) == expected
  }

  expect run_command("ticket R{@slips.size + 1}").exit_code == 1
}

fn Model.check_history(self) {
  @check_receipts()
  for at, summary in @summaries { expect crew("summary {at + 1}") == summary }
  for line in @lines {
    for at, paper in line.tickets {
      printed = crew("ticket {line.side.letter}-T{at + 1}")
      expect rows(printed).has("Aircraft {paper.plane.registration}")
      expect rows(printed).has("Total {paper.liters}.0 L")
      expect printed.contains("so the total may be short\nTotal ") == paper.has_warning
      expect printed.ends_with(match paper.corrected_by {
        some(number) => "corrected by {line.side.letter}-T{number}.\n"
        none => " {paper.liters}.0 L\n"
      })
    }
  }
}

// Returns the number of steps that were refused.
fn compare(steps: [Step]) -> Int {
  var refused = 0
  with_truck(:b_in_liters, () => {
    var model = Model {}
    model.show_counts()
    _ = switch_on()
    for step in steps {
      if not model.play(step) { refused += 1 }
      model.check_now()
    }

    model.check_history()

    // The journal alone tells the same story.
    power_loss()
    model.check_now()
    model.check_history()
  })

  refused
}

// Leaves each hose with a ticket, a held delivery, a difference and a check, which random steps
// would seldom have all at once.
const busy_morning: List<Step> = [
  :order(:a, :start(:n1)),
  :order(:b, :start(:n2)),
  :outage(:brief, [2, 3], false),
  :order(:a, :assign(1, :n2, 5)),
  :order(:b, :assign(1, :n1, 5)),
  :outage(:overnight, [1, 0], true),
]

test "the recorder agrees with a plain model" (steps: Steps, is_busy: Bool) with scenarios {
  _ = compare(if is_busy { busy_morning + steps } else { steps })
}

type Orders = List<(Side, Action)> where it.size <= 24

test "the crew's answers after a busy morning agree with the model" (orders: Orders)
    with scenarios {
  _ = compare(busy_morning + orders.map(((side, action)) => Step.order(side, action)) + [:wrap_up])
}

test "every kind of step is accepted in its turn, over three shifts" with scenarios {
  afternoon: List<Step> = [
    :order(:a, :settle(1, :turns_more(1))),
    :order(:b, :settle(1, :by_the_counter)),
    :order(:b, :rename(:n1)),
    :order(:b, :rename(:n2)),
    :order(:a, :assign(1, :n1, none)),
    :order(:a, :resume),
    :flow(:a, 7),
    :outage(:long, [0, 0], true),
    :reset(:b),
    :order(:b, :settle(1, :after_reset(4))),
    :order(:b, :leave(1)),
    :unplugged([true, false], :finish(:a)),
    :wrap_up,
    :receipt(Asked { first: (:b, 2), second: (:a, 1), has_flight: true }),
    :order(:a, :correct(1, :n2, none)),
    :order(:b, :raise(2, :n2, 3, 1)),
    :order(:a, :correct(1, none, 0)),
    :receipt(Asked { first: (:a, 1), second: (:b, 1), third: (:b, 2), replaces: 1 }),
    :close,
    :order(:b, :assign(2, :n2, 4)),
    :outage(:overnight, [1, 2], false),
    :order(:b, :settle(1, :after_reset(7))),
    :unplugged([true, true], :wrap_up),
  ]

  expect compare(busy_morning + afternoon) == 0
}

test "each hose's own flow limits the turns that a settlement adds" with scenarios {
  answers: List<Step> = [
    :order(:a, :settle(1, :turns_more(6))),
    :order(:a, :settle(1, :turns_more(5))),
    :order(:b, :settle(1, :turns_more(15))),
    :order(:b, :settle(1, :turns_more(14))),
  ]

  expect compare(busy_morning + answers) == 2
}

// Random steps seldom come back to one difference, so these all do.
type Share =
  | assign(Plane)
  | move(Place, Plane)
  | void(Place)
  | raise(Place)
  | rename(Plane)
  | finish

type Shares = List<Share> where it.size <= 12

test "sharing one difference agrees with the model, through any corrections" (shares: Shares)
    with scenarios {
  steps = shares.map(share => Step.order(:a, match share {
    :assign(plane) => :assign(1, plane, 1)
    :move(ticket, plane) => :correct(ticket, plane, none)
    :void(ticket) => :correct(ticket, none, 0)
    :raise(ticket) => :raise(ticket, none, 1, 1)
    :rename(plane) => :rename(plane)
    :finish => :finish
  }))

  _ = compare(busy_morning + steps)
}

// Random steps seldom leave no question open, so these never raise one.
type Paperwork =
  | receipt(Asked)
  | move(Side, Place, Plane)
  | void(Side, Place)
  | start(Side, Plane)
  | rename(Side, Plane)
  | wrap_up

type Evening = List<Paperwork> where it.size <= 16

test "receipts agree with the model, through any corrections" (evening: Evening) with scenarios {
  // Each hose gets three tickets for N1. The last two have warnings, and share R1.
  var steps = List<Step>()
  for liters in 1..=3 {
    for side in Side.all {
      steps.append([:order(side, :start(:n1)), :flow(side, liters * (1 + Int(side)))])
      steps.push(:unplugged([liters == 3; 2], :finish(side)))
    }
  }

  steps.push(:receipt(Asked { first: (:a, 1), second: (:b, 1) }))
  steps.push(:receipt(Asked { first: (:a, 2), has_flight: true }))
  for job in evening {
    steps.push(match job {
      :receipt(asked) => :receipt(asked)
      :move(side, ticket, plane) => :order(side, :correct(ticket, plane, none))
      :void(side, ticket) => :order(side, :correct(ticket, none, 0))
      :start(side, plane) => :order(side, :start(plane))
      :rename(side, plane) => :order(side, :rename(plane))
      :wrap_up => :wrap_up
    })
  }

  _ = compare(steps)
}
