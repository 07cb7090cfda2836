// Compares the whole program with a plain model of one hose, which knows how much fuel really
// moved, and so nothing of counters, clocks or journals.
import server/scenarios { kill, power_loss, run_command }
import ./main
import ./rig { crew, pump, switch_on, totals, with_truck }

type Plane = n1 | n2
type Amount = Int where 0 <= it <= 10
type Place = Int where 1 <= it <= 3

type Step =
  | flow(Amount)
  | outage(hundreds: Amount, is_power_cut: Bool)
  | start(Plane)
  | resume
  | finish
  | assign(Place, Plane, Amount?)
  | leave(Place)
  | lower(ticket: Place, Amount)
  | raise(ticket: Place, from: Place)

type Steps = List<Step> where it.size <= 24

data Open { plane: Plane, liters: Int = 0, is_held: Bool = false }
data Stray { liters: Int, given_to: List<Plane> = [], is_left: Bool = false }

data Model {
  moved: Int = 0,
  open: Open? = none,
  tickets: List<Int?> = [],  // None once it's corrected.
  strays: List<Stray> = [],
  growing: Int? = none,
}

fn Model.lose(edit self, liters: Int) {
  if liters == 0 { return }
  if @growing is none { @strays.push(Stray { liters: 0 }) }
  number = @growing else @strays.size
  @strays[number - 1].liters += liters
  @growing = number
}

fn Model.answered(edit self, number: Place) {
  if @growing == number { @growing = none }
}

// Returns whether the recorder should accept the step.
fn Model.take_step(edit self, step: Step) -> Bool {
  match step {
    :flow(liters) => {
      @moved += liters
      if edit @open is some(open) and not open.is_held {
        open.liters += liters
      } else {
        @lose(liters)
      }
    }
    :outage(hundreds, _) => {
      @moved += hundreds * 100
      if hundreds > 0 and edit @open is some(open) { open.is_held = true }
      @lose(hundreds * 100)
    }
    :start(plane) => {
      if @open is not none { return false }
      (@open, @growing) = (Open { plane }, none)
    }
    :resume => {
      edit open = @open else return false
      if not open.is_held { return false }
      open.is_held = false
      @growing = none
    }
    :finish => @tickets.push((@open.take() else return false).liters)
    :assign(number, plane, wanted) => {
      edit stray = @strays.get(number - 1) else return false
      liters = wanted else stray.liters
      if liters == 0 or liters > stray.liters or stray.given_to.has(plane) { return false }
      stray.liters -= liters
      stray.given_to.push(plane)
      if edit @open is some(open) and open.plane == plane {
        open.liters += liters
        if @growing == number and stray.liters == 0 { open.is_held = false }
      } else {
        @tickets.push(liters)
      }

      @answered(number)
    }
    :leave(number) => {
      edit stray = @strays.get(number - 1) else return false
      if stray.is_left or stray.liters == 0 { return false }
      stray.is_left = true
      @answered(number)
    }
    :lower(ticket, liters) => {
      some(some(had)) = @tickets.get(ticket - 1) else return false
      if liters >= had { return false }
      @strays.push(Stray { liters: had - liters, is_left: true })
      @tickets[ticket - 1] = none
      @tickets.push(liters)
    }
    :raise(ticket, number) => {
      some(some(had)) = @tickets.get(ticket - 1) else return false
      edit stray = @strays.get(number - 1) else return false
      if stray.liters == 0 { return false }
      @tickets.push(had + replace(edit stray.liters, 0))
      @tickets[ticket - 1] = none
      @answered(number)
    }
  }

  true
}

fn accepts(command: Str) -> Bool {
  exit_code = run_command(command).exit_code
  expect exit_code is 0 | 1
  exit_code == 0
}

// Hose A's counter rolls over after the first 100 liters.
fn play(step: Step, moved: Int) -> Bool {
  count = (999_000 + moved * 10) % 1_000_000
  match step {
    :flow(_) => pump("a", count, 0s)
    :outage(_, is_power_cut) => {
      if is_power_cut { power_loss() } else { kill() }
      pump("a", count, 1m)
      _ = switch_on()
    }
    :start(plane) => return accepts("start A {plane}")
    :resume => return accepts("resume A")
    :finish => return accepts("finish A")
    :assign(number, plane, wanted) => {
      option = if wanted is some(liters) { "--liters {liters}" } else { "" }
      return accepts("assign A-D{number} {plane} --by Ann {option}")
    }
    :leave(number) => return accepts("leave A-D{number} --by Ann")
    :lower(ticket, liters) =>
      return accepts("correct A-T{ticket} --liters {liters} --reason x --by Ann")
    :raise(ticket, number) =>
      return accepts("correct A-T{ticket} --from A-D{number} --reason x --by Ann")
  }

  true
}

test "the recorder agrees with a plain model" (steps: Steps) with scenarios {
  with_truck(main.main, () => {
    _ = switch_on()
    var model = Model {}
    for step in steps {
      is_allowed = model.take_step(step)
      expect play(step, model.moved) == is_allowed

      ticketed = model.tickets.sum(liters => liters else 0)
      unexplained = model.strays.sum(stray => stray.liters)
      expect totals(crew("summary")) == "{model.moved}.0 {ticketed}.0 {unexplained}.0"
    }

    for at, ticket in model.tickets {
      ending = if ticket is some(liters) { " {liters}.0 L\n" } else { ".\n" }
      expect crew("ticket A-T{at + 1}").ends_with(ending)
    }
  })
}
