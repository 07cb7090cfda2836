// The process that runs on the truck. One loop owns the journal, reads the meters and answers the
// crew, so orders and readings have one order.
import io
import tasks
import ./account { Account }
import ./books { Books, Order }
import ./control { Switchboard }
import ./desk { Reply, Request }
import ./journal { Journal }
import ./names { Hose }
import ./stamp
import ./status
import ./truck { Fitting, Truck }
import ./watch { Watch }
import ./receipts

pub data CannotStart { reason: Text }

// An order is about the hoses as they were when it was given, so it can't wait for long. This
// leaves time for two meters that don't answer.
const longest_wait = 10s

unique type Recorder { settings: Truck, boot: Text, ledger: Journal, watches: [Watch; 2] }
  // Each hose is judged by its own meter's settings, and from the count that's in its account.
  claim @watches[0].meter == @settings.hose_a.meter()
  claim @watches[1].meter == @settings.hose_b.meter()
  claim every at in 0..2 {
    @watches[at].meter.counter == @ledger.books.accounts[at].counter
      and @watches[at].is_at(@ledger.books.accounts[at].last)
  }

// Runs until the task is canceled, or until something can't be saved.
pub fn run(folder: Path, settings: Truck) {
  // Once the books are ahead of the disk, the crew is told nothing more.
  claim before Switchboard.reply(_, _, reply) {
    Journal.save never failed
      and (reply is :refused(_) or (last Recorder.handle returned answer and answer == reply))
  }

  // There's no other way to change the books.
  claim never uses Journal.record except [Recorder.read_meter]
  claim never uses Journal.carry_out except [Recorder.carry_out]

  var recorder = Recorder.open(folder, settings)
  var switchboard = Switchboard.open(folder)

  // The first readings are due at once. They reconcile the saved books with the counters.
  var due = Clock.monotonic()
  while not tasks.is_canceled() {
    // Nothing in here catches a failed save, so one ends the loop.
    invariant Journal.save never failed

    if Clock.monotonic() >= due {
      recorder.read_meters()
      due = Clock.monotonic() + watch.interval
    }

    if switchboard.next() is some((caller, request)) {
      switchboard.reply(caller, recorder.handle(request))
    } else {
      switchboard.wait(due - Clock.monotonic())
    }
  }
}

fn Recorder.open(folder: Path, settings: Truck) -> Recorder {
  boot = stamp.boot_id()
  ledger = Journal.open(folder, () => {
    Books.new([new_account(settings, :a, boot), new_account(settings, :b, boot)], Clock.now())
  })

  // The saved counts would mean something else.
  for hose in Hose.all {
    saved = ledger.books.account(hose).counter
    if saved != settings.fitting(hose).meter().counter {
      scale = "a rollover of {saved.rollover} and {saved.liters_per_count} liters per count"
      fail CannotStart { reason: "hose {hose}'s records are for {scale}, which can't change" }
    }
  }

  is_restart = not ledger.is_new
  watches = [
    Watch.new(settings.hose_a.meter(), is_restart),
    Watch.new(settings.hose_b.meter(), is_restart),
  ]
  Recorder { settings, boot, ledger, watches }
}

fn new_account(settings: Truck, hose: Hose, boot: Str) -> Account {
  fitting = settings.fitting(hose)
  first = fitting.read(settings.fitting(hose.other()), boot) catch e {
    fail CannotStart { reason: "hose {hose} needs a first reading: {e.reason}" }
  }

  Account.new(fitting.meter().counter, first)
}

fn Recorder.handle(edit self, request: Request) -> Reply {
  claim if succeeds { Journal.save never failed }

  // An order that's in time, and meets no stop, gets the books' answer, and any other is refused.
  claim if succeeds and is_stopping returned true {
    result is :refused(_) and Recorder.carry_out never called
  }

  claim if succeeds and request is :order(given, given_at) {
    is_stopping returned true
      or (last stamp.uptime returned now
        and if 0s <= now - given_at <= 10s {
          last Recorder.carry_out(order: given) returned reply and reply == result
        } else {
          result is :refused(_) and Recorder.carry_out never called
        })
  }

  claim before Recorder.carry_out(_, given) {
    request is :order(sent, given_at)
      and sent == given
      and Recorder.read_meter(hose: Hose.a) returned _
      and Recorder.read_meter(hose: Hose.b) returned _
      and last stamp.uptime returned now
      and 0s <= now - given_at <= 10s
  }

  // **Stopping the recorder never changes what a paper says.** The readings that an order goes by
  // had ended before any stop began.
  claim before Recorder.carry_out(_, _) {
    after Recorder.read_meter returned _ { is_stopping returned false }
  }

  // So that the fuel up to this moment is booked before the order changes where fuel goes.
  @read_meters()

  // A stop cuts the readings short, so that even a good meter looks unreadable.
  if is_stopping() {
    return :refused("the recorder is stopping, so nothing was done")
  }

  match request {
    :query(query) => desk.answer(@ledger.books, query, @fault_notice())
    :order(order, given_at) => if 0s <= stamp.uptime() - given_at <= longest_wait {
      @take_order(order)
    } else {
      :refused("the recorder was held up, so nothing was done; see `fuelrec status`, and try again")
    }
  }
}

// A claim can't name the calls of `tasks.is_canceled` itself.
fn is_stopping() -> Bool { tasks.is_canceled() }

// Has an order carried out, and tells the watch of any hose that it set fueling.
fn Recorder.take_order(edit self, order: Order) -> Reply {
  claim if succeeds { Journal.save never failed }
  claim if succeeds {
    last Recorder.carry_out(order: order) returned reply and reply == result
  }

  // Fuel from before a delivery starts or resumes can't count as watched. Either the latest reading
  // has booked it, or the next one ends an outage.
  claim every at in 0..2 {
    if @ledger.books.accounts[at].is_fueling()
        and not (old @ledger.books).accounts[at].is_fueling() {
      @watches[at].fault is none or @watches[at].seen is none or fails
    }
  }

  was_fueling = [@ledger.books.accounts[0].is_fueling(), @ledger.books.accounts[1].is_fueling()]
  reply = @carry_out(order)
  for at in 0..2 {
    if @ledger.books.accounts[at].is_fueling() and not was_fueling[at] {
      @watches[at].note_resume()
    }
  }

  reply
}

fn Recorder.carry_out(edit self, order: Order) -> Reply {
  claim if succeeds { Journal.save never failed }

  // The crew is told "done" only of an order that's been saved, and "refused" only of one that
  // changed nothing.
  claim Journal.carry_out.calls.size <= 1
  claim if succeeds {
    match result {
      :done(_, _) => Journal.carry_out(order: order) returned _
      :refused(_) => @ledger.books == old @ledger.books
    }
  }

  claim if succeeds {
    lacks_a_count = order is :start(hose, _) and (old @watches)[Int(hose)].fault is not none
    is_allowed = (old @ledger.books).allows_as_new(order, (old @settings).max_flows())
    (result is :done(_, _)) == (is_allowed and not lacks_a_count)
  }

  // **Only a reset books turns of a counter that its own pump had no time for.**
  claim if succeeds and result is :done(_, _) and order is :settle(id, liters, false, _) {
    was = (old @ledger.books).account(id.hose)
    max_flow = (old @settings).fitting(id.hose).max_liters_per_minute
    was.checks.get(id.number - 1) is some(check)
      and check.has_time_for(liters, was.counter, max_flow)
  }

  // The paper warns of just the meters whose latest reading was no good.
  claim before Journal.carry_out(is_unreadable: told) {
    every at in 0..2 { told[at] == ((old @watches)[at].fault is not none) }
  }

  claim @ledger.books.has_same_readings(old @ledger.books)
  claim identical(@watches, old @watches)

  // Without a starting count, fuel from before the delivery could end up on its ticket.
  if order is :start(hose, _) and @watches[Int(hose)].fault is some(reason) {
    return :refused("hose {hose}'s meter can't be read: {reason}")
  }

  is_unreadable = [@watches[0].fault is not none, @watches[1].fault is not none]
  outcome = @ledger.carry_out(order, Clock.now(), @settings.max_flows(), is_unreadable) catch e {
    return match e {
      account.Refusal(refusal) => :refused(desk.explain(refusal))
      receipts.Refusal(refusal) => :refused(desk.explain_receipt(refusal))
      books.CannotClose(refusal) => :refused(desk.explain_close(refusal))
      journal.NotSaved(failure) => fail failure
    }
  }

  desk.confirm(@ledger.books, outcome, @fault_notice())
}

fn Recorder.fault_notice(self) -> Text {
  var notice = ""
  for hose in Hose.all {
    if @watches[Int(hose)].fault is some(reason) { notice.add(unreadable(hose, reason)) }
  }

  notice
}

fn unreadable(hose: Hose, reason: Str) -> Text { "Hose {hose}'s meter can't be read: {reason}\n" }

fn Recorder.read_meters(edit self) {
  claim if succeeds { Journal.save never failed }
  claim if succeeds {
    Recorder.read_meter(hose: Hose.a) returned _ and Recorder.read_meter(hose: Hose.b) returned _
  }

  for hose in Hose.all { @read_meter(hose) }
}

fn Recorder.read_meter(edit self, hose: Hose) {
  // A hose's account gets its own meter's reading, with just what its watch made of that.
  claim before Fitting.read(fitting, _, boot) {
    identical(fitting, if hose is :a { old @settings.hose_a } else { old @settings.hose_b })
      and boot == old @boot
  }

  claim before Watch.judge(judging, saved, judged) {
    identical(judging, (old @watches)[Int(hose)])
      and saved == (old @ledger.books).account(hose).last
      and last Fitting.read returned got
      and got == judged
  }

  claim before Journal.record(_, booked_to, booked, found) {
    booked_to == hose and Watch.judge(reading: booked) returned :save(found)
  }

  // No reading is passed over, and none is booked twice.
  claim after Fitting.read returned got { Watch.judge(reading: got) called }
  claim after Watch.judge returned :save(_) { Journal.record called }
  claim Journal.record.calls.size <= 1
  claim fails == Journal.record failed

  // A meter is in order only if this reading was good.
  claim (@watches[Int(hose)].fault is none) == Watch.judge returned :nothing_new | :save(_)
  claim identical(@watches[1 - Int(hose)], (old @watches)[1 - Int(hose)])

  // Its watch is told when it can't be read.
  claim if Fitting.read failed and (old @watches)[Int(hose)].freshness is :unchanged | :withdrawn {
    @watches[Int(hose)].freshness is :withdrawn
  }

  had_fault = @watches[Int(hose)].fault is not none
  reading = @settings.fitting(hose).read(@settings.fitting(hose.other()), @boot) catch e {
    @watches[Int(hose)].note_unreadable(e.reason)
    return announce_change(hose, had_fault, @watches[Int(hose)].fault)
  }

  verdict = @watches[Int(hose)].judge(@ledger.books.account(hose).last, reading)
  announce_change(hose, had_fault, @watches[Int(hose)].fault)

  :save(finding) = verdict else return
  @ledger.record(hose, reading, finding)
  if finding is not :watched { announce(status.of_hose(@ledger.books, hose)) }
}

// A fault is announced when it begins and when it ends, but not when its reason changes.
fn announce_change(hose: Hose, had_fault: Bool, fault: Text?) {
  match (had_fault, fault) {
    (false, some(reason)) => announce(unreadable(hose, reason))
    (true, none) => announce("Hose {hose}'s meter can be read again\n")
    else => {}
  }
}

// The recorder's output is only a copy of what `status` shows, so recording goes on without it.
fn announce(text: Str) {
  tasks.limit_waits(100ms, () => io.write_stdout(text)) catch _ {}
}
