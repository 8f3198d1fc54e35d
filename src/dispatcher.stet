// The loop that runs an evening. It alone changes the evening, so its tasks share nothing. Each
// turn saves, then sends many letters and reads the replies all at once, and then applies what
// came.
import system
import tasks
import ./evening { Evening, continues }
import ./gateway { Attempt, Gateway, Page }
import ./linking
import ./offers { Offers }
import ./outbox { Letter }
import ./stopwatch { Stopwatch }
import ./store { Store }

const letters_at_once = 64
const idle_pause = 1s

// How long the notices wait for the last replies if the gateway won't give them.
const last_replies_wait = 1m

// How long they wait for a backlog that it does give, or a flood could hold them forever.
const backlog_wait = 10m

// How long it goes on trying to send after the cutoff. Another run tries for as long again.
const last_letters_wait = 30m

// An offer lasts for `offer_time`. Leftovers collect for `round_time`, so that they can be linked.
pub data Pace { offer_time: Duration, round_time: Duration }

// Every reply that the gateway had at `asked_at` is in the page, unless it says that it has more.
type Reading = read(page: Page, asked_at: Moment) | failed(Text)

fn Reading.made_progress(self) -> Bool {
  self is :read(page, _) and not (page.has_more and page.replies.is_empty())
}

// Returns once the passengers have their notices, or the gateway has been given up on.
pub fn run(edit store: Store, gateway: Gateway, edit evening: Evening, pace: Pace) {
  claim if succeeds {
    evening.is_closed and last Store.save(_, was) returned _ and identical(was, evening)
  }

  var next_round = Clock.monotonic(), was_failing = false
  var stopwatch = Stopwatch.start(), overdue_since: Duration? = none, last_progress = 0s
  loop {
    invariant overdue_since is none
      or evening.is_closed
      or any Clock.now returned time { time >= evening.cutoff.at }

    // Each turn only builds on the last, which is what main's claims about saves rest on.
    invariant continues(old evening, evening)
      and if last Store.save(_, was) returned _ { continues(was, evening) }

    store.save(evening)
    spec saved = evening
    if overdue_since is none and (evening.is_closed or Clock.now() >= evening.cutoff.at) {
      overdue_since = stopwatch.read()
    }

    overdue = if overdue_since is some(start) { stopwatch.read() - start } else { 0s }
    if evening.is_finished() or (evening.is_closed and overdue >= last_letters_wait) { return }

    letters = evening.outbox.due(Clock.now(), letters_at_once)
    (attempts, reading) = exchange(gateway, evening, letters)

    // These come before the replies, which may take an offer's letter out of the outbox.
    for at, letter in letters {
      invariant continues(saved, evening)

      evening.record_delivery(letter, attempts[at].delivery, Clock.now())
    }

    // Offers only expire, and rides only move on, once every answer up to then has been heard.
    if hear_replies(edit evening, reading) is some(heard_until) {
      evening.expire_offers(heard_until)
      if heard_until >= evening.cutoff.at and not evening.is_closed { evening.close() }
      if Clock.monotonic() >= next_round {
        make_offers(edit evening, pace.offer_time)
        next_round = Clock.monotonic() + pace.round_time
      }
    }

    if reading.made_progress() { last_progress = stopwatch.read() }
    is_stalled = stopwatch.read() - last_progress >= last_replies_wait
      and Clock.now() >= evening.cutoff.at + last_replies_wait
    if (is_stalled or overdue >= backlog_wait) and not evening.is_closed { evening.close() }

    prove continues(saved, evening)
    problem = first_problem(attempts, reading)
    if problem is some(text) and not was_failing {
      log("the gateway failed, and will be tried again: {text}")
    }

    was_failing = problem is not none
    if not is_busy(evening, attempts, reading) { _ = tasks.sleep(idle_pause) }
  }
}

fn exchange(gateway: Gateway, evening: Evening, letters: [Letter]) -> (List<Attempt>, Reading) {
  claim every at, letter in letters {
    any Gateway.send(_, _, sent) returned attempt { sent == letter and result.0.get(at) == attempt }
  }

  tasks.all(
    () => tasks.map(letters, letter => gateway.send(evening, letter)),
    () => read_replies(gateway, evening),
  )
}

fn read_replies(gateway: Gateway, evening: Evening) -> Reading {
  asked_at = Clock.now()
  page = gateway.read_replies(evening) catch e { return :failed(e.operator_message()) }
  :read(page, asked_at)
}

// Returns the time up to which every reply has now been heard, or none if some may be waiting.
fn hear_replies(edit evening: Evening, reading: Reading) -> Moment? {
  claim continues(old evening, evening)

  :read(page, asked_at) = reading else return none
  for reply in page.replies {
    invariant continues(old evening, evening)

    if not evening.hear(reply, Clock.now()) {
      log("ignored reply {evening.replies_read}, which matches no offer")
    }
  }

  if page.has_more { none } else { asked_at }
}

fn make_offers(edit evening: Evening, offer_time: Duration) {
  claim continues(old evening, evening)

  // However long the linking takes, an offer has its whole time after it, or lasts to the cutoff.
  claim before Offers.make(_, _, expires) {
    after linking.link returned _ {
      any Clock.now returned time {
        expires >= time + offer_time or expires == old evening.cutoff.at
      }
    }
  }

  free = evening.board.rides_with(:nobody).size
  runs = evening.next_runs(Clock.now())
  evening.make_offers(runs, offer_time, Clock.now())
  left = evening.board.rides_with(:nobody).size
  if left < free {
    log("offered {(free - left).with_commas()} of {free.with_noun("free ride", "free rides")}")
  }
}

fn first_problem(attempts: [Attempt], reading: Reading) -> Text? {
  if reading is :failed(problem) { return problem }
  attempts.filter_map(attempt => attempt.problem).first()
}

// Whether the next turn has work to do at once. A gateway that took no letter gets a rest.
fn is_busy(evening: Evening, attempts: [Attempt], reading: Reading) -> Bool {
  if reading is :read(page, _) and not page.replies.is_empty() { return true }
  if not attempts.is_empty() and attempts.all(attempt => attempt.delivery is :unknown) {
    return false
  }

  evening.is_finished() or not evening.outbox.due(Clock.now(), 1).is_empty()
}

fn log(line: Str) { Log.line("rides: {system.unquoted_line(line)}") }
