// The loop that runs an evening. Its tasks share nothing. Each turn saves, then sends many letters
// and reads the replies all at once, and then applies what came. The operator's changes come in
// between turns, and during a linking.
import system
import tasks
import ./evening { Evening, continues }
import ./gateway { Attempt, Gateway, Page, ReadFailure }
import ./linking
import ./offers { Offers }
import ./outbox { Letter }
import ./stopwatch { Stopwatch }
import ./store { Store, decode }

const letters_at_once = 64
const idle_pause = 1s

// How long the notices wait for replies that are failing or in a backlog. Time for which the
// command is shut out of the gateway doesn't count, since no notice could go out either.
const last_replies_wait = 10m

// How long it goes on trying after the cutoff. Another run tries for as long again.
const give_up_wait = 30m

// An offer lasts for `offer_time`. Leftovers collect for `round_time`, so that they can be linked.
pub data Pace { offer_time: Duration, round_time: Duration }

// Every reply that the gateway had at `asked_at` is in the page, unless it says that it has more.
type Reading = read(page: Page, asked_at: Moment) | failed(ReadFailure)

fn Reading.is_shut_out(self) -> Bool { self is :failed(failure) and failure.is_shut_out }

// Returns once the passengers have their notices, or the gateway has been given up on. In that case
// the evening may still be open.
pub fn run(edit store: Store, gateway: Gateway, edit evening: Evening, pace: Pace) {
  claim if succeeds {
    last Store.save(_, was) returned _ and identical(was, evening)
  }

  var next_round = Clock.monotonic(), was_failing = false
  var stopwatch = Stopwatch.start(), overdue = 0s, waited_for_replies = 0s
  loop {
    // Each turn only builds on the last, or on what another command saved since. That's what main's
    // claims about saves rest on.
    invariant builds_on_what_was_read(old evening, evening)

    store.save(evening)
    spec saved = evening
    if evening.is_finished() or overdue >= give_up_wait { return }

    letters = evening.outbox.due(Clock.now(), letters_at_once)
    (attempts, reading) = exchange(gateway, evening, letters)

    // These come before the replies, which may take an offer's letter out of the outbox.
    for at, letter in letters {
      invariant continues(saved, evening)

      evening.record_delivery(letter, attempts[at].delivery, attempts[at].ended_at)
    }

    // Offers only expire, and rides only move on, once every answer up to then has been heard.
    if hear_replies(edit evening, reading) is some(heard_until) {
      evening.expire_offers(heard_until, Clock.now())
      if heard_until >= evening.cutoff.at and not evening.is_closed {
        evening.close(Clock.now(), had_unread_replies: false)
      }

      prove continues(saved, evening)
      prove builds_on_what_was_read(old evening, evening)
      if Clock.monotonic() >= next_round {
        make_offers(edit store, edit evening, pace.offer_time)
        next_round = Clock.monotonic() + pace.round_time
      }
    }

    prove builds_on_what_was_read(old evening, evening)
    spec linked = evening
    (lap, now) = (stopwatch.lap(), Clock.now())
    if evening.is_closed {
      overdue += lap
    } else if now >= evening.cutoff.at {
      past_cutoff = min(lap, now - evening.cutoff.at)
      overdue += past_cutoff
      if not reading.is_shut_out() { waited_for_replies += past_cutoff }
      if waited_for_replies >= last_replies_wait { evening.close(now, had_unread_replies: true) }
    }

    prove continues(linked, evening)
    prove builds_on_what_was_read(old evening, evening)
    problem = first_problem(attempts, reading)
    if problem is some(text) and not was_failing {
      log("the gateway failed, and will be tried again: {text}")
    }

    was_failing = problem is not none
    is_idle = not is_busy(evening, attempts, reading)
    store.step_aside(edit evening, _ => if is_idle { _ = tasks.sleep(idle_pause) })
  }
}

// `now` continues the latest evening that was read from the file, or else `first`.
spec fn builds_on_what_was_read(first: Evening, now: Evening) -> Bool {
  if last decode returned was {
    continues(was, now)
  } else {
    decode never called and continues(first, now)
  }
}

fn exchange(gateway: Gateway, evening: Evening, letters: [Letter]) -> (List<Attempt>, Reading) {
  claim every at, letter in letters {
    any Gateway.send(_, _, sent) returned attempt { sent == letter and result.0.get(at) == attempt }
  }

  tasks.all(
    () => tasks.map(letters, letter => gateway.send(evening, letter)),
    () => read_replies(gateway, evening),
  )
}

fn read_replies(gateway: Gateway, evening: Evening) -> Reading {
  asked_at = Clock.now()
  page = gateway.read_replies(evening) catch e { return :failed(e) }
  :read(page, asked_at)
}

// Returns the time up to which every reply has now been heard, or none if some may be waiting.
fn hear_replies(edit evening: Evening, reading: Reading) -> Moment? {
  claim continues(old evening, evening)

  :read(page, asked_at) = reading else return none
  for reply in page.replies {
    invariant continues(old evening, evening)

    if not evening.hear(reply, Clock.now()) {
      log("ignored reply {evening.replies_read}, which matches no offer")
    }
  }

  if page.has_more { none } else { asked_at }
}

fn make_offers(edit store: Store, edit evening: Evening, offer_time: Duration) {
  claim if succeeds {
    last Store.save(_, was) returned _ and identical(was, old evening)
  }

  claim if succeeds {
    if last decode returned was {
      continues(was, evening) and after Store.save returned _ { decode returned _ }
    } else {
      decode never called and continues(old evening, evening)
    }
  }

  // However long the linking takes, an offer has its whole time after it, or lasts to the cutoff.
  claim before Offers.make(_, _, _, expires) {
    after linking.link returned _ {
      any Clock.now returned time {
        expires >= time + offer_time
          or expires == old evening.cutoff.at
          or any decode returned saved { expires == saved.cutoff.at }
      }
    }
  }

  linked_for = copy evening.board
  var runs = store.step_aside(edit evening, saved => saved.next_runs(Clock.now()))
  if evening.board != linked_for { runs = evening.still_open(runs, linked_for) }
  free = evening.board.rides_with(:nobody).size
  evening.make_offers(runs, offer_time, Clock.now())
  left = evening.board.rides_with(:nobody).size
  if left < free {
    log("offered {(free - left).with_commas()} of {free.with_noun("free ride", "free rides")}")
  }
}

fn first_problem(attempts: [Attempt], reading: Reading) -> Text? {
  if reading is :failed(failure) { return failure.problem }
  attempts.filter_map(attempt => attempt.problem).first()
}

// Whether the next turn has work to do at once. A gateway that took no letter gets a rest.
fn is_busy(evening: Evening, attempts: [Attempt], reading: Reading) -> Bool {
  if reading is :read(page, _) and not page.replies.is_empty() { return true }
  if not attempts.is_empty() and attempts.all(attempt => attempt.delivery is :unknown) {
    return false
  }

  evening.is_finished() or not evening.outbox.due(Clock.now(), 1).is_empty()
}

fn log(line: Str) { Log.line("rides: {system.unquoted_line(line)}") }
