import cli
import client
import io
import system
import ./board { Board }
import ./dispatcher
import ./gateway
import ./evening { Evening, carries_out, continues, follows }
import ./folder
import ./linking
import ./refusal { Refusal }
import ./report
import ./requests { Request }
import ./stamp { Stamp }
import ./store { Store }

// A letter only goes out once an evening that has it is saved. Evening's own claims then say that
// the letter is true of what was saved.
claim before gateway.Gateway.send(_, tonight, letter) {
  tonight.outbox.letters.has(letter)
    and any Store.save(_, saved) returned _ { identical(saved, tonight) }
}

// A save never goes back on the evening that was last read, except as the operator's change says.
claim before Store.save(_, now) {
  store.load returned _
    and if last store.decode returned was {
      continues(was, now)
        or any Evening.apply(_, change, _) returned _ {
          follows(was, now) and carries_out(change, was, now)
        }
    }
}

// Nor does it go back on this run's last save, unless another command's has been read since.
claim before Store.save(_, now) {
  if last Store.save(_, was) returned _ {
    continues(was, now) or after Store.save returned _ { store.decode returned _ }
  }
}

// The evening is only told what the gateway said.
claim before Evening.hear(_, reply, _) {
  any gateway.Gateway.read_replies(_, _) returned page { page.replies.has(reply) }
}

claim before Evening.record_delivery(_, letter, delivery, _) {
  any gateway.Gateway.send(_, _, sent) returned attempt {
    sent == letter and attempt.delivery == delivery
  }
}

// The notices aren't written until the clock has shown the cutoff.
claim before Evening.close(tonight, _, _) {
  any Clock.now returned time { time >= tonight.cutoff.at }
}

// Nothing else reaches the gateway, or changes a file.
claim never uses network except [gateway.Gateway.send, gateway.Gateway.read_replies]

claim never uses files except [
  files.read,
  Store.open,
  Store.open_to_dispatch,
  Store.has_running_dispatch,
  Store.take_turn_back,
  Store.save,
]

// Finds a driver for each of tomorrow's rides. FOLDER has rides.csv, drivers.csv and travel.csv.
data Options { command: Command }

type Command =
  | plan(folder: cli.File)  // show the runs that would be offered first, and send nothing
  // offer the rides until the cutoff, and tell the passengers
  | dispatch(folder: cli.File, Dispatch)
  | status(folder: cli.File)  // show who holds each ride, even while a dispatch is running
  | cancel(folder: cli.File, ride: Text)  // end a ride for good, and tell its passenger and driver
  | release(folder: cli.File, ride: Text, driver: Text)  // take a ride from its driver
  // record an acceptance that was given by phone
  | assign(folder: cli.File, ride: Text, driver: Text)
  // give a ride a new pickup time, such as 2027-01-09T05:30+01:00
  | move(folder: cli.File, ride: Text, time: Text)
  | who(folder: cli.File, ride: Text)  // list the drivers who could take a ride

data Dispatch {
  cutoff: Text,              // when the passengers are told, such as 2027-01-08T21:00+01:00
  offer_time: Period = 10m,  // how long a driver has to answer
  round_time: Period = 2m,   // how often the leftovers are linked and offered again
}

type Period = Duration where it > 0s, "has to be more than 0s"

Options is cli.Cli { command as "COMMAND" }
Dispatch is cli.Cli { cutoff as "--cutoff TIME" }

table Outcome    | exit_code: u8 {
  all_covered    | 0
  done           | 0
  some_uncovered | 1
  nobody_fits    | 1
  refused        | 2
  unfinished     | 3
}

fn plan(path: Path) -> Outcome {
  schedule = folder.read_schedule(path)
  candidates = schedule.driver_ids().map(driver => linking.Candidate { driver })
  runs = linking.link(schedule, schedule.ride_ids(), candidates, (_, _) => true)
  io.write_stdout(report.runs_text(schedule, runs))
  if runs.sum(run => run.rides.size) == schedule.rides.size {
    :all_covered
  } else {
    :some_uncovered
  }
}

fn dispatch(path: Path, options: Dispatch) -> Outcome {
  cutoff = Stamp.parse(options.cutoff)
    else fail Refusal("--cutoff has to be a time like 2027-01-08T21:00+01:00")
  service = gateway.from_settings() catch e { fail Refusal("{e}") }
  var saved = Store.open_to_dispatch(path) catch e {
    fail Refusal(
      if e.reason is :busy { "another dispatch is running in this folder" } else { "{e}" }
    )
  }

  var tonight = folder.begin_or_resume(path, cutoff)
  pace = dispatcher.Pace { offer_time: options.offer_time, round_time: options.round_time }

  // The dispatcher reports the gateway's failures itself, and not once for each call.
  with Http = client.new_pool(quiet: true) {
    dispatcher.run(edit saved, service, edit tonight, pace)
  }

  saved.close()
  io.write_stdout(report.evening_text(tonight))
  outcome_of(tonight)
}

fn status(path: Path) -> Outcome {
  tonight = folder.read_begun_evening(path)
  io.write_stdout(report.evening_text(tonight))
  outcome_of(tonight)
}

fn make_change(path: Path, request: Request) -> Outcome {
  // It's only reported once it's saved, and nothing is saved if it's refused.
  claim before io.write_stdout(_) {
    last Store.save(_, now) returned _
      and any Evening.apply(was, change, _) returned _ { carries_out(change, was, now) }
  }

  claim if fails Refusal { Store.save never called }

  var saved = folder.open_to_change(path)
  var tonight = folder.read_begun_evening(path)
  change = request.change_in(tonight.board.schedule)
  tonight.apply(change, Clock.now()) catch objection {
    fail Refusal(requests.objection_text(tonight.board, change.ride, objection))
  }

  needs_dispatch = not tonight.outbox.letters.is_empty() and not saved.has_running_dispatch()

  // Even a change that was already made is saved, since its command may have been cut short.
  saved.save(tonight)
  saved.close()
  advice = if needs_dispatch { "Run dispatch again to send the messages.\n" } else { "" }
  io.write_stdout(request.done_line() + advice)
  if needs_dispatch { :unfinished } else { :done }
}

fn who(path: Path, name: Str) -> Outcome {
  rides = folder.read_evening(path)?.board else Board.new(folder.read_schedule(path))
  ride = requests.ride_named(rides.schedule, name)
  if rides.holder(ride) is :cancelled {
    fail Refusal(requests.objection_text(rides, ride, :cancelled))
  }

  drivers = rides.stand_ins(ride, Clock.now())
  io.write_stdout(report.stand_ins_text(rides, ride, drivers))
  if drivers.is_empty() { :nobody_fits } else { :done }
}

fn outcome_of(tonight: Evening) -> Outcome {
  // It never reports a finished evening while somebody is still owed a message.
  claim if result is not :unfinished {
    tonight.is_closed
      and tonight.outbox.letters.all(letter => letter.message is :offer(_))
      and every at in 0..tonight.outbox.undeliverable.size {
        tonight.outbox.is_needless(at, tonight.board)
      }
  }

  if not tonight.is_closed or not tonight.untold().is_empty() { return :unfinished }
  if tonight.board.rides_with(:nobody).is_empty() { :all_covered } else { :some_uncovered }
}

fn run(command: Command) -> Outcome {
  match command {
    :plan(place) => plan(place.path())
    :dispatch(place, options) => dispatch(place.path(), options)
    :status(place) => status(place.path())
    :cancel(place, ride) => make_change(place.path(), :cancel(ride))
    :release(place, ride, driver) => make_change(place.path(), :release(ride, driver))
    :assign(place, ride, driver) => make_change(place.path(), :assign(ride, driver))
    :move(place, ride, time) => make_change(place.path(), :move(ride, requests.parse_pickup(time)))
    :who(place, ride) => who(place.path(), ride)
  }
}

fn stop(outcome: Outcome, message: Str) -> u8 {
  io.report(outcome.exit_code, "rides: {system.unquoted_line(message)}")
}

fn main() -> u8 {
  options = cli.read<Options>("rides") catch e { return cli.report(e) }
  outcome = run(options.command) catch failure {
    return match failure {
      Refusal(refusal) => stop(:refused, refusal.message)
      store.Damaged(_) => stop(:refused, "evening.state is damaged")
      io.Error(e) => stop(:unfinished, "{e}")
    }
  }

  outcome.exit_code
}
