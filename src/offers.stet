// The offers so far, and what they've shown about each driver. This decides what's offered next.
import bytes { Bytes }
import json { Json }
import ./board { Board }
import ./linking { Candidate, Run }
import ./schedule { DriverId, RideId, Schedule }

// `made_at` is none if the offer was saved by a version that didn't keep it.
pub data Offer {
  number: Int,
  driver: DriverId,
  rides: List<RideId>,
  expires: Moment,
  made_at: Moment? = none,
}

// A driver's answer, as the gateway gave it. It refuses the offer's rides that it doesn't name.
pub data Reply { driver: Text, offer: Int, accept: List<Text> }

pub Reply is Json

// `passed` has the rides that the driver refused or let expire. `silences` counts the offers that
// have expired since their last answer. `had_short_notice` is about the latest offer.
// `taken_out` has the rides that the operator's changes took out of their offers. Neither set goes
// back past a ride's latest move.
data Standing {
  open: Offer? = none,
  passed: Set<RideId> = Set(),
  silences: Int = 0,
  had_short_notice: Bool = false,
  taken_out: Set<RideId> = Set(),
}

// Offers are numbered from 1, and are kept after they end, since an answer may come late.
// `moved_after` has, for each ride that has been moved, how many offers came before its latest
// move.
pub type Offers {
  made: List<Offer> = [],
  standings: SideTable<DriverId, Standing>,
  moved_after: Map<RideId, Int> = Map(),
}
  claim every at, offer in @made { offer.number == at + 1 }

  // A driver's open offer is one that was made to them, less any rides that were taken out.
  claim every driver, standing in @standings.items {
    if standing.open is some(offer) {
      Int(offer.driver) == driver
        and 1 <= offer.number <= @made.size
        and @made[offer.number - 1].driver == offer.driver
        and @made[offer.number - 1].expires == offer.expires
        and @made[offer.number - 1].made_at == offer.made_at
        and every ride in offer.rides { @made[offer.number - 1].rides.has(ride) }
    }
  }

  // Neither an open offer nor the next one is out of date for any of its rides.
  claim every _, count in @moved_after { count <= @made.size }
  claim every standing in @standings.items {
    if standing.open is some(offer) {
      every ride in offer.rides {
        if @moved_after.get(ride) is some(count) { count < offer.number }
      }
    }
  }

pub Offers is Bytes

pub spec fn Offers.open_to(self, driver: DriverId) -> Offer? {
  if Int(driver) < @standings.items.size { @standings.items[Int(driver)].open } else { none }
}

// The offer that was made under this number, whether or not it's still open.
pub spec fn Offers.numbered(self, number: Int) -> Offer? {
  if 1 <= number <= @made.size { @made[number - 1] } else { none }
}

// An offer's number never comes to mean another offer, and one that's out of date stays so.
pub spec fn keeps_offers(was: Offers, now: Offers) -> Bool {
  was.made.is_prefix_of(now.made) and every ride, count in was.moved_after {
    now.moved_after.get(ride) is some(latest) and latest >= count
  }
}

pub spec fn has_same_moves(was: Offers, now: Offers) -> Bool {
  identical(now.moved_after, was.moved_after)
}

// Every offer so far is out of date for the ride.
pub spec fn Offers.all_predate_move(self, ride: RideId) -> Bool {
  every offer in @made { @predates_move(offer.number, ride) }
}

// A ride that's held as offered is in its driver's open offer.
pub spec fn Offers.cover_offered_rides(self, board: Board) -> Bool {
  every ride, holder in board.holders {
    if holder is :offered(driver) {
      @open_to(driver) is some(offer) and offer.rides.has(RideId(ride))
    }
  }
}

// An open offer's rides are held for its driver, who may have accepted some by an earlier offer.
pub spec fn Offers.hold_their_rides(self, board: Board) -> Bool {
  every standing in @standings.items {
    if standing.open is some(offer) {
      every ride in offer.rides {
        Int(ride) < board.holders.size and board.holders[Int(ride)].driver() == offer.driver
      }
    }
  }
}

pub spec fn Offers.end_by(self, cutoff: Moment, is_closed: Bool) -> Bool {
  every standing in @standings.items {
    if standing.open is some(offer) { offer.expires <= cutoff and not is_closed }
  }
}

pub fn Offers.new(schedule: Schedule) -> Offers {
  Offers { standings: SideTable.filled(schedule.drivers, Standing {}) }
}

pub fn Offers.open(self) -> List<Offer> {
  claim every offer in result { @open_to(offer.driver) == offer }
  claim every driver: DriverId {
    if @open_to(driver) is some(offer) { result.has(offer) }
  }

  @standings.items.filter_map(standing => standing.open)
}

pub fn Offers.is_open(self, offer: Offer) -> Bool {
  @standings[offer.driver].open?.number == offer.number
}

pub fn Offers.open_rides(self, driver: DriverId) -> [RideId] {
  if @standings[driver].open is some(offer) { offer.rides } else { [] }
}

// Links the free rides into runs for the drivers who have no open offer. Those who have been silent
// for longer only get what the others can't take, since a silence wastes a whole offer's time.
pub fn Offers.next_runs(self, board: Board, now: Moment) -> List<Run> {
  schedule = board.schedule
  idle = schedule.driver_ids().filter(driver => @standings[driver].open is none)
  var free = board.rides_with(:nobody), runs = List<Run>()
  for silences in Set.of(idle.map(driver => @standings[driver].silences)).keys().sorted() {
    if free.is_empty() { break }
    candidates = idle
      .filter(driver => @standings[driver].silences == silences)
      .map(driver => Candidate { driver, accepted: board.rides_with(:accepted(driver)) })
    linked = linking.link(schedule, free, candidates, (driver, ride) => {
      not @standings[driver].passed.has(ride)
        and not board.was_released(driver, ride)
        and schedule.can_reach(driver, ride, now)
    })

    taken = Set.of(linked.flat_map(run => run.rides))
    free.retain(ride => not taken.has(ride))
    runs.append(linked)
  }

  runs
}

pub fn Offers.make(edit self, run: Run, now: Moment, expires: Moment) -> Offer {
  // The linker isn't proved, and a second run for one driver would strand the first one's rides.
  if @standings[run.driver].open is not none { panic("a run's driver has no open offer") }
  offer = Offer {
    number: @made.size + 1,
    driver: run.driver,
    rides: run.rides,
    expires,
    made_at: now,
  }

  @made.push(offer)
  @standings[run.driver].open = offer
  @standings[run.driver].had_short_notice = false
  offer
}

// It's short notice if the gateway took the open offer with less than half of its time left.
pub fn Offers.note_sent(edit self, offer: Offer, now: Moment) {
  @standings[offer.driver].had_short_notice =
    offer.made_at is some(start) and offer.expires - now < now - start
}

// The offer that a reply answers, or none if the reply isn't from that offer's driver.
pub fn Offers.answered_by(self, schedule: Schedule, reply: Reply) -> Offer? {
  if not 1 <= reply.offer <= @made.size { return none }
  offer = @made[reply.offer - 1]
  if schedule.drivers[offer.driver].name == reply.driver { offer } else { none }
}

pub fn Reply.keeps_to(self, offer: Offer, schedule: Schedule) -> Bool {
  names = offer.rides.map(ride => schedule.rides[ride].name)
  @accept.all(name => names.has(name))
}

// A ride that the driver wanted but came too late for may be offered to them again. So may one that
// was taken out of their open offer, which they may never have seen. The answer says nothing about
// a ride that has been moved since.
pub fn Offers.note_answer(edit self, offer: Offer, wanted: [RideId]) {
  open = if @is_open(offer) { @standings[offer.driver].open.take() } else { none }
  shown = (open else offer).rides.filter(ride => not @predates_move(offer.number, ride))
  edit standing = @standings[offer.driver]
  standing.silences = 0
  standing.passed.extend(shown)
  standing.passed.retain(ride => not wanted.has(ride))
}

// An offer that never went out says nothing about its rides, or an outage would use up the drivers.
// Nor does one that went out at short notice.
pub fn Offers.note_silence(edit self, offer: Offer, was_sent: Bool) {
  edit standing = @standings[offer.driver]
  standing.open = none
  standing.silences += 1
  if was_sent and not standing.had_short_notice { standing.passed.extend(offer.rides) }
}

// Returns what's left of the driver's open offer, or none if the ride wasn't in it.
pub fn Offers.take_out(edit self, driver: DriverId, ride: RideId) -> Offer? {
  offer = try @standings[driver].open
  if not offer.rides.has(ride) { return none }
  rest = Offer { ..offer, rides: offer.rides.filter(other => other != ride) }
  @standings[driver].open = rest
  @standings[driver].taken_out.add(ride)
  rest
}

pub fn Offers.was_taken_out(self, driver: DriverId, ride: RideId) -> Bool {
  @standings[driver].taken_out.has(ride)
}

// Every driver may be asked afresh.
pub fn Offers.note_move(edit self, ride: RideId) {
  proved require every driver: DriverId {
    if @open_to(driver) is some(offer) { not offer.rides.has(ride) }
  }

  claim keeps_offers(old self, self) and @made == old @made and @all_predate_move(ride)
  claim every driver: DriverId { @open_to(driver) == old @open_to(driver) }
  claim every other: RideId {
    other == ride or @moved_after.get(other) == old @moved_after.get(other)
  }

  @moved_after[ride] = @made.size
  for edit standing in @standings.items {
    standing.passed.swap_remove(ride)
    standing.taken_out.swap_remove(ride)
  }
}

// Whether the ride has been moved since the offer with this number was made.
pub fn Offers.predates_move(self, number: Int, ride: RideId) -> Bool {
  @moved_after.get(ride) is some(count) and number <= count
}

// The rides that the offer with this number was made with.
pub fn Offers.rides_in(self, number: Int) -> [RideId] { @made[number - 1].rides }

pub fn Offers.end(edit self, driver: DriverId) { @standings[driver].open = none }

pub fn Offers.end_all(edit self) {
  for edit standing in @standings.items { standing.open = none }
}
