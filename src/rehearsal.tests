// Plays an evening from generated events, and checks each one. It keeps its own records of what the
// operator did, what the gateway was sent and what the phones got, and judges the evening by those.
import ./board { Board, Change, Holder }
import ./evening { Evening, saved_and_read_back }
import ./offers { Offer, Reply }
import ./outbox { Delivery, Message, Receipt }
import ./samples { minute, random_schedule }
import ./schedule { DriverId, PlaceId, Ride, RideId }
import ./stamp { Stamp }
import ./wording { Envelope }

// ## What can happen

pub const cutoff = minute(200)

pub type Event = step(Step) | change(ChangePick)

// What happens without the operator. `answer` picks one of the offers that have arrived, however
// old. `deliver` tries the next letters, and has an outcome for each call.
pub type Step =
  | round
  | answer(offer: u8, accepted: RideBits)
  | pass_time
  | deliver([Outcome; 4])
  | restart

// Bit 0 stands for R0, bit 1 for R1, and so on.
pub type RideBits = u8

pub const every_ride: RideBits = u8.max_value()

pub table Outcome      | arrives: Bool | delivery: Delivery {
  taken                | true          | :sent
  arrived_but_failed   | true          | :unknown
  lost                 | false         | :unknown
  rejected             | false         | :unreachable
  arrived_but_rejected | true          | :unreachable
}

// A release is from whoever has the ride if `is_apt`. `restate` moves a ride to the instant that it
// has, by another clock.
pub type ChangePick =
  | cancel(ride: u8)
  | release(ride: u8, driver: u8, is_apt: Bool)
  | assign(ride: u8, driver: u8)
  | move(ride: u8, time: u8)
  | restate(ride: u8, offset: u8)

// Every ten minutes, from just before the cutoff until every driver's hours have ended.
const pickup_times: List<Moment> = List.filled_by(52, at => cutoff + 10m * (at - 1))
const utc_offsets = [-3600, 0, 3600]

pub fn pick_from<T: Copy>(choices: [T], pick: u8) -> T { choices[Int(pick) % choices.size] }

pub fn rides_in(offer: Offer, bits: RideBits) -> List<RideId> {
  offer.rides.filter(ride => (bits >> Int(ride)) & 1 == 1)
}

pub fn owner(evening: Evening, ride: RideId) -> DriverId? {
  if evening.board.holder(ride) is :accepted(driver) { driver } else { none }
}

// ## Playing an evening

pub type Rehearsal {
  pub readonly evening: Evening,
  pub now: Moment = minute(0),
  pub readonly operator: Operator = Operator {},
  pub readonly calls: Calls = Calls {},
  pub readonly phones: Phones = Phones {},
}

pub fn Rehearsal.new(seed: u64, ride_count: Size, driver_count: Size) -> Rehearsal {
  day = random_schedule(seed, ride_count, driver_count)
  Rehearsal { evening: Evening.new("e", Stamp { at: cutoff }, day) }
}

pub fn Rehearsal.play(edit self, event: Event) {
  match event {
    :step(step) => @step(step)
    :change(pick) => @change(@change_for(pick))
  }
}

pub fn Rehearsal.step(edit self, step: Step) {
  before = @evening
  match step {
    :round => @evening.make_offers(@evening.next_runs(@now), 10m, @now)
    :answer(pick, accepted) => if not @phones.offers.is_empty() {
      @answer(pick_from(@phones.offers, pick), accepted)
    }
    :pass_time => @pass_time_to(min(@now + 6m, cutoff))
    :deliver(outcomes) => @deliver(outcomes)
    :restart => @evening = saved_and_read_back(@evening)
  }

  @check_evening(before, was_assignment: false)
}

pub fn Rehearsal.pass_time_to(edit self, time: Moment) {
  @now = time
  @evening.expire_offers(time, time)
}

pub fn Rehearsal.close_at(edit self, time: Moment) {
  @now = time
  @evening.close(time, had_unread_replies: false)
}

pub fn Rehearsal.answer(edit self, offer: Offer, accepted: RideBits) {
  (before, wanted) = (@evening, rides_in(offer, accepted))
  names = wanted.map(ride => "R{Int(ride)}")
  reply = Reply { driver: "D{Int(offer.driver)}", offer: offer.number, accept: names }
  expect @evening.hear(reply, @now)

  some(:receipt(receipt)) = @evening.outbox.letters.last()?.message else panic("it gets a receipt")
  expect wanted.all(ride => (receipt.rides + receipt.missed + receipt.waiting).has(ride))
  for ride in wanted.filter(ride => @operator.moved_since.has((offer.number, ride))) {
    has_it = owner(@evening, ride) == offer.driver
    expect has_it == (owner(before, ride) == offer.driver)
    expect has_it or receipt.gone.has(ride)
  }

  // An answer in time only misses what a change has taken out of the offer.
  if before.offers.open().first_where(other => other.number == offer.number) is some(open) {
    expect receipt.gone == receipt.missed
    expect wanted.all(ride => receipt.rides.has(ride) or not open.rides.has(ride))
    expect wanted.all(ride => owner(@evening, ride) == offer.driver or @operator.changed.has(ride))
  }
}

fn Rehearsal.deliver(edit self, outcomes: [Outcome]) {
  for at, letter in @evening.outbox.due(@now, outcomes.size) {
    call = Call { message: letter.message, sent: words_of(@evening, letter.message), at: @now }
    @calls.check(@evening, letter.number, call)
    @calls.note(letter.number, call, outcomes[at])
    if letter.message is :receipt(receipt) { @promise(receipt) }
    if outcomes[at].arrives and @calls.arrived.add(letter.number) {
      @operator.check_message(@evening, letter.message)
      @phones.receive(call)
    }

    @evening.record_delivery(letter, outcomes[at].delivery, @now)
  }
}

// Only the operator's change lets one ride be promised to two drivers.
fn Rehearsal.promise(edit self, receipt: Receipt) {
  for ride in receipt.rides.filter(ride => not @operator.changed.has(ride)) {
    expect @calls.promised.get_or_insert(ride, receipt.driver) == receipt.driver
  }
}

// The gateway takes every letter that's due. Returns their messages.
pub fn Rehearsal.deliver_all(edit self) -> List<Message> {
  var sent = List<Message>()
  while @evening.outbox.due(@now, 1).first() is some(letter) {
    sent.push(letter.message)
    @deliver([Outcome.taken])
  }

  sent
}

pub fn Rehearsal.pick_ride(self, pick: u8) -> RideId {
  pick_from(@evening.board.schedule.ride_ids(), pick)
}

fn Rehearsal.pick_driver(self, pick: u8) -> DriverId {
  pick_from(@evening.board.schedule.driver_ids(), pick)
}

fn Rehearsal.change_for(self, pick: ChangePick) -> Change {
  match pick {
    :cancel(ride) => Change { ride: @pick_ride(ride), action: :cancel }
    :release(ride, driver, is_apt) => {
      apt = if is_apt { owner(@evening, @pick_ride(ride)) } else { none }
      Change { ride: @pick_ride(ride), action: :release(apt else @pick_driver(driver)) }
    }
    :assign(ride, driver) => Change {
      ride: @pick_ride(ride),
      action: :assign(@pick_driver(driver)),
    }
    :move(ride, time) => Change {
      ride: @pick_ride(ride),
      action: :move(Stamp { at: pick_from(pickup_times, time) }),
    }
    :restate(ride, offset) => {
      at = @evening.board.pickup(@pick_ride(ride)).at
      pickup = Stamp { at, utc_offset: pick_from(utc_offsets, offset) }
      Change { ride: @pick_ride(ride), action: :move(pickup) }
    }
  }
}

pub fn Rehearsal.change(edit self, change: Change) {
  (ride, before) = (change.ride, @evening)
  if change.action is :assign(driver) { @operator.check_who(before, ride, driver, @now) }
  was_made = {
    @evening.apply(change, @now)
    true
  } catch _ {
    false
  }

  expected = @operator.holder_after(before, change, @now)
  expect was_made == (expected is not none)
  if expected is some(holder)
      and (holder != before.board.holder(ride)
        or pickup_after(before, change) != before.board.pickup(ride)) {
    check_board(before, @evening.board, change, holder)
    @operator.note(change, owner(before, ride), @phones.offers)
  } else {
    expect @evening == before
  }

  @check_evening(before, was_assignment: change.action is :assign(_))
}

// What has to hold after every event.
fn Rehearsal.check_evening(self, before: Evening, was_assignment: Bool) {
  check_no_ride_is_stuck(@evening)
  check_lists_to_pass_on(@evening)
  expect not @evening.waits.any(wait => @operator.moved_since.has((wait.offer, wait.ride)))
  expect Set.of(@evening.board.rides_with(:cancelled)) == @operator.cancelled
  for (ride, driver) in @operator.released {
    expect @evening.board.holder(ride) != :offered(driver)
    expect not @evening.waits.any(wait => wait.ride == ride and wait.driver == driver)
    expect owner(@evening, ride) != driver or owner(before, ride) == driver or was_assignment
  }
}

// No ride is held for an offer that has ended.
fn check_no_ride_is_stuck(evening: Evening) {
  for ride in evening.board.schedule.ride_ids() {
    if evening.board.holder(ride) is :offered(driver) {
      expect evening.offers.open().any(offer => offer.driver == driver and offer.rides.has(ride))
    }
  }
}

// The lists of the driver's rides that the report gives, in its order.
pub fn lists_to_pass_on(evening: Evening, driver: DriverId) -> List<List<RideId>> {
  evening.untold().filter_map(message => match message {
    :receipt(receipt) if receipt.driver == driver => receipt.rides
    :update(update) if update.driver == driver => update.rides
    else => none
  })
}

// The last is true, and one that got 422 is only given if it's the driver's only one.
fn check_lists_to_pass_on(evening: Evening) {
  for driver in evening.board.schedule.driver_ids() {
    lists = lists_to_pass_on(evening, driver)
    if lists.last() is some(last) { expect last == evening.board.rides_with(:accepted(driver)) }
    waiting = evening.outbox.letters.count(letter => {
      (letter.message is :receipt(receipt) and receipt.driver == driver)
        or (letter.message is :update(update) and update.driver == driver)
    })

    expect lists.size <= max(waiting, 1)
  }
}

// ## What the operator did

// `moved_since` has the number of each offer that has arrived, with each ride that was moved later.
pub type Operator {
  changed: Set<RideId> = Set(),
  cancelled: Set<RideId> = Set(),
  released: Set<(RideId, DriverId)> = Set(),
  moved_since: Set<(Int, RideId)> = Set(),
}

// `had` is the driver who had accepted the ride.
fn Operator.note(edit self, change: Change, had: DriverId?, offers: [Offer]) {
  @changed.add(change.ride)
  match change.action {
    :cancel => @cancelled.add(change.ride)
    :release(_) | :assign(_) => if had is some(driver) { @released.add((change.ride, driver)) }
    :move(_) => for offer in offers { @moved_since.add((offer.number, change.ride)) }
  }
}

// Who should hold the ride after the change, or none if it should be refused.
fn Operator.holder_after(self, before: Evening, change: Change, now: Moment) -> Holder? {
  (ride, board) = (change.ride, before.board)
  if @cancelled.has(ride) and change.action is not :cancel { return none }
  (had, was_at) = (owner(before, ride), board.pickup(ride))
  match change.action {
    :cancel => Holder.cancelled
    :release(driver) => if had == driver { Holder.nobody } else { none }
    :assign(driver) => {
      is_allowed = had == driver or could_drive(board, driver, ride, was_at, now)
      if is_allowed { Holder.accepted(driver) } else { none }
    }
    :move(pickup) => {
      if pickup == was_at { return board.holder(ride) }
      if pickup.at <= max(now, cutoff) { return none }
      driver = had else return Holder.nobody
      leaving = if pickup.at < was_at.at { now } else { minute(0) }
      if could_drive(board, driver, ride, pickup, leaving) { Holder.accepted(driver) } else { none }
    }
  }
}

fn Operator.check_who(self, evening: Evening, ride: RideId, driver: DriverId, now: Moment) {
  if @cancelled.has(ride) { return }
  expect evening.board.stand_ins(ride, now).has(driver)
    == (could_drive(evening.board, driver, ride, evening.board.pickup(ride), now)
      and owner(evening, ride) != driver
      and not @released.has((ride, driver)))
}

// Worked out from the numbers, and not by the schedule's rules.
fn could_drive(board: Board, id: DriverId, ride: RideId, pickup: Stamp, now: Moment) -> Bool {
  day = board.schedule
  (driver, trip) = (day.drivers[id], Ride { ..day.rides[ride], pickup })
  var starts: List<(PlaceId, Moment)> = [(driver.base, now)]
  accepted = day.in_pickup_order(board.rides_with(:accepted(id)).filter(other => other != ride))
  for other in accepted.map(other => day.rides[other]) {
    if other.pickup.at < trip.pickup.at {
      starts.truncate(1)
      starts.push((other.to, max(now, other.pickup.at + 1m * day.minutes(other.from, other.to))))
    }
  }

  if starts.all(((place, time)) => time + 1m * day.minutes(place, trip.from) > trip.pickup.at)
      or driver.start + 1m * day.minutes(driver.base, trip.from) > trip.pickup.at
      or trip.pickup.at + 1m * day.minutes(trip.from, trip.to) > driver.end {
    return false
  }

  held = board.rides_with(:accepted(id)) + board.rides_with(:offered(id))
  held.filter(other => other != ride).map(other => day.rides[other]).all(other => {
    (first, second) = if trip.pickup.at < other.pickup.at { (trip, other) } else { (other, trip) }
    needed = day.minutes(first.from, first.to) + day.minutes(first.to, second.from)
    second.pickup.at - first.pickup.at >= max(1m * needed, 1ms)
  })
}

fn pickup_after(before: Evening, change: Change) -> Stamp {
  if change.action is :move(pickup) { pickup } else { before.board.pickup(change.ride) }
}

// The change has reached its own ride, and any other only if a waiting driver now has room for it.
fn check_board(before: Evening, after: Board, change: Change, holder: Holder) {
  var holders = copy before.board.holders
  holders[Int(change.ride)] = holder
  for wait in before.waits.filter(wait => wait.ride != change.ride) {
    fits = after.schedule.ride_ids().all(other => {
      holders[Int(other)].driver() != wait.driver
        or after.schedule.can_share_driver(wait.ride, other)
    })

    if fits and holders[Int(wait.ride)] is :nobody {
      holders[Int(wait.ride)] = :accepted(wait.driver)
    }
  }

  var rides = copy before.board.schedule.rides
  rides[Int(change.ride)].pickup = pickup_after(before, change)
  expect after.holders == holders and after.schedule.rides == rides
  expect after.as_booked() == before.board.as_booked()
}

// What the ride's passenger should be told now.
pub fn Operator.truth_for(self, evening: Evening, ride: RideId) -> Message {
  if @cancelled.has(ride) { return :cancellation(ride) }
  if owner(evening, ride) is some(driver) { :confirmation(ride, driver) } else { :warning(ride) }
}

// A message has to be true as it arrives.
fn Operator.check_message(self, evening: Evening, message: Message) {
  match message {
    :offer(offer) => {
      expect offer.rides.all(ride => not @cancelled.has(ride))
      expect offer.rides.all(ride => not @released.has((ride, offer.driver)))
    }
    :receipt(receipt) => {
      expect receipt.rides.all(ride => owner(evening, ride) == receipt.driver)
      expect receipt.waiting.all(ride => not @cancelled.has(ride))
    }
    :update(update) => {
      expect update.rides.all(ride => owner(evening, ride) == update.driver)
      expect update.news.all(
        news => update.rides.has(news.ride()) == (news is :assigned(_) | :moved(_))
      )
    }
    :confirmation(ride, _) | :warning(ride) | :cancellation(ride) => {
      expect message == @truth_for(evening, ride)
      expect evening.is_closed or message is :cancellation(_)
    }
  }
}

// ## What the gateway was sent

type Call { message: Message, sent: Envelope, at: Moment }

fn words_of(evening: Evening, message: Message) -> Envelope {
  wording.envelope(evening.board.schedule, evening.cutoff, message)
}

// Letters are known by their numbers. `promised` has each ride that a receipt has called a
// driver's, whether or not it arrived.
pub type Calls {
  first_words: Map<Int, Text> = Map(),
  arrived: Set<Int> = Set(),
  in_flight: Map<Int, Call> = Map(),  // The gateway may still act on these.
  pub readonly promised: Map<RideId, DriverId> = Map(),
  pub readonly rejected_phones: Set<Text> = Set(),  // Their owners are left to the operator.
}

fn Calls.check(self, evening: Evening, number: Int, call: Call) {
  if @first_words.get(number) is some(words) { expect call.sent.text == words }

  // One that shows a time that has since changed could arrive after this one.
  for _, earlier in @in_flight {
    if earlier.sent.to == call.sent.to and call.at < earlier.at + 5s {
      expect words_of(evening, earlier.message) == earlier.sent
    }
  }
}

fn Calls.note(edit self, number: Int, call: Call, outcome: Outcome) {
  _ = @first_words.get_or_insert(number, call.sent.text)
  if outcome.delivery is :unknown {
    @in_flight[number] = call
  } else {
    _ = @in_flight.swap_remove(number)
  }

  if outcome.delivery is :unreachable { @rejected_phones.add(call.sent.to) }
}

// ## What the phones got

pub data Phones {
  offers: List<Offer> = [],
  last_notices: Map<RideId, Message> = Map(),
  last_lists: Map<DriverId, List<RideId>> = Map(),
  last_words: Map<Text, Text> = Map(),  // These are by phone, and leave out offers.
  waiting: Set<(RideId, DriverId)> = Set(),
}

fn Phones.receive(edit self, call: Call) {
  if call.message is not :offer(_) { @last_words[call.sent.to] = call.sent.text }
  match call.message {
    :offer(offer) => @offers.push(offer)
    :receipt(receipt) => {
      @last_lists[receipt.driver] = receipt.rides
      for ride in receipt.rides + receipt.missed {
        _ = @waiting.swap_remove((ride, receipt.driver))
      }

      for ride in receipt.waiting { @waiting.add((ride, receipt.driver)) }
    }
    :update(update) => @last_lists[update.driver] = update.rides
    :confirmation(ride, _) | :warning(ride) | :cancellation(ride) => {
      expect @last_notices.get(ride) is not some(:cancellation(_))
      @last_notices[ride] = call.message
    }
  }
}
