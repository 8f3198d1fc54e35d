// The gateway and the drivers behind it, as they behave on a good day. It checks every message
// against what has been said before.
import json { Json }
import server/scenarios { FakeResponse, PeerRequest, Peers }

pub data Posted is Json {
  kind: Text,
  to: Text,
  driver: Text = "",
  offer: Int = 0,
  expires: Moment = Moment.epoch(),
  rides: List<Text>,
  missed: List<Text> = [],
  waiting: List<Text> = [],
  text: Text,
}

// A driver answers each offer after `delay`, and accepts the rides in `wants`. One with no habit
// never answers.
data Habit { wants: List<Text>, delay: Duration }

// One try at sending a message, which may be a repeat.
data Call { kind: Text, at: Moment }

data Answer { at: Moment, driver: Text, accept: List<Text>, body: Text }

// `messages` are by idempotency key. `owners` has the driver who was named for each ride. A page of
// replies is chosen as it's asked for, and then takes `page_delay` to arrive. `changed` has the
// rides that the operator will change, about which a message may contradict an earlier one.
pub shared type FakeGateway {
  pub messages: Map<Text, Posted> = Map(),
  pub dead_phones: List<Text> = [],
  pub has_broken_messages: Bool = false,
  pub has_broken_replies: Bool = false,
  pub has_stuck_pages: Bool = false,
  pub page_delay: Duration = 0s,
  pub earliest_answer: Moment = Moment.epoch(),
  pub changed: List<Text> = [],
  now: Moment = Moment.epoch(),
  calls: List<Call> = [],
  tried: Map<Text, Posted> = Map(),
  habits: Map<Text, Habit> = Map(),
  answers: List<Answer> = [],
  owners: Map<Text, Text> = Map(),
  accepted_in_time: List<(Text, Text)> = [],  // Each is a ride and its driver.
}

pub fn FakeGateway.new() -> FakeGateway { FakeGateway {} }

pub fn FakeGateway.set_habit(edit self, driver: Str, wants: List<Text>, delay: Duration) {
  @habits[driver] = Habit { wants, delay }
}

// Adds replies that answer no offer, ahead of any that are still to come.
pub fn FakeGateway.add_junk(edit self, count: Size) {
  @answers.grow_by(count, Answer { at: @now, driver: "", accept: [], body: "null" })
  @answers.sort_by(said => said.at)
}

// Adds a reply at once, whatever the driver's habit is.
pub fn FakeGateway.add_reply(edit self, driver: Str, offer: Int, accept: List<Text>) {
  @add_answer(@now, driver, offer, accept)
}

fn FakeGateway.add_answer(edit self, at: Moment, driver: Str, offer: Int, accept: List<Text>) {
  body = json.object().put("driver", driver).put("offer", offer).put("accept", accept).finish()
  @answers.push(Answer { at, driver, accept, body })
  @answers.sort_by(said => said.at)
}

pub fn FakeGateway.offers(self) -> List<Text> {
  offers = @messages.values().filter(message => message.kind == "offer")
  offers.map(offer => "{offer.driver} {offer.rides.join(" ")}").sorted()
}

pub fn FakeGateway.notices(self) -> List<Text> {
  @messages.values()
    .filter_map(message => match message.kind {
      "confirmation" => "{message.to} {message.driver}"
      "warning" => "{message.to} warned"
      "cancellation" => "{message.to} cancelled"
      else => none
    })
    .sorted()
}

pub fn FakeGateway.receipts_to(self, driver: Str) -> List<Posted> {
  @messages.values().filter(message => message.kind == "receipt" and message.driver == driver)
}

// Each message to the phone, in order, as its kind, its driver and its rides.
pub fn FakeGateway.told(self, phone: Str) -> List<Text> {
  @messages.values().filter(message => message.to == phone).map(message => {
    missed = message.missed.map(ride => "-{ride}") + message.waiting.map(ride => "{ride}?")
    ([message.kind, message.driver] + message.rides + missed).filter(word => word != "").join(" ")
  })
}

// The rides that drivers have been told are theirs.
pub fn FakeGateway.promised_rides(self) -> Set<Text> {
  receipts = @messages.values().filter(message => message.kind == "receipt")
  Set.of(receipts.flat_map(receipt => receipt.rides))
}

// The acceptances that came before their offers expired, and that no passenger has been told of.
pub fn FakeGateway.lost_acceptances(self) -> List<(Text, Text)> {
  confirmations = @messages.values().filter(message => message.kind == "confirmation")
  @accepted_in_time.filter(((ride, driver)) => {
    not confirmations.any(message => message.driver == driver and message.rides == [ride])
  })
}

// The rides that drivers were told to wait for, with no later receipt that gave the outcome.
pub fn FakeGateway.left_waiting(self) -> List<(Text, Text)> {
  var waiting = List<(Text, Text)>()
  for _, message in @messages {
    if message.kind != "receipt" { continue }
    settled = message.rides + message.missed
    waiting.retain(((ride, driver)) => driver != message.driver or not settled.has(ride))
    waiting.append(message.waiting.map(ride => (ride, message.driver)))
  }

  waiting
}

pub fn FakeGateway.times_of(self, kind: Str) -> List<Moment> {
  @calls.filter(call => call.kind == kind).map(call => call.at)
}

pub FakeGateway is Peers {
  fn respond(edit self, request: PeerRequest) -> FakeResponse {
    expect request.header("authorization") == "Bearer placeholder-token"

    // A reply that has arrived stays, even if the machine's clock is set back.
    @now = max(@now, request.at)
    match request.route {
      ["POST", "evenings", _, "messages"] => @post(request)
      ["GET", "evenings", _, "replies"] => @replies(request)
      else => FakeResponse { status: 404 }
    }
  }
}

fn FakeGateway.post(edit self, request: PeerRequest) -> FakeResponse {
  key = request.header("idempotency-key") else panic("a message has a key")
  message = json.try_decode<Posted>(request.body) else panic("a message is JSON")
  @calls.push(Call { kind: message.kind, at: @now })
  expect @tried.get_or_insert(key, message) == message
  if @has_broken_messages { return FakeResponse { status: 500 } }
  if @dead_phones.has(message.to) { return FakeResponse { status: 422 } }
  if not @messages.has(key) {
    @check(message)
    @messages[key] = message
    if message.kind == "offer" { @answer(message) }
  }

  FakeResponse {}
}

fn FakeGateway.check(edit self, message: Posted) {
  if message.kind is "confirmation" | "warning" | "cancellation" {
    may_follow = message.rides.all(ride => @changed.has(ride))
    expect not @messages.any((_, earlier) => {
      earlier.to == message.to and (earlier.kind == "cancellation" or not may_follow)
    })
  }

  for ride in message.rides {
    if @changed.has(ride) { continue }
    expect message.kind != "cancellation"
    if message.kind is "receipt" | "update" | "confirmation" {
      expect @answers.any(
        said => said.at <= @now and said.driver == message.driver and said.accept.has(ride)
      )
    }

    // Nobody is ever told anything that contradicts a receipt, a confirmation or a warning.
    if message.kind != "offer" {
      expect @owners.get_or_insert(ride, message.driver) == message.driver
    }
  }
}

fn FakeGateway.answer(edit self, offer: Posted) {
  habit = @habits.get(offer.driver) else return
  accept = offer.rides.filter(ride => habit.wants.has(ride))
  at = max(@now + habit.delay, @earliest_answer)
  if at < offer.expires {
    @accepted_in_time.append(accept.map(ride => (ride, offer.driver)))
  }

  @add_answer(at, offer.driver, offer.offer, accept)
}

// A page has just one reply, so that they're often left waiting.
fn FakeGateway.replies(self, request: PeerRequest) -> FakeResponse {
  if @has_broken_replies { return FakeResponse { status: 500 } }
  if @has_stuck_pages {
    return FakeResponse { body: `{"replies":[],"has_more":true}` }
  }

  after = request.query.get("after")?.to_int() else panic("a read says where it starts")
  waiting = @answers.filter(said => said.at <= @now)[after..].map(said => said.body)
  FakeResponse {
    body: json.object()
      .raw_list("replies", waiting.first_items(1))
      .put("has_more", waiting.size > 1)
      .finish(),
    delay_ms: @page_delay.ms(),
  }
}
