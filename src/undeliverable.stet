// Which undelivered messages the operator has to pass on. There are two exceptions. An offer is
// left out, since its loss leaves nobody misinformed. So is a list of a driver's rides that got
// 422, once a later list to that driver has been written.
part of outbox

// The messages to pass on: those that got 422, and then those that are still waiting.
pub fn Outbox.untold(self, board: Board) -> List<Message> {
  claim every letter in @letters { letter.message is :offer(_) or result.has(letter.message) }
  claim every at, message in @undeliverable { result.has(message) or @is_needless(at, board) }

  listed = @still_listed().filter(message => not is_left_by_old_version(message, board))
  messages = listed + @letters.map(letter => letter.message)
  messages.filter(message => message is not :offer(_))
}

// Nobody has to be given this one of the undeliverable messages.
pub spec fn Outbox.is_needless(self, at: Size, board: Board) -> Bool {
  @undeliverable.get(at) is some(message)
    and (message is :offer(_) or @has_later_list(at) or is_left_by_old_version(message, board))
}

// ## Lists of a driver's rides

// A receipt or an update lists all of a driver's rides, so they only need the latest.
pub fn Message.replaces_list(self, earlier: Message) -> Bool {
  @listed_driver() is some(driver) and earlier.listed_driver() == driver
}

fn Message.listed_driver(self) -> DriverId? {
  match self {
    :receipt(receipt) => receipt.driver
    :update(update) => update.driver
    else => none
  }
}

// The undeliverable messages, less the lists that a later one replaces.
fn Outbox.still_listed(self) -> List<Message> {
  claim every at, message in @undeliverable { result.has(message) or @has_later_list(at) }

  var kept = List<Message>()
  for at, message in @undeliverable {
    if not @has_later_list(at) { kept.push(message) }
  }

  kept
}

// The later list may have got 422 too, or be waiting.
fn Outbox.has_later_list(self, at: Size) -> Bool {
  earlier = @undeliverable[at]
  earlier.listed_driver() is not none
    and (@undeliverable[at + 1..].any(later => later.replaces_list(earlier))
      or @letters.any(later => later.message.replaces_list(earlier)))
}

// A message that's sent leaves the outbox, where `has_later_list` could no longer find it. So the
// lists that it replaces leave with it.
fn forget_replaced_lists(edit undeliverable: List<Message>, sent: Message) {
  undeliverable.retain(earlier => not sent.replaces_list(earlier))
}

// ## Only for evenings with the layout in saved/0006, or an older one

// Those versions had no `forget_replaced_lists`, so a list that they should have dropped can only
// be told by its wrong rides.
fn is_left_by_old_version(message: Message, board: Board) -> Bool {
  match message {
    :receipt(receipt) => receipt.rides != board.rides_with(:accepted(receipt.driver))
    :update(update) => update.rides != board.rides_with(:accepted(update.driver))
    else => false
  }
}
