import ./samples { minute, valley }

const near = DriverId(0)
const far = DriverId(1)

// One run of two rides, which the near driver can do with no empty driving.
fn new_board() -> Board {
  Board.new(valley([(300, 1, 0), (340, 0, 1)], [(1, 0, 600), (2, 0, 600)]))
}

fn first_offer(edit offers: Offers, board: Board) -> Offer {
  offers.make(offers.next_runs(board, minute(0))[0], minute(0), minute(10))
}

test "a driver has one open offer, and isn't offered what they refused" {
  board = new_board()
  var offers = Offers.new(board.schedule)
  offer = first_offer(edit offers, board)
  expect offer.driver == near and offers.open() == [offer]
  expect offers.next_runs(board, minute(0))[0].driver == far

  offers.note_answer(offer, [])
  offers.note_answer(first_offer(edit offers, board), [])
  expect offers.open().is_empty() and offers.next_runs(board, minute(0)).is_empty()
}

test "a silent driver goes last, and only passes on an offer that was sent" {
  was_sent = each(true, false)
  board = new_board()
  var offers = Offers.new(board.schedule)
  offers.note_silence(first_offer(edit offers, board), was_sent)
  second = first_offer(edit offers, board)
  expect second.driver == far

  offers.note_answer(second, [])
  expect offers.next_runs(board, minute(0)).map(run => run.driver)
    == if was_sent { [] } else { [near] }
}

test "a silent driver who answers no longer goes last" {
  board = new_board()
  var offers = Offers.new(board.schedule)
  offer = first_offer(edit offers, board)
  offers.note_silence(offer, was_sent: true)
  offers.note_answer(offer, offer.rides)
  expect first_offer(edit offers, board).driver == near
}

test "a ride isn't offered to a driver who could no longer get to it" {
  board = new_board()
  expect Offers.new(board.schedule).next_runs(board, minute(301))
    == [Run { driver: near, rides: [RideId(1)] }]
}

test "a reply has to match its offer" {
  board = new_board()
  var offers = Offers.new(board.schedule)
  offer = first_offer(edit offers, board)
  reply = Reply { driver: "D0", offer: 1, accept: ["R1"] }
  expect offers.answered_by(board.schedule, reply) == offer
    and reply.keeps_to(offer, board.schedule)
  expect not Reply { ..reply, accept: ["R1", "R9"] }.keeps_to(offer, board.schedule)

  wrong =
    each(Reply { ..reply, driver: "D1" }, Reply { ..reply, offer: 0 }, Reply { ..reply, offer: 2 })
  expect offers.answered_by(board.schedule, wrong) is none
}
