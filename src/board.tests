import ./samples { minute, valley }

const xan = DriverId(0)
const yul = DriverId(1)

// The first two rides overlap, and the third can follow either.
fn new_board() -> Board {
  Board.new(valley([(300, 1, 0), (310, 1, 0), (400, 0, 1)], [(1, 0, 600), (1, 0, 400)]))
}

test "a late acceptance doesn't take a ride that's on offer to another driver, or theirs" {
  var board = new_board()
  board.offer(xan, [RideId(0)])
  board.withdraw(xan)
  board.offer(yul, [RideId(0)])
  board.accept(xan, RideId(0))
  expect board.holder(RideId(0)) == :offered(yul)

  board.accept(yul, RideId(0))
  board.withdraw(yul)
  board.accept(xan, RideId(0))
  expect board.holder(RideId(0)) == :accepted(yul)
}

test "a late acceptance gets a free ride, unless it clashes with the driver's next offer" {
  var board = new_board()
  board.offer(xan, [RideId(1)])
  board.accept(xan, RideId(0))
  board.accept(xan, RideId(2))
  expect board.holders == [:nobody, :offered(xan), :accepted(xan)]
}

test "a ride that ends after a driver's hours isn't free for them" {
  expect not new_board().is_free_for(yul, RideId(2))
}

test "all that rules a driver out is given, and a ride doesn't clash with itself" {
  var board = new_board()
  board.offer(xan, [RideId(0)])
  expect board.obstacles_to_assigning(xan, RideId(0), minute(300)) == []
  expect board.obstacles_to_assigning(xan, RideId(1), minute(311)) == [:clash(RideId(0)), :too_far]
  expect board.obstacles_to_assigning(yul, RideId(2), minute(0)) == [:ends_earlier]

  late_start = Board.new(valley([(300, 1, 0)], [(2, 281, 600)]))
  expect late_start.obstacles_to_assigning(xan, RideId(0), minute(0)) == [:starts_later]
}

fn Board.move_to(edit self, ride: Int, pickup: Int, now: Int = 0) {
  @apply(Change { ride: RideId(ride), action: :move(Stamp { at: minute(pickup) }) }, minute(now))
}

test "a ride that has a driver is only moved to a time that they can make, to the minute" {
  var board = Board.new(valley([(300, 1, 0), (400, 1, 0)], [(2, 200, 600)]))
  board.accept(xan, RideId(0))
  if each(true, false) { board.accept(xan, RideId(1)) } else { board.offer(xan, [RideId(1)]) }
  (allowed, refused, obstacle) = each(
    (220, 219, Obstacle.starts_later),
    (340, 341, Obstacle.clash(RideId(1))),
    (460, 459, Obstacle.clash(RideId(1))),
    (570, 571, Obstacle.ends_earlier),
  )

  before = board
  expect board.move_to(0, refused) fails Objection.would_strand(xan, [obstacle])
  expect board == before

  board.move_to(0, allowed)
  expect board.pickup(RideId(0)).at == minute(allowed) and board.holders == before.holders
}

test "the clock can rule out an earlier pickup for its driver, but not a later one" {
  var board = Board.new(valley([(300, 1, 0)], [(2, 200, 600)]))
  board.accept(xan, RideId(0))
  expect board.move_to(0, 289, now: 270) fails Objection.would_strand(xan, [:too_far])
  board.move_to(0, 290, now: 270)
  board.move_to(0, 295, now: 289)
  expect board.move_to(0, 296, now: 296) fails Objection.not_after_now
}

test "a new offset alone is judged like a later time" {
  var board = Board.new(valley([(300, 1, 0)], [(2, 200, 600)]))
  board.accept(xan, RideId(0))
  pickup = Stamp { at: minute(300), utc_offset: each(-3600, 3600) }
  change = Change { ride: RideId(0), action: :move(pickup) }
  expect board.apply(change, minute(300)) fails Objection.not_after_now

  board.apply(change, minute(299))
  expect board.pickup(RideId(0)) == pickup
}

test "a ride that's only on offer can be moved to any time, and is then free" {
  var board = new_board()
  board.offer(xan, [RideId(0), RideId(2)])
  board.move_to(0, each(301, 400, 9000))
  expect board.holders == [:nobody, :nobody, :offered(xan)]
}
