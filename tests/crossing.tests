// Lists that cross an offer or a request.
import ../power { Currents, Levels }
import ../simulator { Device }
import ./desk { Desk, laptop, level, phone }

const full_laptop = Levels { v20: Currents { min: 500, max: 2000 } }

// A 100 W dock on which a laptop has all the power, on port 0, and has just heard an offer of 97.5
// W that it hasn't answered. A phone is waiting on port 1.
fn desk_with_offer_of_less(priorities: [Int]) -> Desk {
  var desk = Desk.new(100_000, priorities)
  desk.board.plug(0, laptop)
  desk.run(1s)
  desk.board.change_manner(0, :indecisive)
  desk.board.plug(1, phone)
  while desk.board.offer(0) is none { desk.run(5ms) }
  expect desk.board.offer(0)?.level == level(:v20, 4875)
  desk
}

test "a laptop whose list crosses an offer of less gets an offer from that list" {
  var desk = desk_with_offer_of_less([2, 1])
  desk.board.change_levels(0, full_laptop)
  desk.board.change_manner(0, :cooperative)
  expect desk.count_cuts(0, 3s) == 0
  expect desk.board.contract(0) == level(:v20, 2000) and desk.board.contract(1) == level(:v9, 3000)
}

test "a laptop isn't cut off because a late poll found its list ahead of its request" {
  var desk = Desk.new(100_000, [2, 1])
  desk.board.plug(1, laptop)
  desk.run(1s)
  desk.board.change_manner(1, :indecisive)
  desk.board.plug(0, phone)
  while desk.board.offer(1) is none { desk.run(5ms) }
  desk.board.say(1, :levels(laptop.levels))
  desk.board.say(1, :request(level(:v20, 4875), 4875))
  desk.board.change_manner(1, :cooperative)

  desk.run(600ms, period: 600ms)
  expect desk.board.output(1) is not none and desk.count_cuts(1, 3s) == 0
  expect desk.board.contract(1) == level(:v20, 3650) and desk.board.contract(0) == level(:v9, 3000)
}

// Has port 0 list its levels every 100 ms, and returns how long it keeps its power.
fn time_until_cut(edit desk: Desk) -> Duration {
  start = desk.board.now
  for poll in 0..400 {
    if poll % 20 == 0 { desk.board.say(0, :levels(laptop.levels)) }
    desk.run(5ms)
    if desk.board.output(0) is none { break }
  }

  desk.board.now - start
}

test "a laptop that only lists is cut off after a second offer, and has two again once it restarts" {
  var desk = desk_with_offer_of_less([1, 2])
  expect time_until_cut(edit desk) == 1s and desk.status(0).reasons == [:kept_power]

  desk.board.unplug(1)
  desk.board.change_manner(0, :cooperative)
  desk.run(3s)
  desk.board.change_manner(0, :indecisive)
  desk.board.plug(1, phone)
  while desk.board.offer(0) is none { desk.run(5ms) }
  expect time_until_cut(edit desk) == 1s
}

test "the second offer is earned again by completing a change, and not by being left alone" {
  var desk = desk_with_offer_of_less([1, 2])
  desk.board.say(0, :levels(laptop.levels))
  completes_a_change = each(false, true)
  if completes_a_change { desk.board.change_manner(0, :cooperative) }
  desk.run(if completes_a_change { 1s } else { 100ms })
  desk.board.unplug(1)
  desk.run(5s)
  expect desk.board.contract(0) == level(:v20, 5000)

  desk.board.change_manner(0, :indecisive)
  earlier_offer = desk.board.offer(0)
  desk.board.plug(1, phone)
  while desk.board.offer(0) == earlier_offer { desk.run(5ms) }
  expect time_until_cut(edit desk) == if completes_a_change { 1s } else { 500ms }
}

test "a list from before an offer of less earns no second one" {
  var desk = Desk.new(100_000, [0])
  desk.board.plug(0, Device { ..laptop, manner: :stubborn })
  desk.run(1s)
  desk.board.change_levels(0, full_laptop)
  expect desk.count_cuts(0, 505ms) == 1
}
