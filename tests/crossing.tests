// Lists that cross an offer or a request.
import random
import ../controller { Controller }
import ../power { Currents, Level, Levels, Milliwatts }
import ../simulator { Defect, Device, Manner }
import ./desk { Desk, laptop, level, phone, port }
import ./draws { pick, some_levels }
import ./model

const full_laptop = Levels { v20: Currents { min: 500, max: 2000 } }

// A dock on which a laptop has all the power, on port 0, and has just heard an offer of 2.5 W less
// that it hasn't answered. A phone is waiting on port 1.
fn desk_with_offer_of_less(priorities: [Int], supply: Milliwatts = 100_000) -> Desk {
  var desk = Desk.new(supply, priorities)
  desk.board.plug(0, laptop)
  desk.run(1s)
  desk.board.change_manner(0, :indecisive)
  desk.board.plug(1, phone)
  while desk.board.offer(0) is none { desk.run(5ms) }
  expect desk.board.offer(0)?.level == model.best_level(laptop, port(0, 0), supply - 2500)
  desk
}

test "a laptop whose list crosses an offer of less gets an offer from that list" {
  var desk = desk_with_offer_of_less([2, 1])
  desk.board.change_levels(0, full_laptop)
  desk.board.change_manner(0, :cooperative)
  expect desk.count_cuts(0, 3s) == 0
  expect desk.board.contract(0) == level(:v20, 2000) and desk.board.contract(1) == level(:v9, 3000)
}

test "a laptop isn't cut off because a late poll found its list ahead of its request" {
  var desk = Desk.busy([2, 1], laptop_on: 1)
  desk.board.change_manner(1, :indecisive)
  desk.board.plug(0, phone)
  while desk.board.offer(1) is none { desk.run(5ms) }
  desk.board.say(1, :levels(laptop.levels))
  desk.board.say(1, :request(level(:v20, 4875), 4875))
  desk.board.change_manner(1, :cooperative)

  desk.run(600ms, period: 600ms)
  expect desk.board.output(1) is not none and desk.count_cuts(1, 3s) == 0
  expect desk.board.contract(1) == level(:v20, 3650) and desk.board.contract(0) == level(:v9, 3000)
}

// Has port 0 list its levels every 100 ms, and returns how long it keeps its power.
fn time_until_cut(edit desk: Desk) -> Duration {
  start = desk.board.now
  for poll in 0..400 {
    if poll % 20 == 0 { desk.board.say(0, :levels(laptop.levels)) }
    desk.run(5ms)
    if desk.board.output(0) is none { break }
  }

  desk.board.now - start
}

test "a laptop that only lists is cut off after a second offer, and has two again once it restarts" {
  var desk = desk_with_offer_of_less([1, 2])
  expect time_until_cut(edit desk) == 1s and desk.status(0).reasons == [:kept_power]

  desk.board.unplug(1)
  desk.board.change_manner(0, :cooperative)
  desk.run(3s)
  desk.board.change_manner(0, :indecisive)
  desk.board.plug(1, phone)
  while desk.board.offer(0) is none { desk.run(5ms) }
  expect time_until_cut(edit desk) == 1s
}

test "the second offer is earned again by completing a change, and not by being left alone" {
  var desk = desk_with_offer_of_less([1, 2])
  desk.board.say(0, :levels(laptop.levels))
  completes_a_change = each(false, true)
  if completes_a_change { desk.board.change_manner(0, :cooperative) }
  desk.run(if completes_a_change { 1s } else { 100ms })
  desk.board.unplug(1)
  desk.run(5s)
  expect desk.board.contract(0) == level(:v20, 5000)

  desk.board.change_manner(0, :indecisive)
  earlier_offer = desk.board.offer(0)
  desk.board.plug(1, phone)
  while desk.board.offer(0) == earlier_offer { desk.run(5ms) }
  expect time_until_cut(edit desk) == if completes_a_change { 1s } else { 500ms }
}

test "a list from before an offer of less earns no second one" {
  var desk = Desk.alone(Device { ..laptop, manner: :stubborn })
  desk.board.change_levels(0, full_laptop)
  expect desk.count_cuts(0, 505ms) == 1
}

const only_5_volts = Levels { v5: Currents { max: 3000 } }

// Runs the dock, and checks that port 0 stays on, at no more than these volts.
fn run_within(edit desk: Desk, volts: Int, time: Duration) {
  for _ in 0..time / 5ms {
    desk.run(5ms)
    expect desk.board.output(0) is some(output) and output.voltage.volts <= volts
  }
}

// Runs the dock until port 0 has heard an offer of this level.
fn run_until_offered(edit desk: Desk, offer: Level) {
  while desk.board.offer(0)?.level != offer {
    desk.run(5ms)
    expect desk.board.now < 10s
  }
}

test "a port isn't raised to a voltage that its device requested and dropped, in either order" {
  var desk = Desk.new(100_000, [0])
  desk.board.plug(0, Device { ..laptop, manner: :indecisive })
  run_until_offered(edit desk, level(:v20, 5000))
  is_list_first = each(false, true)
  if is_list_first { desk.board.change_levels(0, only_5_volts) }
  desk.board.say(0, :request(level(:v20, 5000), 5000))
  if not is_list_first { desk.board.change_levels(0, only_5_volts) }
  desk.board.change_manner(0, :cooperative)

  run_within(edit desk, 5, 1s)
  expect desk.board.contract(0) == level(:v5, 3000) and desk.dock.promised() == 15_000
}

test "a device that drops a rise is told that it may draw what it had, and the rest is freed" {
  var desk = Desk.new(100_000, [2, 1])
  only_15_volts = Levels { v15: laptop.levels.v15 }
  desk.board.plug(0, Device { levels: only_15_volts })
  desk.board.plug(1, laptop)
  desk.run(1s)
  desk.board.change_levels(0, laptop.levels)
  run_until_offered(edit desk, level(:v20, 4875))
  desk.board.change_levels(0, only_15_volts)

  run_within(edit desk, 15, 1s)
  expect Controller.send.calls.last_where(call => call.args.number == 0)?.args.message
    == :ready(level(:v15, 3000))

  expect desk.board.output(0) == level(:v15, 3000) and desk.board.contract(1) == level(:v20, 2750)
}

test "a rise that has begun finishes, and then the device gets a level from its new list" {
  var desk = Desk.new(100_000, [0])
  desk.board.plug(0, laptop)
  while desk.board.output(0)?.voltage != :v20 { desk.run(5ms) }
  desk.board.change_levels(0, only_5_volts)
  run_within(edit desk, 20, 100ms)
  expect desk.board.contract(0) == level(:v20, 5000)
  run_within(edit desk, 20, 1s)
  expect desk.board.contract(0) == level(:v5, 3000)
}

test "a rise that wasn't acknowledged isn't repeated once the voltage has been dropped" {
  var desk = Desk.new(100_000, [0])
  milliamps = each(u16(100), 5000)
  desk.board.plug(0, Device { levels: Levels { v20: Currents { max: milliamps } } })
  run_until_offered(edit desk, level(:v20, milliamps))
  desk.run(5ms)
  defect = each(Defect.deaf, :loses_acknowledgments)
  desk.board.set_defect(0, defect)
  desk.run(40ms)
  desk.board.set_defect(0, none)
  desk.board.change_levels(0, only_5_volts)

  run_within(edit desk, 5, 1s)
  expect desk.board.contract(0) == level(:v5, 3000)
}

// A dock whose device has 45 W at 9 V, and has just requested an offer of 20 W at 20 V.
fn desk_with_rise_to_less() -> Desk {
  var desk = Desk.alone(Device { levels: Levels { v9: Currents { max: 5000 } } }, 45_000)
  desk.board.change_levels(0, Levels { v20: Currents { max: 1000 } })
  run_until_offered(edit desk, level(:v20, 1000))
  desk
}

test "an offer of less that's dropped after it was requested is one of the two" {
  var desk = desk_with_rise_to_less()
  levels = Levels { v12: Currents { max: 1000 } }
  desk.board.change_levels(0, levels)

  second_answer = each(Manner.cooperative, :indecisive)
  desk.board.change_manner(0, second_answer)
  run_within(edit desk, 12, 100ms)
  desk.board.say(0, :levels(levels))
  expect desk.count_cuts(0, 500ms) == if second_answer is :cooperative { 0 } else { 1 }
}

test "a device that drops both offers of less is cut off" {
  var desk = desk_with_rise_to_less()
  desk.board.change_levels(0, Levels { v15: Currents { max: 1000 } })
  run_until_offered(edit desk, level(:v15, 1000))
  desk.board.change_levels(0, only_5_volts)
  run_within(edit desk, 9, 25ms)
  expect desk.count_cuts(0, 5ms) == 1 and desk.status(0).reasons == [:kept_power]
}

const supplies: [Milliwatts; 3] = [45_000, 60_000, 100_000]

test "whatever list crosses an offer of less, and however late the poll, nobody is cut off" (
  seed: u32,
) {
  var rng = random.new(seed), device = laptop
  var desk = desk_with_offer_of_less([1, 2], pick(edit rng, supplies))
  offer = desk.board.offer(0)?.level else panic("port 0 has had no offer")
  desk.run(rng.below(100) * 5ms)
  if rng.chance(0.7) { device.levels = some_levels(edit rng) }
  for _ in 0..=rng.below(3) { desk.board.change_levels(0, device.levels) }
  if rng.chance(0.5) { desk.board.say(0, :request(offer, offer.milliamps)) }
  desk.board.change_manner(0, :cooperative)

  delay = pick(edit rng, [5ms, 300ms, 600ms, 5s])
  desk.run(delay, period: delay)
  expect desk.board.output(0) is not none and desk.count_cuts(0, 3s) == 0

  expected = model.settled_outputs(desk.dock.supply, [port(1, 0), port(2, 0)], [device, phone])
  expect [desk.board.output(0), desk.board.output(1)] == expected
}

test "whatever a device sends, power that's wanted back is free after two offers" (seed: u32) {
  var rng = random.new(seed)
  var desk = desk_with_offer_of_less([1, 2], pick(edit rng, supplies)), count = 1
  chatter = pick(edit rng, [0.02, 0.2, 0.9])
  deadline = desk.board.now + 1500ms
  while desk.status(0).promised == desk.dock.supply {
    old_offer = desk.board.offer(0)
    if rng.chance(chatter) { desk.board.change_levels(0, some_levels(edit rng)) }
    if old_offer is some(offer) and rng.chance(chatter) {
      desk.board.say(0, :request(offer.level, u16(rng.below(offer.level.milliamps + 2))))
    }

    desk.run(5ms)
    has_all_it_had = desk.status(0).promised == desk.dock.supply
    if has_all_it_had and desk.board.offer(0) is some(offer) and offer != old_offer { count += 1 }
    expect count <= 2 and desk.board.now < deadline
  }
}
