// Devices that owe the dock their levels, after a fault or an offer that they ignored.
import random
import ../controller { Controller }
import ../simulator { Device, Manner }
import ./desk { Desk, laptop, phone, port }
import ./draws { some_levels }
import ./model

fn questions() -> Int {
  Controller.send.calls.count(call => call.args.message is :ask_levels)
}

// Polls once, on a supply that goes between 60 W and 65 W every 5 s.
fn poll_while_alternating(edit desk: Desk) {
  desk.set_supply(if desk.board.now / 5s % 2 == 0 { 65_000 } else { 60_000 })
  desk.run(5ms)
}

test "a device that missed its question after a fault is asked again, though the supply changes" {
  var desk = Desk.alone(laptop, 65_000)
  desk.board.set_defect(0, :dead)
  desk.run(100ms)
  desk.board.set_defect(0, none)
  desk.board.change_manner(0, :silent)
  desk.board.change_levels(0, phone.levels)
  while questions() < 2 { poll_while_alternating(edit desk) }

  // It ignores the offers from its old list, and takes the one from its new list.
  deadline = desk.board.now + 12s
  desk.board.change_manner(0, :indecisive)
  while questions() < 3 {
    poll_while_alternating(edit desk)
    expect desk.board.now <= deadline
  }

  desk.board.change_manner(0, :cooperative)
  for _ in 0..100 { poll_while_alternating(edit desk) }
  expect desk.powers() == [27_000]
}

test "a device that ignores every offer is asked within 12 s of each, though the supply changes" {
  var desk = Desk.new(65_000, [0]), deadline: Duration? = none
  desk.board.plug(0, Device { ..laptop, manner: :indecisive })
  for _ in 0..400 {
    sent = Controller.send.calls.size
    start = desk.board.now
    for _ in 0..100 { poll_while_alternating(edit desk) }
    for call in Controller.send.calls[sent..] {
      if call.args.message is :ask_levels { deadline = none }
      if call.args.message is :offer(_, _) { deadline = deadline else (start + 12s) }
    }

    if deadline is some(time) { expect desk.board.now <= time }
  }
}

test "however fast the offers come, and however they're answered, a question comes on time" (
  seed: u32,
) {
  set_time_limit(120s)
  var rng = random.new(seed), desk = Desk.alone(laptop)

  // It comes to owe its levels by ignoring an offer of more, or the question after a fault.
  if rng.chance(0.5) {
    desk.board.change_manner(0, :silent)
    desk.board.set_defect(0, :dead)
    desk.run(100ms)
    desk.board.set_defect(0, none)
    while desk.status(0).level is none { desk.run(5ms) }
  } else {
    desk.board.change_levels(0, phone.levels)
    desk.run(1s)
    desk.board.change_manner(0, :indecisive)
    desk.board.change_levels(0, laptop.levels)
    desk.run(5ms)
  }

  // The supply only rises, so that no offer that's ignored ends in a cut.
  desk.run(500ms)
  asked = questions()
  desk.board.change_manner(0, [Manner.cooperative, :modest, :greedy, :indecisive][rng.below(4)])
  desk.set_supply(50_000)
  gap = [1, 1, 20, 200, 1000][rng.below(5)]

  // It's due after 10 s, and a negotiation that's under way then takes half a second at most.
  for poll in 1..=2105 {
    if poll == 2000 { expect questions() == asked }
    if poll % gap == 0 { desk.set_supply(u32(50_000 + 20 * poll)) }
    desk.run(5ms)
  }

  expect questions() == asked + 1
}

// A storm seldom lines up a restart, a change of levels and a lost question, so this does.
test "however a device's levels change around a fault, the dock finds out" (seed: u32) {
  var rng = random.new(seed), desk = Desk.new(100_000, [0]), device = laptop
  device.levels = some_levels(edit rng)
  desk.board.plug(0, device)
  desk.run(1s)

  // The device announces the change if it has power, but answers nothing until it wakes up.
  device.levels = some_levels(edit rng)
  desk.board.change_manner(0, :silent)
  changes_at = rng.below(100)
  fails_at = rng.below(50)
  for poll in 0..100 + rng.below(100) {
    desk.board.set_defect(0, if 0 <= poll - fails_at < 5 { :dead } else { none })
    if poll == changes_at {
      desk.board.change_levels(0, device.levels)
      desk.board.say(0, :levels(device.levels))
    }

    desk.run(20ms, period: 20ms)
  }

  desk.board.change_manner(0, :cooperative)
  desk.run(16s, period: 40ms)
  expected = model.settled_outputs(100_000, [port(0, 0)], [device])
  expect desk.board.output(0) == expected[0]
}
