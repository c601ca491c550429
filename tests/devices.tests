// Devices that don't answer as they should.
import ../controller { Controller, Reading }
import ../power { Levels, starting_level }
import ../simulator { Defect, Device, Manner }
import ./desk { Desk, laptop, level, offers, phone }

// A 100 W dock, with a laptop on port 0 and a phone of lower priority on port 1.
fn laptop_and_phone(manner: Manner) -> Desk {
  var desk = Desk.new(100_000, [2, 1])
  desk.board.plug(0, Device { ..laptop, manner })
  desk.board.plug(1, phone)
  desk.run(2s)
  desk
}

test "a device that makes no valid request stays on 5 V, and the next one gets the power" {
  desk = laptop_and_phone(each(Manner.silent, :indecisive, :greedy))
  expect desk.board.output(0) == starting_level and desk.board.output(1) == level(:v9, 3000)
  expect desk.dock.promised() == 29_500
}

test "what a device doesn't request goes to the next one" {
  desk = laptop_and_phone(:modest)
  expect desk.board.output(0) == level(:v20, 2438) and desk.board.output(1) == level(:v9, 3000)
  expect desk.dock.promised() == 48_760 + 27_000
}

test "a device that wakes up late is asked again" {
  var desk = laptop_and_phone(each(Manner.silent, :indecisive))
  desk.board.change_manner(0, :cooperative)
  desk.run(8s, period: 20ms)
  expect desk.board.output(0) == starting_level
  desk.run(2s)
  expect desk.board.output(0) == level(:v20, 4875)
}

test "a device that wakes up late after a fault is asked again, though it has listed before" {
  var desk = Desk.alone(Device { levels: each(Levels {}, phone.levels) })
  desk.cut_off(0)
  desk.board.change_manner(0, :silent)
  desk.board.change_levels(0, laptop.levels)
  desk.run(1600ms)

  desk.board.change_manner(0, :cooperative)
  desk.run(11s, period: 20ms)
  expect desk.board.contract(0) == level(:v20, 5000)
}

test "a device that won't give power back is cut off, and then starts again with its share" {
  var desk = Desk.new(100_000, [1, 2])
  desk.board.plug(0, Device { ..laptop, manner: :stubborn })
  desk.run(1s)
  desk.board.plug(1, phone)
  desk.run(600ms)
  expect desk.board.output(0) == level(:v20, 5000) and desk.board.output(1) is none
  desk.run(50ms)
  expect desk.board.output(0) is none and desk.board.output(1) is none
  desk.run(1s)
  expect desk.board.output(0) is none and desk.board.output(1) == level(:v9, 3000)
  desk.run(1s)
  expect desk.board.output(0) == level(:v20, 3650)
}

test "listing its levels again and again doesn't let a device keep its power" {
  var desk = Desk.new(100_000, [1, 2])
  desk.board.plug(0, Device { ..laptop, manner: :stubborn })
  desk.run(1s)
  desk.board.plug(1, phone)
  for _ in 0..300 {
    desk.board.say(0, :levels(laptop.levels))
    desk.run(5ms)
  }

  expect desk.board.output(1) == level(:v9, 3000)
}

test "changing its levels on every poll doesn't let a device keep its power" {
  var desk = Desk.busy([1, 2])
  desk.board.change_manner(0, :indecisive)
  desk.board.set_defect(0, each(none, Defect.loses_acknowledgments))
  desk.board.plug(1, phone)
  for poll in 0..230 {
    desk.board.change_levels(0, if poll % 2 == 0 { phone.levels } else { laptop.levels })
    desk.run(5ms)
  }

  expect desk.board.output(0) is none
}

test "a request counts only if it's for some of the offer that's open" {
  var desk = Desk.new(60_000, [0])
  desk.board.plug(0, Device { ..laptop, manner: :indecisive })
  desk.run(200ms)
  offer = level(:v20, 3000)
  expect desk.dock.promised() == 60_000

  desk.board.say(0, :request(level(:v15, 3000), 3000))
  desk.board.say(0, :request(offer, 0))
  desk.board.say(0, :request(offer, 3001))
  desk.run(500ms)
  expect desk.dock.promised() == 2500

  desk.board.say(0, :request(offer, 3000))
  desk.run(500ms)
  expect desk.board.output(0) == starting_level
  expect Controller.send.calls.count(call => call.args.message is :reject) == 2
}

test "a request that's made at any moment counts only if it's read after its offer was sent" {
  var desk = Desk.new(60_000, [0])
  desk.board.plug(0, Device { ..laptop, manner: :indecisive })
  desk.run(each(20..36) * 5ms)
  desk.board.say(0, :request(level(:v20, 3000), 3000))

  var expected = starting_level
  for _ in 0..60 {
    was_offered = offers().size > 0
    desk.run(5ms)
    answer = Controller.read.calls.last()?.result
    if was_offered and answer is some(some(Reading { message: some(:request(_, _)), .. })) {
      expected = level(:v20, 3000)
    }
  }

  expect desk.board.output(0) == expected
}

test "a device that has stepped down to 5 V can't go back up by repeating its old request" {
  var desk = Desk.alone(laptop, 60_000)
  desk.board.change_levels(0, Levels {})
  desk.run(1s)
  desk.board.say(0, :request(level(:v20, 3000), 3000))
  desk.run(1s)
  expect desk.board.output(0) == starting_level
}

test "an offer's power goes to nobody else while the device may still request it" {
  var desk = Desk.new(60_000, [1, 2])
  desk.board.plug(0, Device { ..laptop, manner: :indecisive })
  while desk.dock.promised() < 60_000 { desk.run(5ms) }
  desk.board.plug(1, phone)
  desk.run(495ms)
  expect desk.dock.promised() == 60_000 and desk.board.output(1) is none

  desk.board.say(0, :request(level(:v20, 3000), 3000))
  desk.run(100ms)
  expect desk.board.output(0) == level(:v20, 3000) and desk.board.output(1) is none
}
