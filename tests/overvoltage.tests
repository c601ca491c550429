// Ports whose voltage is too high for the starting level.
import random
import ../controller { Controller }
import ../power { Currents, Levels, starting_level }
import ../simulator { Device }
import ./desk { Desk, lamp, laptop, level, phone, port }

const kept_off = "port 0: no power: it's kept off because the voltage was too high"

fn drives_of_port_0() -> Int { Controller.drive.calls.count(call => call.args.number == 0) }

// Has port 0's next reading be of these millivolts, if its output is on.
fn misread(edit desk: Desk, millivolts: u16) {
  desk.board.set_defect(0, :surges(millivolts))
  desk.run(5ms)
  desk.board.set_defect(0, none)
}

test "a port that puts 20 V on a phone is switched on three times, and no more for that plug" {
  var desk = Desk.of(100_000, [port(0, each(0, 15_000)), port(0, 0)])
  desk.board.set_defect(0, :surges(20_000))
  desk.board.plug(0, phone)
  desk.board.plug(1, laptop)
  desk.run(10m)
  expect drives_of_port_0() == 3
  expect "{desk.status(0)}" == kept_off and desk.powers() == [0, 100_000]

  desk.board.set_defect(0, none)
  desk.run(30s)
  expect drives_of_port_0() == 3 and "{desk.status(0)}" == kept_off

  desk.board.unplug(0)
  desk.run(1s)
  expect "{desk.status(0)}" == "port 0: empty"
  desk.board.plug(0, phone)
  desk.settle()
  expect desk.powers() == [27_000, 73_000]
}

test "a lamp starts again after two high readings, however far apart, and not after the third" {
  var desk = Desk.new(100_000, [0])
  desk.board.plug(0, lamp)
  for _ in 0..3 {
    desk.run(1m)
    expect desk.board.output(0) == starting_level
    misread(edit desk, 6000)
    expect desk.board.output(0) is none
  }

  desk.run(1m)
  expect desk.board.output(0) is none and "{desk.status(0)}" == kept_off
}

test "a port stays off through a change of supply and a dead controller, until a new driver" {
  var desk = Desk.new(100_000, [0])
  desk.board.set_defect(0, :surges(20_000))
  desk.board.plug(0, phone)
  desk.run(10s)
  expect drives_of_port_0() == 3

  desk.set_supply(65_000)
  desk.board.set_defect(0, :dead)
  desk.run(1s)
  expect "{desk.status(0)}" == "port 0: unknown: its controller doesn't answer"

  // The controller is mended, and the output is as bad as before.
  desk.board.set_defect(0, :surges(20_000))
  desk.run(10s)
  expect "{desk.status(0)}" == kept_off and drives_of_port_0() == 3

  desk.dock = Desk.new(65_000, [0]).dock
  desk.run(1m)
  expect "{desk.status(0)}" == kept_off and drives_of_port_0() == 6
}

test "high readings give up each higher voltage first, and only then count toward keeping it off" {
  currents = Currents { max: 3000 }
  levels = Levels { v9: currents, v12: currents, v15: currents, v20: currents }
  var desk = Desk.new(100_000, [0])
  desk.plug_all([Device { levels }])
  for next in [level(:v15, 3000), level(:v12, 3000), level(:v9, 3000), starting_level] {
    misread(edit desk, 25_000)
    desk.run(2995ms)
    expect desk.board.output(0) == next
  }

  expect "{desk.status(0)}".ends_with(
    "the port failed to hold 9 V; the port failed to hold 12 V; "
      + "the port failed to hold 15 V; the port failed to hold 20 V"
  )

  for next in [some(starting_level), starting_level, none] {
    misread(edit desk, 25_000)
    expect desk.board.output(0) is none
    desk.run(2995ms)
    expect desk.board.output(0) == next
  }

  expect "{desk.status(0)}" == kept_off
}

test "a port that can't rise to the starting level is tried until it can" {
  var desk = Desk.new(100_000, [0])
  desk.board.set_defect(0, :sags(4000))
  desk.board.plug(0, phone)
  desk.run(1m)
  desk.board.set_defect(0, none)
  desk.run(3s)
  expect desk.powers() == [27_000]
}

// Whether port 0's device has been accepted for a change that isn't complete.
fn is_changing(desk: Desk) -> Bool {
  desk.status(0).level is not none
    and Controller.send.calls.last()?.args.message is some(:accept(_))
}

test "whatever else cuts a port, it's kept off just from its third high start until the next plug" (
  seed: u32,
) {
  var rng = random.new(seed), desk = Desk.new(100_000, [0])
  devices = [phone, laptop, lamp, Device { ..phone, manner: :greedy }]
  desk.board.plug(0, devices[rng.below(4)])

  // A port that has accepted a request may have left the starting level, so that cut needn't count.
  var at_least = 0, at_most = 0
  for _ in 0..60 {
    match rng.below(20) {
      0 => {
        desk.board.plug(0, devices[rng.below(4)])
        at_least = 0
        at_most = 0
      }
      1..=2 => {
        desk.board.set_defect(0, :dead)
        desk.run(60ms)
        desk.board.set_defect(0, none)
      }
      else => {
        millivolts = [u16(4000), 5500, 5501, 6000, 20_000][rng.below(5)]
        if millivolts > 5500 and desk.board.output(0) == starting_level {
          at_most += 1
          if not is_changing(desk) { at_least += 1 }
        }

        misread(edit desk, millivolts)
      }
    }

    for _ in 0..[1, 20, 200][rng.below(3)] {
      desk.run(10ms, period: 10ms)
      if at_least >= 3 {
        expect desk.board.output(0) is none and "{desk.status(0)}" == kept_off
      }

      if at_most < 3 { expect "{desk.status(0)}" != kept_off }
      if desk.board.output(0) is not none and rng.chance(0.1) { break }
    }
  }

  desk.run(3s, period: 10ms)
  expect desk.board.output(0) is not none or at_most >= 3
}
