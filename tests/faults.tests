// Ports and controllers that are broken.
import random
import ../controller { Controller }
import ../power { Currents, Levels, Voltage, starting_level }
import ../simulator { Defect, Device }
import ./desk { Desk, lamp, laptop, level, offers, phone, port }
import ./draws { pick, some_levels }
import ./model

test "a voltage that can't be reached is given up until the device is plugged in again" {
  var desk = Desk.new(100_000, [0])
  desk.board.set_defect(0, :sags(17_000))
  desk.board.plug(0, laptop)
  desk.run(3s)
  expect desk.board.contract(0) == level(:v15, 3000)

  desk.board.set_defect(0, none)
  desk.run(1s)
  expect desk.board.contract(0) == level(:v15, 3000)
  desk.board.plug(0, laptop)
  desk.run(1s)
  expect desk.board.contract(0) == level(:v20, 5000)
}

test "a voltage that the controller won't set is given up after three cuts, for this plug" {
  var desk = Desk.new(100_000, [2, 1])
  desk.board.set_defect(0, :refuses_voltage(:v20))
  for number in 0..2 { desk.board.plug(number, laptop) }
  expect desk.count_cuts(0, 60s) == 3
  expect desk.board.contract(0) == level(:v15, 3000) and desk.board.contract(1) == level(:v20, 2750)
  expect desk.status(0).reasons.has(:failed_voltage(:v20))

  desk.board.set_defect(0, none)
  desk.board.plug(0, laptop)
  desk.run(1s)
  expect desk.board.contract(0) == level(:v20, 4875)
}

test "two failed changes don't give a voltage up, and a completed one clears the count" {
  var desk = Desk.new(100_000, [0])
  desk.board.plug(0, laptop)
  for milliamps in [u16(5000), 4000, 3000] {
    desk.board.set_defect(0, :refuses_voltage(:v20))
    desk.board.change_levels(0, Levels { ..laptop.levels, v20: Currents { max: milliamps } })
    expect desk.count_cuts(0, 2s) == 2
    desk.board.set_defect(0, none)
    desk.run(2s)
    expect desk.board.contract(0) == level(:v20, milliamps)
  }
}

test "a change to another voltage doesn't clear the count, whether it fails or not" {
  var desk = Desk.new(100_000, [0])
  desk.board.set_defect(0, :refuses_voltage(:v20))
  desk.board.plug(0, laptop)
  expect desk.count_cuts(0, 2s) == 2

  desk.board.change_levels(0, phone.levels)
  desk.board.set_defect(0, each(none, Defect.refuses_voltage(:v9)))
  desk.run(1500ms)
  desk.board.set_defect(0, :refuses_voltage(:v20))
  desk.board.change_levels(0, laptop.levels)
  expect desk.count_cuts(0, 5s) == 1 and desk.board.contract(0) == level(:v15, 3000)
}

test "an output that strays by more than a tenth is cut on the next poll" {
  var desk = Desk.busy([1, 2])
  desk.board.set_defect(0, :sags(18_000))
  desk.run(100ms)
  expect desk.board.output(0) == level(:v20, 5000)
  desk.board.set_defect(0, each(Defect.sags(17_999), :overshoots))
  desk.run(5ms)
  expect desk.board.output(0) is none
}

test "an output that has strayed by less than a tenth can still change its current" {
  var desk = Desk.busy([1, 2])
  desk.board.set_defect(0, :sags(each(u16(18_000), 18_999)))
  desk.board.plug(1, phone)
  desk.run(1s)
  expect desk.board.contract(0) == level(:v20, 3650)

  desk.board.unplug(1)
  desk.run(1s)
  expect desk.board.contract(0) == level(:v20, 5000)
}

test "a new voltage has to come within a twentieth" {
  var desk = Desk.new(100_000, [0])
  millivolts = each(u16(18_999), 19_000)
  desk.board.set_defect(0, :sags(millivolts))
  desk.board.plug(0, laptop)
  desk.run(3s)
  expect desk.board.contract(0)
    == if millivolts < 19_000 { level(:v15, 3000) } else { level(:v20, 5000) }
}

test "a shorted port leaves its share to the others, and recovers by itself" {
  var desk = Desk.busy([1, 2])
  desk.board.plug(1, phone)
  desk.run(1s)
  desk.board.set_defect(1, :sags(0))
  desk.run(3s)
  expect desk.board.contract(0) == level(:v20, 4875)

  desk.board.set_defect(1, none)
  desk.run(3s)
  expect desk.board.contract(1) == level(:v5, 3000)
}

// A 100 W dock with two laptops. Port 0 has the higher priority, and has just been cut off.
fn desk_with_resting_port() -> Desk {
  var desk = Desk.new(100_000, [2, 1])
  for number in 0..2 { desk.board.plug(number, laptop) }
  desk.run(1s)
  desk.cut_off(0)
  desk
}

test "a port that won't switch on leaves its share to the others, and recovers by itself" {
  var desk = desk_with_resting_port()
  desk.board.set_defect(0, :refuses_to_drive)
  desk.run(3s)
  expect desk.board.output(0) is none and desk.board.contract(1) == level(:v20, 4875)

  desk.board.set_defect(0, none)
  desk.run(3s)
  expect desk.board.contract(0) == level(:v20, 4875)
}

test "a port whose controller keeps dropping out before it can start leaves its share too" {
  var desk = desk_with_resting_port()
  for _ in 0..6 {
    desk.run(500ms)
    desk.cut_off(0)
  }

  expect desk.board.output(0) is none and desk.board.contract(1) == level(:v20, 4875)
}

test "a port that won't switch off keeps its power until it does" {
  var desk = Desk.busy([1, 2])
  desk.board.set_defect(0, each(Defect.welded, :dead, :deaf, :loses_acknowledgments))
  desk.board.unplug(0)
  desk.board.plug(1, phone)
  desk.run(3s)
  expect desk.dock.promised() == 100_000 and desk.board.output(1) is none

  desk.board.set_defect(0, none)
  desk.run(2s)
  expect desk.board.contract(1) == level(:v9, 3000)
}

test "the other ports share what a stuck one leaves" {
  var desk = Desk.new(100_000, [2, 1])
  desk.board.plug(0, phone)
  desk.run(1s)
  desk.board.set_defect(0, :dead)
  desk.board.plug(1, laptop)
  desk.run(2s)
  expect desk.board.contract(1) == level(:v20, 3650)
}

test "beside a stuck port, a device that has started keeps its 2.5 W from a higher priority" {
  var desk = Desk.new(102_500, [0, 0, 5])
  desk.plug_all([lamp, laptop])
  expect desk.powers() == [2500, 100_000, 0]
  desk.board.set_defect(1, :dead)
  desk.run(1s)
  desk.board.plug(2, phone)
  desk.run(3s)
  expect desk.powers() == [2500, 100_000, 0]
  expect "{desk.status(2)}" == "port 2: no power: power is held for a faulty port"

  desk.board.unplug(0)
  desk.run(3s)
  expect "{desk.status(2)}"
    == "port 2: 2.5 W (5 V at 500 mA), but it can use 27 W: power is held for a faulty port"
}

test "a controller may miss readings for a moment, but no longer" {
  var desk = Desk.busy([1, 2])
  for _ in 0..3 {
    desk.board.set_defect(0, :dead)
    desk.run(50ms)
    desk.board.set_defect(0, none)
    desk.run(5ms)
    expect desk.board.output(0) == level(:v20, 5000)
  }

  // The 50 ms count from the first reading that it misses, so one more poll is too many.
  desk.board.set_defect(0, :dead)
  desk.run(55ms)
  desk.board.set_defect(0, none)
  desk.run(5ms)
  expect desk.board.output(0) is none
}

test "a port that has never been seen discharged is assumed to supply its rating" {
  var desk = Desk.new(130_000, [0, 0])
  desk.board.set_defect(0, :dead)
  desk.board.plug(1, laptop)
  desk.run(1s)
  expect desk.board.contract(1) == level(:v15, 2000)
}

test "a new driver switches off what the last one left on" {
  var desk = Desk.busy([1, 2])
  desk.dock = Desk.new(100_000, [1, 2]).dock
  desk.board.plug(1, laptop)
  desk.run(5ms)
  expect desk.board.output(0) is none
  desk.run(2s)
  expect desk.board.output(0) == starting_level and desk.board.output(1) == level(:v20, 4875)
}

test "a new driver promises nothing that a port which it can't switch off may be using" {
  var desk = Desk.busy([1, 2])
  desk.board.set_defect(0, each(Defect.welded, :dead, :deaf))
  desk.dock = Desk.new(100_000, [1, 2]).dock
  desk.board.plug(1, phone)
  desk.run(2s)
  expect desk.board.output(0) == level(:v20, 5000) and desk.dock.promised() == 0
  expect desk.status(1).reasons == [:stuck_elsewhere]

  desk.board.set_defect(0, none)
  desk.run(2s)
  expect desk.board.contract(1) == level(:v9, 3000)
}

test "a negotiation recovers if its controller fails at any moment" {
  var desk = Desk.new(100_000, [0])
  desk.board.plug(0, laptop)
  desk.run(each(18..52) * 5ms)
  desk.board.set_defect(0, each(Defect.dead, :deaf, :loses_acknowledgments))
  desk.run(100ms)
  desk.board.set_defect(0, none)
  desk.run(13s, period: 25ms)
  expect desk.board.contract(0) == level(:v20, 5000)
}

test "no offer is made on a poll that got no reading" {
  var desk = Desk.busy([1, 2])
  desk.board.plug(1, phone)
  desk.run(100ms)
  desk.board.set_defect(0, :dead)
  desk.run(40ms)
  expect desk.status(1).reasons == [:waiting_for_power]
  expect offers().size == 1
}

// A desk whose laptop has just heard an offer of 100 W. The controller didn't say that it was sent.
fn desk_with_unacknowledged_offer() -> Desk {
  var desk = Desk.new(100_000, [0])
  desk.board.plug(0, Device { ..laptop, manner: :indecisive })
  while desk.status(0).level is none { desk.run(5ms) }
  desk.board.set_defect(0, :loses_acknowledgments)
  desk.run(5ms)
  expect offers().size == 1 and desk.dock.promised() == 100_000
  desk
}

test "an offer is repeated if the device's new list still has it" {
  var desk = desk_with_unacknowledged_offer()
  desk.board.change_levels(0, Levels { v20: Currents { min: 5000, max: 5000 } })
  desk.run(5ms)
  expect offers().size == 2
}

test "an offer that's no longer listed isn't repeated, but is covered until it lapses" {
  var desk = desk_with_unacknowledged_offer()
  desk.board.change_levels(0, phone.levels)
  desk.run(495ms)
  expect offers().size == 1 and desk.dock.promised() == 100_000
  desk.run(5ms)
  expect offers().size == 2 and desk.dock.promised() == 27_000
}

test "a list that's read along with a bad voltage replaces the old one" {
  var desk = Desk.busy([1, 2])
  desk.board.change_levels(0, phone.levels)
  desk.board.change_manner(0, :silent)
  desk.board.set_defect(0, :sags(16_000))
  desk.run(3s)
  expect desk.status(0).wanted == level(:v9, 3000)
}

// How far a change has come, as the board sees it.
type Stage = offered | accepted | moving

// The voltage that port 0 is changing to, if the change has come as far as `stage`.
fn change_at(desk: Desk, stage: Stage) -> Voltage? {
  // A port that's starting again has sent nothing since the change that was cut.
  if desk.status(0).level is none { return none }
  output = try desk.board.output(0)
  match (try Controller.send.calls.last()).args.message {
    :offer(level, _) if stage is :offered => level.voltage
    :accept(level) if stage is :accepted => level.voltage
    :accept(level) if stage is :moving and output.voltage == level.voltage => level.voltage
    else => none
  }
}

test "however changes to some voltages fail, each costs three cuts, and the best other is used" (
  seed: u32,
) {
  var rng = random.new(seed), desk = Desk.new(100_000, [0])
  device = Device { levels: some_levels(edit rng) }
  bad = [Voltage.v9, :v12, :v15, :v20].filter(_ => rng.chance(0.7))
  desk.board.plug(0, device)

  // Each change to a bad voltage fails in a way of its own, and the cut mends the controller.
  var cuts = List<Voltage>(), failing: Voltage? = none, stage = Stage.offered
  for _ in 0..2000 {
    desk.run(10ms, period: 10ms)
    if failing is some(voltage) {
      if desk.status(0).level is not none { continue }
      cuts.push(voltage)
      failing = none
      stage = pick(edit rng, Stage.all)
      desk.board.set_defect(0, none)
    } else if change_at(desk, stage) is some(voltage) and bad.has(voltage) {
      failing = voltage
      desk.board.set_defect(
        0,
        if stage is :offered {
          pick(edit rng, [Defect.deaf, :loses_acknowledgments, :refuses_to_drive])
        } else {
          pick(edit rng, [Defect.dead, :deaf, :loses_acknowledgments, :refuses_to_drive])
        },
      )
    }
  }

  for voltage in cuts { expect cuts.count(other => other == voltage) == 3 }
  expect desk.board.output(0) == model.best_level(device, port(0, 0), 100_000, except: bad)
}
