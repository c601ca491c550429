import random
import ../power { Currents, Levels, Rating, starting_level }
import ../simulator { Defect, Device, Manner }
import ../status { Status }
import ./desk { Desk, laptop, level, phone, port }
import ./draws { pick }

// The line for a device, once it has settled by itself on a dock of one port.
fn line_for(device: Device, supply: u32 = 100_000) -> Text {
  "{Desk.alone(device, supply).status(0)}"
}

const thin_cable = Rating { voltage: :v20, milliamps: 3000 }

test "the report lists the ports by number, whatever their priorities" {
  var desk = Desk.new(100_000, [1, 0, 2])
  desk.board.plug(0, laptop)
  desk.board.plug(2, phone)
  desk.run(1s)
  expect desk.dock.status(3) is none
  expect desk.dock.report() == """
    100 W of 100 W promised
    port 0: 73 W (20 V at 3650 mA), but it can use 100 W: other ports leave only 73 W
    port 1: empty
    port 2: 27 W (9 V at 3000 mA)
    """
}

test "every obstacle to full speed is named" {
  expect line_for(Device { ..laptop, cable: thin_cable }, 65_050)
    == "port 0: 60 W (20 V at 3000 mA), but it can use 100 W: "
      + "the cable carries at most 20 V and 3000 mA; the dock's supply is only 65.05 W"

  workstation = Device {
    levels: Levels { ..laptop.levels, v28: Currents { max: 5000 } },
    cable: Rating { voltage: :v48, milliamps: 5000 },
  }

  expect line_for(workstation, 240_000)
    == "port 0: 100 W (20 V at 5000 mA), but it can use 140 W: "
      + "the port supplies at most 20 V and 5000 mA"
}

test "a device that none of its levels fits is told the least that it needs" {
  var desk = Desk.of(100_000, [port(1, 0), port(0, 20_000)])
  desk.plug_all([laptop, laptop])
  expect "{desk.status(1)}"
    == "port 1: 2.5 W (5 V at 500 mA), but it can use 100 W: "
      + "other ports leave only 2.5 W; it needs at least 30 W"

  expect desk.status(1).reasons == [:shared_supply(2500), :needs_at_least(level(:v15, 2000))]
  expect line_for(laptop, 29_999)
    .ends_with(": the dock's supply is only 29.999 W; it needs at least 30 W")
  expect line_for(laptop, 30_000).ends_with(": the dock's supply is only 30 W")
}

test "the least that a device needs is of its usable levels, and follows the supply's reasons" {
  var desk = Desk.new(60_000, [0, 0, 1])
  desk.board.set_defect(0, :refuses_voltage(:v15))
  desk.board.plug(0, laptop)
  desk.board.plug(1, Device { levels: Levels { v5: Currents { max: 1000 } } })
  desk.board.plug(2, Device { levels: Levels { v5: Currents { max: 3000 } } })
  desk.run(6s)
  desk.board.set_defect(1, :dead)
  desk.run(1s)
  expect "{desk.status(0)}"
    == "port 0: 2.5 W (5 V at 500 mA), but it can use 100 W: the port failed to hold 15 V; "
      + "the dock's supply is only 60 W; other ports leave only 40 W; "
      + "power is held for a faulty port; it needs at least 45 W"
}

test "a device with no usable level isn't said to need more power" {
  device = Device { ..laptop, cable: Rating { voltage: :v12, milliamps: 5000 } }
  expect line_for(device, 20_000).ends_with("; the dock's supply is only 20 W")
}

test "other ports leave what equal and higher shares and lower floors don't take" {
  ports = [port(2, 0), port(1, 0), port(1, 0), port(0, 20_000), port(0, 10_000)]
  var desk = Desk.of(120_000, ports)
  desk.plug_all([phone, laptop, laptop, phone])
  expect desk.powers() == [27_000, 36_495, 36_495, 20_007, 0]
  expect desk.status(1).reasons == [:shared_supply(120_000 - 27_000 - 36_495 - 19_998)]
  expect desk.status(3).reasons == [:shared_supply(120_000 - 27_000 - 2 * 36_495)]
}

test "the status gives each device's floor" {
  var desk = Desk.of(100_000, [port(0, 50_010), port(0, 20_000), port(0, 15_000), port(0, 10_000)])
  desk.plug_all([laptop, laptop, phone])
  expect List.filled_by(4, number => desk.status(number).floor)
    == [level(:v20, 2500), starting_level, level(:v5, 3000), none]
}

test "a failed voltage is named even if the port could never give the device its best" {
  var desk = Desk.new(240_000, [0])
  desk.board.set_defect(0, :sags(17_000))
  desk.board.plug(0, Device {
    levels: Levels { ..laptop.levels, v28: Currents { max: 5000 } },
    cable: Rating { voltage: :v48, milliamps: 5000 },
  })

  desk.run(3s)
  expect "{desk.status(0)}"
    == "port 0: 45 W (15 V at 3000 mA), but it can use 140 W: "
      + "the port supplies at most 20 V and 5000 mA; the port failed to hold 20 V"
}

test "a cable is named if it holds the device back at the voltage that the port has" {
  workstation = Device {
    levels: Levels { ..laptop.levels, v48: Currents { max: 3000 } },
    cable: Rating { voltage: :v48, milliamps: 3000 },
  }

  expect line_for(workstation, 240_000)
    == "port 0: 60 W (20 V at 3000 mA), but it can use 144 W: "
      + "the port supplies at most 20 V and 5000 mA; the cable carries at most 48 V and 3000 mA"
}

test "a limit that the device doesn't feel isn't named" {
  expect line_for(Device { ..phone, cable: thin_cable }, 27_000) == "port 0: 27 W (9 V at 3000 mA)"
  expect line_for(Device { levels: Levels {} }) == "port 0: 2.5 W (5 V at 500 mA)"
}

test "a device that's slow by its own doing is said to be" {
  expect line_for(Device { ..laptop, manner: :silent })
    == "port 0: 2.5 W (5 V at 500 mA): the device didn't list its levels"

  expect line_for(Device { ..laptop, manner: each(Manner.indecisive, :greedy) })
    == "port 0: 2.5 W (5 V at 500 mA), but it can use 100 W: the device didn't take up an offer"

  expect line_for(Device { ..laptop, manner: :modest })
    == "port 0: 50 W (20 V at 2500 mA), but it can use 100 W: "
      + "the device requested less than it was offered"
}

test "the reasons follow a device as it connects, waits and negotiates" {
  var desk = Desk.new(100_000, [2, 1])
  desk.board.plug(1, Device { ..laptop, manner: :stubborn })
  desk.run(1s)
  desk.board.plug(0, phone)

  var seen = List<Text>()
  for _ in 0..300 {
    desk.run(5ms)
    seen.push(desk.status(0).reasons.map(reason => "{reason}").join("; "))
  }

  seen.dedup()
  expect seen == [
    "it's still connecting",
    "it's waiting for another port to give power back",
    "it's still connecting",
    "a new level is being negotiated",
    "",
  ]

  expect desk.status(1).reasons == [:kept_power]
  expect "{desk.status(1)}".ends_with(": it was cut off for not giving power back")
}

test "a faulty voltage is reported while the port rests, and afterward" {
  var desk = Desk.new(100_000, [0])
  desk.board.set_defect(0, :sags(17_000))
  desk.board.plug(0, laptop)
  desk.run(1s)
  expect "{desk.status(0)}"
    == "port 0: no power, but it can use 100 W: it was cut off because the voltage was wrong"

  desk.run(2s)
  expect "{desk.status(0)}"
    == "port 0: 45 W (15 V at 3000 mA), but it can use 100 W: the port failed to hold 20 V"
}

test "a device isn't blamed for ignoring a question or an offer that never reached it" {
  var desk = Desk.new(100_000, [0])
  desk.board.plug(0, Device { levels: Levels {}, manner: each(Manner.silent, :cooperative) })
  desk.run(200ms)
  desk.board.set_defect(0, :deaf)
  desk.board.change_levels(0, laptop.levels)
  desk.run(15s, period: 20ms)
  expect "{desk.status(0)}".ends_with(": its controller didn't acknowledge a message")
}

test "a device isn't blamed for keeping power that it was never asked to give back" {
  var desk = Desk.busy([1, 2])
  desk.board.set_defect(0, :deaf)
  desk.board.plug(1, phone)
  desk.run(300ms)
  desk.board.set_defect(0, none)
  desk.run(700ms)
  expect desk.status(0).reasons == [:no_response]
}

test "a device that cooperates is never blamed, whenever and however its port fails" {
  var desk = Desk.new(100_000, [1, 2])
  desk.board.plug(0, laptop)
  defect = each(Defect.dead, :deaf, :loses_acknowledgments, :refuses_to_drive, :welded, :overshoots)
  fails_at = each(10..50)
  mended_at = fails_at + each(4, 10, 150)

  // The laptop is asked for its levels, is offered 100 W, and is then offered less.
  for poll in 0..200 {
    if poll == 30 { desk.board.plug(1, phone) }
    desk.board.set_defect(0, if fails_at <= poll < mended_at { defect } else { none })
    desk.run(10ms, period: 10ms)
    for reason in desk.status(0).reasons {
      expect reason is not :no_levels | :no_request | :took_less | :kept_power
    }
  }
}

test "a stuck port is reported on itself, and on the ports that it slows" {
  var desk = Desk.new(100_000, [2, 1])
  desk.board.plug(0, phone)
  desk.board.plug(1, laptop)
  desk.run(1s)
  desk.board.set_defect(0, :dead)
  desk.run(70ms)
  expect desk.status(0).reasons == [:no_answer(27_000)]
  desk.board.set_defect(0, :deaf)
  desk.run(5ms)
  expect desk.status(0).reasons == [:no_response]
  expect "{desk.status(0)}".ends_with(": it was cut off because its controller didn't respond")
  desk.run(1s)
  expect desk.status(0).reasons == [:stuck] and desk.status(0).promised == 27_000
  expect desk.status(1).reasons == [:stuck_elsewhere]
}

test "a port that's dead at startup is reported as unknown, with what's held for it" {
  var desk = Desk.new(100_000, [2, 1])
  desk.board.set_defect(1, :dead)
  for number in 0..2 { desk.board.plug(number, laptop) }
  desk.run(1s)
  expect desk.dock.report() == """
    0 W of 100 W promised
    port 0: no power: power is held for a faulty port
    port 1: unknown: its controller doesn't answer, so 100 W is held for it
    """

  expect desk.status(1) == Status {
    number: 1,
    is_attached: false,
    level: none,
    wanted: none,
    promised: 0,
    reasons: [:no_answer(100_000)],
    is_known: false,
  }
}

test "a port that dies once it has been seen empty is unknown too, but holds nothing" {
  var desk = Desk.new(100_000, [2, 1])
  desk.run(1s)
  desk.board.set_defect(1, :dead)
  for number in 0..2 { desk.board.plug(number, laptop) }
  desk.run(1s)
  expect desk.dock.report() == """
    100 W of 100 W promised
    port 0: 100 W (20 V at 5000 mA)
    port 1: unknown: its controller doesn't answer
    """
}

test "a dead port doesn't describe a laptop that may have gone, and is known at its next answer" {
  var desk = Desk.alone(laptop, 65_000)
  desk.board.set_defect(0, :dead)
  desk.board.unplug(0)
  desk.run(55ms)  // It misses a reading after 5 ms, and counts as silent 50 ms later.
  expect "{desk.status(0)}"
    == "port 0: unknown: its controller doesn't answer, so 65 W is held for it"

  desk.board.set_defect(0, none)
  desk.run(5ms)
  expect "{desk.status(0)}" == "port 0: empty"
}

test "whatever a port was doing, it's unknown from 50 ms of silence until the next answer" (
  seed: u32,
) {
  var rng = random.new(seed), desk = Desk.new(65_000, [0])
  var is_dead = rng.chance(0.3), first_miss: Duration? = none
  var was_discharged = not is_dead
  if was_discharged { desk.run(10ms) }
  for _ in 0..400 {
    if rng.chance(0.02) { desk.board.plug(0, pick(edit rng, [laptop, phone])) }
    if rng.chance(0.005) { desk.board.unplug(0) }
    if rng.chance(if is_dead { 0.1 } else { 0.02 }) { is_dead = not is_dead }
    desk.board.set_defect(0, if is_dead { :dead } else { none })
    period = pick(edit rng, [1ms, 5ms, 5ms, 10ms, 49ms, 50ms])
    desk.run(period, period)

    first_miss = if is_dead { first_miss else desk.board.now } else { none }
    line = "{desk.status(0)}"
    if first_miss is some(time) and desk.board.now - time >= 50ms {
      held = if was_discharged { desk.dock.promised() } else { 100_000 }
      ending = if held == 0 { "" } else { ", so {F64(held) / 1000.0} W is held for it" }
      expect line == "port 0: unknown: its controller doesn't answer{ending}"
    } else {
      expect not line.contains("unknown")
    }

    // It takes one more reading to see that the socket is discharged.
    if not is_dead and not was_discharged {
      desk.run(5ms)
      was_discharged = true
    }
  }
}
