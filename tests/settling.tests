// Offers and cuts come to an end, however little the devices take of their offers.
import dockpower { PortConfig }
import random
import ../controller { Controller }
import ../power { Currents, Levels }
import ../simulator { Device, Manner }
import ../timing { Timing }
import ./desk { Desk, laptop, monitor, offers_to, phone, port }
import ./model

// Runs the dock for an hour, in which no offer may come after the first five minutes.
fn expect_to_settle(edit desk: Desk) {
  desk.run(5m)
  expect desk.count_offers(55m, period: 50ms) == 0
}

test "devices that take part of each offer don't leave each other new power for ever" {
  var desk = Desk.of(114_509, [port(0, 0), port(1, 0), port(0, 25_151)])
  first = Levels { v9: Currents { min: 963, max: 2556 }, v15: Currents { min: 2648, max: 3302 } }
  last = Levels { v15: Currents { min: 2751, max: 3859 }, v20: Currents { min: 349, max: 2198 } }
  desk.board.plug(1, Device { ..laptop, manner: :modest })
  desk.run(1s)
  desk.board.plug(0, Device { levels: first, request_limit: 2508 })
  desk.run(1s)
  desk.board.plug(2, Device { levels: last, manner: :modest })
  desk.run(10m, period: 100ms)
  expect desk.count_offers(3m, period: 100ms) == 0
}

test "whatever devices pass up, the dock settles, and the others have all that they're owed" (
  seed: u32,
) {
  var rng = random.new(seed), ports = List<PortConfig>(), devices = List<Device>()
  for _ in 0..2 + rng.below(4) {
    ports.push(port(rng.below(3), u32(rng.below(2) * rng.below(60_000))))
    least = u16(rng.below(3000))
    picky = Levels { v20: Currents { min: least, max: least + u16(rng.below(2) * 1000) } }
    devices.push(Device {
      levels: [laptop.levels, phone.levels, picky][rng.below(3)],
      manner: if rng.chance(0.25) { Manner.modest } else { :cooperative },
      request_limit: if rng.chance(0.4) { u16(1 + rng.below(3000)) } else { u16.max_value() },
    })
  }

  var desk = Desk.of(u32(ports.sum(model.guarantee_of) + rng.below(100_000)), ports)
  for number, device in devices {
    desk.board.plug(number, device)
    desk.run([0s, 1s, 12s][rng.below(3)], period: 100ms)
  }

  // It has settled once it makes no offer in more than the longest back-off.
  while desk.count_offers(170s, period: 400ms) > 0 { expect desk.board.now < 2h }

  unused = Int(desk.dock.supply) - desk.dock.promised()
  for number, device in devices {
    if device.manner is :modest or device.request_limit < u16.max_value() { continue }
    power = desk.powers()[number]
    expect power >= model.floor_of(device, ports[number]).milliwatts()
    expect desk.board.output(number)
      == model.best_level(device, ports[number], max(power, 2500) + unused)
  }
}

test "beside a dead controller, a phone isn't switched between two voltages for ever" {
  var desk = Desk.of(145_000, [port(0, 0), port(0, 60_000), port(0, 15_000)])
  desk.board.plug(0, laptop)
  desk.run(1s)
  desk.board.set_defect(0, :dead)
  desk.run(1s)
  desk.board.plug(1, Device { ..laptop, request_limit: 1500 })
  desk.run(1s)
  desk.board.plug(2, Device { ..phone, request_limit: 2500 })
  expect_to_settle(edit desk)
  for number in 0..3 { expect offers_to(number).size <= 100 }
}

test "beside a dead controller, a phone isn't stepped down each time a neighbor's back-off ends" {
  var desk = Desk.of(165_000, [port(0, 60_000), port(0, 60_000), port(0, 15_000), port(0, 15_000)])
  desk.board.plug(2, laptop)
  desk.run(3s)
  desk.board.plug(3, Device { ..phone, request_limit: 2750 })
  desk.run(12s)
  desk.board.set_defect(2, :dead)
  desk.run(12s)
  desk.board.plug(0, Device { ..monitor, request_limit: 1750 })
  expect_to_settle(edit desk)
}

test "however little a dead controller leaves, and whatever the devices take of it, offers stop" (
  seed: u32,
) {
  set_time_limit(120s)

  // The dead port holds 100 W, so the floors of a large guarantee and a small one seldom both fit.
  var rng = random.new(seed), ports: List<PortConfig> = [port(0, 0)]
  ports.push(port(rng.below(2), [u32(45_000), 60_000][rng.below(2)]))
  for _ in 0..=rng.below(2) { ports.push(port(rng.below(2), 15_000)) }

  // The longest back-off is 4 s here, so that the test needn't run for minutes.
  supply = u32(105_000 + 5000 * rng.below(14))
  var desk = Desk.of(supply, ports, Timing { back_off: 250ms })
  desk.board.plug(0, laptop)
  desk.run(500ms, period: 25ms)
  desk.board.set_defect(0, :dead)
  for number in 1..ports.size {
    device = if number == 2 { phone } else { [laptop, phone, monitor][rng.below(3)] }
    desk.board.plug(number, Device { ..device, request_limit: u16(250 * (1 + rng.below(11))) })
    desk.run([25ms, 300ms, 1s][rng.below(3)], period: 25ms)
  }

  desk.run(15s, period: 25ms)
  expect desk.count_offers(5s, period: 50ms) == 0
}

test "after a change of supply, a device that's backing off isn't sent one offer over and over" {
  var desk = Desk.of(80_000, [port(0, 15_000), port(0, 60_000)])
  desk.board.plug(0, Device { ..laptop, manner: :modest })
  desk.run(3s)
  desk.board.plug(1, laptop)
  desk.run(3s)
  expect desk.powers() == [1250, 77_500]

  sent = offers_to(0).size
  desk.set_supply(90_000)
  desk.run(5s)
  expect offers_to(0).size <= sent + 1
}

test "however the supply changes, a device that takes part of its offers isn't pestered" (
  seed: u32,
) {
  var rng = random.new(seed), desk = Desk.of(80_000, [port(0, 15_000), port(rng.below(2), 60_000)])
  device = [laptop, phone, monitor][rng.below(3)]
  desk.board.plug(0, Device { ..device, request_limit: u16(100 * (1 + rng.below(8))) })
  desk.run(1s, period: 20ms)
  desk.board.plug(1, [laptop, monitor][rng.below(2)])
  for _ in 0..5 {
    sent = offers_to(0).size
    desk.run(2s, period: 20ms)
    expect offers_to(0).size <= sent + 5
    desk.set_supply(u32(75_000 + 5000 * rng.below(12)))
  }
}

test "two devices that take part of their offers and give nothing back stop cutting each other" {
  var desk = Desk.of(95_000, [port(0, 15_000), port(1, 30_000)])
  desk.board.plug(0, Device { ..monitor, manner: :stubborn, request_limit: 2500 })
  desk.run(1s)
  desk.board.plug(1, Device { ..monitor, manner: :stubborn, request_limit: 4600 })
  expect_to_settle(edit desk)
}

test "whatever devices that give nothing back take of their offers, the cuts stop" (seed: u32) {
  set_time_limit(120s)
  var rng = random.new(seed)
  ports = List.filled_by(2 + rng.below(2), _ => port(rng.below(2), u32(15_000 * rng.below(2))))
  var desk = Desk.of(u32(50_000 + 5000 * rng.below(12)), ports)
  for number in 0..ports.size {
    limit = u16(1000 + 250 * rng.below(16))
    device = [laptop, monitor, monitor][rng.below(3)]
    desk.board.plug(number, Device { ..device, manner: :stubborn, request_limit: limit })
    desk.run(1s, period: 50ms)
  }

  desk.run(2m, period: 50ms)
  expect Controller.discharge.calls.size <= 12 * ports.size
}
