// Devices that pass up an even share or a guarantee.
import dockpower { PortConfig }
import random
import ../power { Currents, Levels }
import ../simulator { Device, Manner }
import ./desk { Desk, laptop, level, offers_to, phone, port }
import ./model

// It takes 45 W of any offer at 20 V.
const frugal = Device { ..laptop, request_limit: 2250 }

test "guaranteed power that's passed up goes to a neighbor of any priority, and the dock settles" {
  newcomer = each(0, 1)
  neighbor = 1 - newcomer
  priorities = each([0, 0], [1, 0])
  var desk = Desk.of(100_000, priorities.map(priority => port(priority, 50_000)))
  desk.board.plug(neighbor, laptop)
  desk.settle()
  desk.board.plug(newcomer, frugal)
  desk.settle(1m)
  expect desk.powers()[neighbor] == 55_000 and desk.board.contract(newcomer) == level(:v20, 2250)

  // A neighbor of lower priority counts only for its floor.
  left: u32 = if priorities[newcomer] > priorities[neighbor] { 50_000 } else { 45_000 }
  expect desk.status(newcomer).reasons == [:shared_supply(left), :took_less]
  expect desk.count_offers(9m) == 0
}

test "what a device passes up is shared evenly among its equals" {
  var desk = Desk.new(150_000, [0, 0, 0])
  number = each(0..3)
  for at in 0..3 {
    desk.board.plug(at, if at == number { frugal } else { laptop })
  }

  desk.settle()
  expect desk.powers() == List.filled_by(3, at => if at == number { 45_000 } else { 52_500 })
}

test "a guarantee doesn't shorten a wait, and is taken back when the wait is over" {
  var desk = Desk.of(100_000, [port(1, 0), port(0, 45_000)])
  desk.board.plug(0, laptop)
  desk.board.plug(1, Device { ..laptop, manner: :indecisive })
  desk.settle(1s)
  desk.board.change_manner(1, :cooperative)
  desk.board.change_levels(1, laptop.levels)
  desk.settle(9500ms)
  expect desk.powers() == [97_500, 2500] and offers_to(1) == [45_000]
  desk.settle(1s)
  expect desk.powers() == [55_000, 45_000]
}

test "a device that passed up its share gets a new offer when that changes" {
  var desk = Desk.of(100_000, [port(0, 50_000), port(0, 50_000)])
  desk.board.plug(0, laptop)
  desk.board.plug(1, Device { ..laptop, manner: :modest })
  desk.settle(20s)
  expect desk.powers() == [75_000, 25_000]
  desk.board.unplug(0)
  desk.settle()
  expect desk.powers() == [0, 50_000]
}

test "power that was passed up isn't offered again just because a neighbor has used it" {
  // Port 0 can use 42 W only if port 1 goes below its floor, which leaves less for port 1.
  var desk = Desk.of(100_000, [port(1, 0), port(0, 60_000)])
  levels = Levels { v15: Currents { max: 2000 }, v20: Currents { min: 2100, max: 2100 } }
  desk.board.plug(0, Device { levels })
  desk.board.plug(1, frugal)
  desk.settle()
  expect desk.powers() == [42_000, 45_000] and offers_to(1) == [70_000]
  expect desk.count_offers(3m, period: 50ms) == 0
}

test "a device that gave way gets back what it had taken, and no more" {
  var desk = Desk.new(100_000, [0, 0, 0])
  desk.board.plug(0, Device { ..laptop, request_limit: 2300 })
  desk.board.plug(1, laptop)
  desk.board.plug(2, Device { ..laptop, manner: :indecisive })
  desk.settle(5s)
  expect desk.powers() == [46_000, 51_500, 2500]

  // Port 2 is offered its share again after each wait.
  desk.settle(10s)
  expect desk.powers() == [46_000, 51_500, 2500]
  expect offers_to(0) == [33_330, 48_760, 33_330, 46_000]
}

test "whatever devices pass up, the dock settles, and the others have all that they're owed" (
  seed: u32,
) {
  var rng = random.new(seed), ports = List<PortConfig>(), devices = List<Device>()
  for _ in 0..2 + rng.below(4) {
    ports.push(port(rng.below(3), u32(rng.below(2) * rng.below(60_000))))
    least = u16(rng.below(3000))
    picky = Levels { v20: Currents { min: least, max: least + u16(rng.below(2) * 1000) } }
    devices.push(Device {
      levels: [laptop.levels, phone.levels, picky][rng.below(3)],
      manner: if rng.chance(0.25) { Manner.modest } else { :cooperative },
      request_limit: if rng.chance(0.4) { u16(1 + rng.below(3000)) } else { u16.max_value() },
    })
  }

  var desk = Desk.of(u32(ports.sum(model.guarantee_of) + rng.below(100_000)), ports)
  for number, device in devices {
    desk.board.plug(number, device)
    desk.run([0s, 1s, 12s][rng.below(3)], period: 100ms)
  }

  // It has settled once it makes no offer in more than the longest wait.
  while desk.count_offers(170s, period: 400ms) > 0 { expect desk.board.now < 2h }

  unused = Int(desk.dock.supply) - desk.dock.promised()
  for number, device in devices {
    if device.manner is :modest or device.request_limit < u16.max_value() { continue }
    power = desk.powers()[number]
    expect power >= model.floor_of(device, ports[number]).milliwatts()
    expect desk.board.output(number)
      == model.best_level(device, ports[number], max(power, 2500) + unused)
  }
}

test "waiting devices that take part of each offer don't leave each other new power for ever" {
  var desk = Desk.of(114_509, [port(0, 0), port(1, 0), port(0, 25_151)])
  first = Levels { v9: Currents { min: 963, max: 2556 }, v15: Currents { min: 2648, max: 3302 } }
  last = Levels { v15: Currents { min: 2751, max: 3859 }, v20: Currents { min: 349, max: 2198 } }
  desk.board.plug(1, Device { ..laptop, manner: :modest })
  desk.run(1s)
  desk.board.plug(0, Device { levels: first, request_limit: 2508 })
  desk.run(1s)
  desk.board.plug(2, Device { levels: last, manner: :modest })
  desk.run(10m, period: 100ms)
  expect desk.count_offers(3m, period: 100ms) == 0
}
