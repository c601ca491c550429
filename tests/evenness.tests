// Ports of equal priority.
import dockpower { PortConfig }
import random { Rng }
import ../power { Currents, Levels, Rating }
import ../simulator { Device }
import ./desk { Desk, laptop, level, offers_to, phone, port }
import ./model

// Four equal ports, once these devices have been plugged in one at a time, in every order.
fn plugged_in_any_order(devices: [Device]) -> Desk {
  var desk = Desk.new(100_000, [0, 0, 0, 0]), numbers = List.filled_by(devices.size, at => at)
  while not numbers.is_empty() {
    number = numbers.remove(each(0..numbers.size))
    desk.board.plug(number, devices[number])
    desk.settle(1s)
  }

  desk
}

test "two laptops have half each" {
  expect plugged_in_any_order([laptop, laptop]).powers() == [50_000, 50_000, 0, 0]
}

test "what a phone can't use is shared between the laptops" {
  desk = plugged_in_any_order([laptop, laptop, phone])
  expect desk.powers() == [36_495, 36_495, 27_000, 0]
  for number in 0..2 {
    expect "{desk.status(number)}"
      == "port {number}: 36.495 W (15 V at 2433 mA), but it can use 100 W: "
        + "other ports leave only 36.505 W"
  }
}

test "a laptop whose first level isn't covered stays where it is, and the others go on" {
  expect plugged_in_any_order([laptop; 4]).powers() == [32_505, 32_505, 32_490, 2500]
}

test "a laptop moves up to its first level while it has the least, though that passes the phones" {
  expect plugged_in_any_order([phone, phone, phone, laptop]).powers()
    == [23_337, 23_328, 23_328, 30_000]
}

test "a guarantee is where a device starts from, and isn't added to an even share" {
  supply = each(u32(100_000), 130_000)
  var desk = Desk.of(supply, [port(0, 0), port(0, 60_000)])
  desk.plug_all([laptop, laptop])
  expect [desk.board.contract(0), desk.board.contract(1)]
    == if supply == 100_000 {
      [level(:v15, 2666), level(:v20, 3000)]
    } else {
      [level(:v20, 3250), level(:v20, 3250)]
    }
}

test "devices are offered the outcome, and none of the steps" {
  var desk = Desk.new(100_000, [0, 0, 0])
  desk.plug_all([laptop, laptop, phone])
  expect offers_to(0) == [36_495] and offers_to(1) == [36_495] and offers_to(2) == [27_000]
}

test "the largest ratings and levels are shared, up to the largest supply" {
  rating = Rating { voltage: :v48, milliamps: u16.max_value() }
  (supply, milliamps) = each((u32.max_value(), u16.max_value()), (u32(48_000_000), u16(62_500)))
  var desk = Desk.of(supply, [PortConfig { rating }; 16])
  levels = Levels { v5: Currents { max: 3000 }, v48: Currents { max: u16.max_value() } }
  for number in 0..16 { desk.board.plug(number, Device { levels, cable: rating }) }
  desk.settle(1s)
  for number in 0..16 { expect desk.board.contract(number) == level(:v48, milliamps) }
}

// Narrow ranges make many gaps, and round numbers make many ties.
fn narrow_currents(edit rng: Rng, step: Int) -> Currents {
  if rng.chance(0.4) { return Currents {} }
  least = rng.below(12) * step
  Currents { min: u16(least), max: u16(least + rng.below(3) * rng.below(3) * step) }
}

test "any dock ends up where the model's single moves do" (seed: u32) {
  var rng = random.new(seed), ports = List<PortConfig>(), devices = List<Device?>()
  step = [17, 60, 180][rng.below(3)]
  for _ in 0..2 + rng.below(7) {
    ports.push(port(rng.below(5) / 3, u32(rng.below(2) * rng.below(100 * step))))
    levels = Levels {
      v5: narrow_currents(edit rng, step),
      v9: narrow_currents(edit rng, step),
      v15: narrow_currents(edit rng, step),
      v20: narrow_currents(edit rng, step),
    }

    devices.push(if rng.chance(0.9) { Device { levels } } else { none })
  }

  supply = ports.sum(model.guarantee_of) + rng.below(100 * step * ports.size)
  var desk = Desk.of(u32(supply), ports)
  for number, device in devices {
    if device is some(plugged) { desk.board.plug(number, plugged) }
  }

  desk.run(2s, period: 25ms)
  expect List.filled_by(ports.size, number => desk.board.output(number))
    == model.settled_outputs(supply, ports, devices)
}
