import dockpower { PortConfig }
import ../power { Currents, Levels, Rating, starting_level }
import ../simulator { Device }
import ./desk { Desk, laptop, level, phone }

test "a laptop negotiates its best level" {
  desk = Desk.alone(laptop)
  expect desk.board.contract(0) == level(:v20, 5000) and desk.board.output(0) == level(:v20, 5000)
  expect desk.board.millivolts(0) == 20_000 and desk.dock.promised() == 100_000
}

test "the supply, the cable and the port each limit the offer" {
  expect Desk.alone(laptop, 65_000).board.contract(0) == level(:v20, 3250)

  thin = Device { ..laptop, cable: Rating { voltage: :v20, milliamps: 3000 } }
  expect Desk.alone(thin).board.contract(0) == level(:v20, 3000)

  workstation = Device {
    levels: Levels { ..laptop.levels, v48: Currents { max: 5000 } },
    cable: Rating { voltage: :v48, milliamps: 5000 },
  }

  expect Desk.alone(workstation, 240_000).board.contract(0) == level(:v20, 5000)
}

test "a device stays on the starting level if none of its own fits" {
  desk = Desk.alone(laptop, 29_999)
  expect desk.board.output(0) == starting_level and desk.dock.promised() == 2500
}

test "a device that wants less gives the rest back" {
  var desk = Desk.alone(laptop)
  desk.board.change_levels(0, Levels { v15: Currents { max: 1000 } })
  desk.run(1s)
  expect desk.board.output(0) == level(:v15, 1000) and desk.dock.promised() == 15_000

  desk.board.change_levels(0, Levels {})
  desk.run(1s)
  expect desk.board.output(0) == starting_level and desk.dock.promised() == 2500
}

// 20 V at the new 3 A would be 60 W, which the referee would stop.
test "the current doesn't rise until the voltage has fallen" {
  var desk = Desk.alone(Device { levels: Levels { v20: Currents { max: 2000 } } }, 40_000)
  desk.board.change_levels(0, phone.levels)
  desk.run(50ms)
  expect desk.board.output(0) == level(:v9, 2000) and desk.board.millivolts(0) > 15_000
  expect desk.dock.promised() == 40_000
  desk.run(1s)
  expect desk.board.output(0) == level(:v9, 3000) and desk.dock.promised() == 27_000
}

test "a phone that replaces a laptop at any moment doesn't inherit its agreement" {
  var desk = Desk.new(100_000, [0])
  desk.board.plug(0, laptop)
  desk.run(each(0..60) * 5ms)
  desk.board.plug(0, phone)
  desk.run(1s)
  expect desk.board.output(0) == level(:v9, 3000)
}

test "a device that's swapped between a reading and a command doesn't get that command" {
  var desk = Desk.new(100_000, [0])
  desk.board.plug(0, laptop)
  desk.run(each(0..60) * 5ms)
  desk.board.plug_after_reading(0, phone)
  desk.run(1s)
  expect desk.board.output(0) == level(:v9, 3000)
}

test "a dock that's polled only once a second still gets there" {
  var desk = Desk.new(100_000, [0])
  desk.board.plug(0, laptop)
  desk.run(15s, period: 1s)
  expect desk.board.contract(0) == level(:v20, 5000)
}

test "the largest supply, ratings and levels are negotiated in full" {
  rating = Rating { voltage: :v48, milliamps: u16.max_value() }
  var desk = Desk.of(u32.max_value(), [PortConfig { rating }])
  levels = Levels { v48: Currents { max: u16.max_value() } }
  desk.board.plug(0, Device { levels, cable: rating })
  desk.run(1s)
  expect "{desk.status(0)}" == "port 0: 3145.68 W (48 V at 65535 mA)"
}

test "a device may change its levels at any moment" {
  var desk = Desk.new(100_000, [0])
  desk.board.plug(0, laptop)
  desk.run(each(20..52) * 5ms)
  desk.board.change_levels(0, phone.levels)
  desk.run(1s)
  expect desk.board.contract(0) == level(:v9, 3000)
}

test "each port keeps its own rating, whatever order the priorities put them in" {
  ratings = [
    Rating { voltage: :v15, milliamps: 2500 },
    Rating { voltage: :v20, milliamps: 3000 },
    Rating { voltage: :v20, milliamps: 4000 },
  ]

  priorities = [each(0..3), each(0..3), each(0..3)]
  ports = List.filled_by(3, at => PortConfig { rating: ratings[at], priority: priorities[at] })
  var desk = Desk.of(300_000, ports)
  for number in 0..3 { desk.board.plug(number, laptop) }
  desk.run(400ms)
  for number, rating in ratings {
    expect desk.board.contract(number) == level(rating.voltage, rating.milliamps)
  }
}
