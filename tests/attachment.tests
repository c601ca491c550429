import dockpower { Dock, PortConfig, SupplyTooSmall }
import ../power { starting_level }
import ./desk { Desk, laptop, phone, port_rating }

test "a supply has to cover the starting level on every port" {
  ports = [PortConfig { rating: port_rating }; 3]
  expect Dock.new(7499, ports) fails SupplyTooSmall { needed: 7500 }
  expect "{SupplyTooSmall { needed: 7500 }}" == "these ports need a supply of at least 7500 mW"
  expect Dock.new(7500, ports).promised() == 0
}

test "an empty port is off, and is promised nothing" {
  var desk = Desk.new(60_000, [0, 0])
  desk.run(1s)
  expect desk.board.output(0) is none and desk.dock.promised() == 0
}

test "a device gets the starting level once its plug has stayed still" {
  var desk = Desk.new(60_000, [0])
  desk.board.plug(0, laptop)
  desk.run(100ms)
  expect desk.board.output(0) is none
  desk.run(20ms)
  expect desk.board.output(0) == starting_level and desk.dock.promised() == 2500
}

test "a plug that keeps bouncing gets nothing" {
  var desk = Desk.new(60_000, [0])
  for _ in 0..10 {
    desk.board.plug(0, laptop)
    desk.run(90ms)
    expect desk.board.output(0) is none
  }
}

test "an unplugged port keeps its power until it has drained" {
  var desk = Desk.alone(laptop, 2500)
  desk.board.unplug(0)
  desk.run(40ms)
  expect desk.board.millivolts(0) > 800 and desk.dock.promised() == 2500
  desk.run(15ms)
  expect desk.board.millivolts(0) <= 800 and desk.dock.promised() == 0
}

test "a port is discharged even if its device is swapped between two polls" {
  var desk = Desk.alone(laptop, 2500)
  desk.board.plug(0, phone)
  desk.run(100ms)
  expect desk.board.millivolts(0) == 0
  desk.run(1s)
  expect desk.board.output(0) == starting_level
}

test "a dock may have no ports" {
  var desk = Desk.new(0, [])
  desk.run(1s)
  expect desk.dock.report() == "0 W of 0 W promised"
}
