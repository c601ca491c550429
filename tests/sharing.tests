import ../power { Currents, Levels, starting_level }
import ../simulator { Device }
import ./desk { Desk, lamp, laptop, level, phone }

test "a laptop gives way to a phone of higher priority, and gets its power back afterward" {
  var desk = Desk.busy([2, 1], laptop_on: 1)
  desk.board.plug(0, phone)
  desk.run(1s)
  expect desk.board.contract(0) == level(:v9, 3000) and desk.board.contract(1) == level(:v20, 3650)

  desk.board.unplug(0)
  desk.run(1s)
  expect desk.board.contract(1) == level(:v20, 5000)
}

test "a device of lower priority takes only the starting power" {
  var desk = Desk.busy([1, 2], laptop_on: 1)
  desk.board.plug(0, phone)
  desk.run(1s)
  expect desk.board.output(0) == starting_level and desk.board.contract(1) == level(:v20, 4875)
}

test "a newcomer isn't switched on until the laptop has stepped down" {
  var desk = Desk.busy([2, 1], laptop_on: 1)
  desk.board.plug(0, phone)
  while desk.board.contract(1) == level(:v20, 5000) {
    expect desk.board.output(0) is none
    desk.run(1ms, period: 1ms)
  }
}

test "a laptop never loses power while it gives way" {
  var desk = Desk.busy([2, 1], laptop_on: 1)
  desk.board.plug(0, laptop)
  for _ in 0..200 {
    desk.run(5ms)
    expect desk.board.millivolts(1) >= 5000
  }

  expect desk.board.contract(0) == level(:v20, 4875) and desk.board.contract(1) == starting_level
}

test "equal priorities share evenly, whichever was plugged in first" {
  var desk = Desk.busy([0, 0], laptop_on: 1)
  desk.board.plug(0, laptop)
  desk.run(1s)
  expect desk.board.contract(0) == level(:v20, 2500) and desk.board.contract(1) == level(:v20, 2500)
}

test "power that one device can't use goes to the next" {
  var desk = Desk.new(56_000, [Int.max_value(), 0, Int.min_value()])
  for number, device in [phone, laptop, phone] { desk.board.plug(number, device) }
  desk.run(1s)
  expect desk.board.output(0) == level(:v9, 3000)
  expect desk.board.output(1) == starting_level
  expect desk.board.output(2) == level(:v9, 2944)
}

test "a laptop that's full leaves its power to the others" {
  var desk = Desk.busy([1, 2], laptop_on: 1)
  desk.board.plug(0, phone)
  desk.run(1s)
  desk.board.change_levels(1, Levels { v20: Currents { max: 1000 } })
  desk.run(1s)
  expect desk.board.contract(0) == level(:v9, 3000) and desk.board.contract(1) == level(:v20, 1000)
}

test "a bouncing plug takes nothing from the others" {
  var desk = Desk.busy([2, 1], laptop_on: 1)
  for _ in 0..10 {
    desk.board.plug(0, phone)
    desk.run(90ms)
    expect desk.board.contract(1) == level(:v20, 5000)
  }
}

test "a device that takes less than the starting power is still promised that" {
  var desk = Desk.new(100_000, [1, 0])
  desk.plug_all([Device { levels: Levels { v5: Currents { max: 100 } } }])
  expect desk.dock.report().lines()[..2]
    == ["2.5 W of 100 W promised", "port 0: 0.5 W (5 V at 100 mA)"]

  desk.board.plug(1, laptop)
  desk.settle()
  expect desk.powers() == [500, 97_500]
}

test "a device that can use only the whole supply loses it all to a lamp of lower priority" {
  var desk = Desk.new(100_000, [1, 0])
  desk.plug_all([Device { levels: Levels { v20: Currents { min: 5000, max: 5000 } } }])
  expect desk.powers() == [100_000, 0]
  desk.board.plug(1, lamp)
  desk.settle()
  expect desk.dock.report().lines()[..2] == [
    "5 W of 100 W promised",
    "port 0: 2.5 W (5 V at 500 mA), but it can use 100 W: "
      + "other ports leave only 97.5 W; it needs at least 100 W",
  ]
}
