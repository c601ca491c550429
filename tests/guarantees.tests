// Ports that are guaranteed some power.
import dockpower { Dock, PortConfig, SupplyTooSmall }
import ../power { Currents, Levels }
import ../simulator { Device }
import ./desk { Desk, laptop, level, offers_to, phone, port, port_rating }

const ordinary = PortConfig { rating: port_rating }

test "guarantees that total more than the supply are refused, naming the total" {
  ports = [port(0, 60_000), port(0, 40_000), ordinary]
  expect Dock.new(100_000, ports) fails SupplyTooSmall { needed: 102_500 }
}

test "a guarantee counts as at least the starting power, and at most the rating" {
  ports = [port(0, each(200_000, u32.max_value())), each(ordinary, port(0, 0), port(0, 2499))]
  expect Dock.new(102_500, ports).promised() == 0
  expect Dock.new(102_499, ports) fails SupplyTooSmall { needed: 102_500 }
}

test "each device gets its floor first, and the rest of a guarantee is lent" {
  var desk = Desk.of(100_000, [port(3, 45_000), port(2, 30_000), port(1, 15_000)])
  desk.board.plug(0, laptop)
  desk.settle()
  expect desk.powers() == [100_000, 0, 0]

  desk.board.plug(2, phone)
  desk.settle()
  expect desk.powers() == [85_000, 0, 15_000] and desk.board.contract(2) == level(:v5, 3000)

  desk.board.plug(1, laptop)
  desk.settle()
  expect desk.powers() == [55_000, 30_000, 15_000]

  desk.board.unplug(0)
  desk.settle()
  expect desk.powers() == [0, 85_000, 15_000]
}

test "a guarantee that none of a device's levels fits is lent too" {
  var desk = Desk.of(100_000, [port(1, 0), port(0, 20_000)])
  desk.plug_all([laptop, laptop])
  expect desk.powers() == [97_500, 2500]
}

test "a floor leaves out a voltage that was given up" {
  var desk = Desk.of(100_000, [port(1, 0), port(0, 60_000)])
  desk.board.set_defect(1, :sags(17_000))
  for number in 0..2 { desk.board.plug(number, laptop) }
  desk.run(4s)
  expect desk.powers() == [55_000, 45_000]
}

test "a device that keeps changing its list can't take its neighbor's floor" {
  var desk = Desk.of(100_000, [port(1, 0), port(0, 45_000)])
  desk.board.plug(1, laptop)
  desk.settle()
  desk.board.plug(0, laptop)
  lists = [Levels { v5: Currents { max: 3000 } }, laptop.levels]
  for turn in 0..150 {
    desk.settle(400ms)
    desk.board.change_levels(0, lists[turn % 2])
  }

  expect offers_to(1).min() == 45_000 and offers_to(1).size > 100
}

test "a device keeps its floor beside a faulty port, even if a newcomer can't start" {
  var desk = Desk.of(100_000, [port(3, 30_000), port(2, 0), port(1, 15_000)])
  desk.board.plug(1, laptop)
  desk.board.plug(2, phone)
  desk.settle()
  expect desk.powers() == [0, 85_000, 15_000]

  desk.board.set_defect(1, :dead)
  desk.run(1s)
  desk.board.plug(0, laptop)
  desk.run(3s)
  expect desk.board.contract(2) == level(:v5, 3000)
  expect "{desk.status(0)}" == "port 0: no power: power is held for a faulty port"

  desk.board.set_defect(1, none)
  desk.run(4s)
  expect desk.powers() == [82_500, 2500, 15_000] and offers_to(2).min() == 15_000
}

test "floors that don't all fit go by priority and then port number, each as far as it fits" {
  ports = [port(0, 20_000), port(0, 20_000), port(1, 20_000), port(2, 30_000), port(0, 0)]
  var desk = Desk.of(100_000, ports)
  desk.board.plug(4, Device { levels: Levels { v20: Currents { max: 3250 } } })
  desk.settle()
  desk.board.set_defect(4, :dead)
  desk.run(1s)

  // 35 W are left, which isn't enough for the laptop's floor once each phone has 2.5 W.
  desk.plug_all([phone, phone, phone, laptop])
  expect desk.powers() == [10_000, 2500, 19_998, 2500, 65_000]
}

test "an offer isn't repeated once a new list has put it below a floor that the device has" {
  var desk = Desk.of(100_000, [port(1, 0), port(0, 20_000)])
  desk.board.plug(1, laptop)
  desk.settle()
  desk.board.plug(0, laptop)
  while desk.status(0).level is none { desk.run(5ms) }
  desk.board.set_defect(1, :deaf)
  desk.run(5ms)
  sent = offers_to(1).size
  expect offers_to(1).last() == 2500

  desk.board.set_defect(1, none)
  desk.board.change_levels(1, Levels { ..laptop.levels, v5: Currents { max: 3000 } })
  desk.settle()
  expect offers_to(1)[sent..] == [15_000] and desk.powers() == [85_000, 15_000]
}
