// Changing the supply while the dock runs.
import dockpower { SupplyTooSmall }
import ../controller { Controller }
import ../power { Milliwatts }
import ../simulator { Device }
import ./desk { Desk, laptop, offers_to, phone, port }

const guaranteed_ports = [port(3, 45_000), port(2, 30_000), port(1, 15_000)]

// A settled dock with two ports of equal priority.
fn two_equal_ports(supply: Milliwatts, devices: [Device]) -> Desk {
  var desk = Desk.new(supply, [0, 0])
  desk.plug_all(devices)
  desk
}

fn change(edit desk: Desk, supply: Milliwatts) {
  desk.set_supply(supply)
  desk.settle()
}

fn heading(desk: Desk) -> Text { desk.dock.report().cut('\n').0 }

test "a laptop gets a larger supply without being switched off" {
  var desk = two_equal_ports(65_000, [laptop])
  expect desk.powers() == [65_000, 0]
  desk.set_supply(100_000)
  expect desk.dock.supply == 100_000 and desk.count_cuts(0, 3s) == 0
  expect desk.dock.report().lines()[..2]
    == ["100 W of 100 W promised", "port 0: 100 W (20 V at 5000 mA)"]
}

test "a new supply goes by guarantees and priority, and a share that stays put brings no offer" {
  var desk = Desk.of(100_000, guaranteed_ports)
  desk.plug_all([laptop, laptop, phone])
  expect desk.powers() == [55_000, 30_000, 15_000]
  change(edit desk, 160_000)
  expect desk.powers() == [100_000, 45_000, 15_000] and offers_to(2) == [15_000]
  change(edit desk, 240_000)
  expect desk.powers() == [100_000, 100_000, 27_000] and heading(desk) == "227 W of 240 W promised"
  change(edit desk, 90_000)
  expect desk.powers() == [45_000, 30_000, 15_000] and heading(desk) == "90 W of 90 W promised"
}

test "a figure below the guarantees' total is refused, naming the total" {
  var desk = Desk.of(100_000, guaranteed_ports)
  desk.settle()
  expect desk.set_supply(each(89_999, 0)) fails SupplyTooSmall { needed: 90_000 }
  desk.settle()
  expect heading(desk) == "0 W of 100 W promised"
  change(edit desk, 90_000)
  desk.plug_all([laptop, laptop, phone])
  expect desk.powers() == [45_000, 30_000, 15_000]
}

test "a smaller supply that covers the promises applies at once, and to a newcomer" {
  var desk = Desk.new(100_000, [0, 0])
  desk.board.plug(1, phone)
  desk.settle()
  desk.set_supply(60_000)
  expect heading(desk) == "27 W of 60 W promised"
  desk.settle()
  expect heading(desk) == "27 W of 60 W promised" and offers_to(1) == [27_000]
  desk.plug_all([laptop])
  expect "{desk.status(0)}"
    == "port 0: 33 W (15 V at 2200 mA), but it can use 100 W: "
      + "the dock's supply is only 60 W; other ports leave only 33 W"
}

test "the same figure brings no offer, and of several only the latest counts" {
  var desk = two_equal_ports(100_000, [laptop, laptop])
  expect desk.powers() == [50_000, 50_000]
  change(edit desk, 100_000)
  expect offers_to(0) == [50_000] and offers_to(1) == [50_000]
  desk.set_supply(each(200_000, 5000))
  change(edit desk, 130_000)
  expect offers_to(0) == [50_000, 65_000] and offers_to(1) == [50_000, 65_000]
}

test "a change doesn't bring back a voltage that was given up" {
  var desk = Desk.new(65_000, [0, 0])
  desk.board.set_defect(0, :sags(17_000))
  desk.board.plug(0, laptop)
  desk.run(4s)
  expect desk.powers() == [45_000, 0] and offers_to(0) == [65_000, 45_000]
  change(edit desk, 100_000)
  expect desk.powers() == [45_000, 0] and offers_to(0) == [65_000, 45_000]
}

test "a larger supply starts a dock that a dead controller had kept off" {
  var desk = Desk.new(100_000, [0, 0])
  desk.board.set_defect(1, :dead)
  desk.plug_all([laptop])
  expect desk.powers() == [0, 0]
  change(edit desk, 165_000)
  expect desk.powers() == [65_000, 0]
}

test "a change doesn't shorten a back-off" {
  var desk = Desk.new(65_000, [1, 0])
  desk.board.plug(1, laptop)
  desk.settle()
  desk.board.plug(0, Device { ..laptop, manner: :indecisive })
  desk.settle(3s)
  expect desk.powers() == [2500, 62_500]
  desk.set_supply(100_000)
  desk.settle(1s)
  expect desk.powers() == [2500, 97_500]

  ignored = desk.board.offer(0) else panic("port 0 has had no offer")
  desk.settle(ignored.lapses + 10s - desk.board.now)
  expect offers_to(0) == [62_500] and desk.powers() == [2500, 97_500]
  desk.settle(1s)
  expect offers_to(0) == [62_500, 97_500]
}

test "the supply comes down to a figure below the promises only as they're given back" {
  var desk = two_equal_ports(100_000, [laptop])
  sent = Controller.send.calls.size
  desk.set_supply(each(100_000, 200_000, 5000))
  desk.set_supply(60_000)
  expect Controller.send.calls.size == sent and desk.dock.target_supply == 60_000
  while desk.board.contract(0)?.milliwatts() != 60_000 {
    expect heading(desk) == "100 W of 100 W promised" and desk.board.now < 4s
    desk.settle(5ms)
  }

  desk.settle(5ms)
  expect heading(desk) == "60 W of 60 W promised" and offers_to(0) == [100_000, 60_000]
}

test "an offer that's open when the supply is lowered stays covered, and can be taken" {
  var desk = two_equal_ports(65_000, [laptop])
  desk.set_supply(100_000)
  desk.settle(5ms)
  desk.set_supply(65_000)
  expect desk.dock.supply == 100_000
  desk.settle()
  expect heading(desk) == "65 W of 65 W promised" and offers_to(0) == [65_000, 100_000, 65_000]
}

test "a device that won't give power back to a smaller supply is cut off, and no other is" {
  var desk = two_equal_ports(100_000, [laptop, Device { ..laptop, manner: :stubborn }])
  desk.set_supply(60_000)
  desk.settle(400ms)
  expect heading(desk) == "80 W of 80 W promised"
  expect desk.count_cuts(0, 400ms) == 0
  expect heading(desk) == "30 W of 60 W promised" and desk.status(1).reasons == [:kept_power]
  expect desk.count_cuts(0, 3s) == 0 and desk.powers() == [30_000, 30_000]
}

test "a faulty port keeps the supply above the figure, and its neighbor keeps its floor" {
  var desk = Desk.of(200_000, [port(0, 45_000), port(0, 0), port(0, 0)])
  desk.plug_all([laptop, laptop])
  desk.board.set_defect(1, :welded)
  desk.board.unplug(1)
  desk.board.plug(2, phone)
  change(edit desk, 100_000)
  expect desk.powers() == [45_000, 100_000, 0] and heading(desk) == "145 W of 145 W promised"

  desk.board.set_defect(1, none)
  desk.settle()
  expect desk.powers() == [73_000, 0, 27_000] and heading(desk) == "100 W of 100 W promised"
}

test "what a port may be supplying from before counts even if nothing is promised" {
  var desk = Desk.new(200_000, [0, 0])
  desk.board.set_defect(1, :dead)
  desk.set_supply(165_000)
  expect heading(desk) == "0 W of 200 W promised"
  desk.settle()
  expect heading(desk) == "0 W of 165 W promised"
  desk.plug_all([laptop])
  change(edit desk, 80_000)
  expect desk.powers() == [2500, 0] and heading(desk) == "2.5 W of 102.5 W promised"
  desk.board.unplug(0)
  desk.settle()
  expect heading(desk) == "0 W of 100 W promised"
}

test "the supply stays at what a silent port may be using, until it's seen discharged" {
  var desk = Desk.new(200_000, [0, 0])
  desk.board.set_defect(0, :dead)
  desk.board.plug(1, laptop)
  desk.settle()
  expect desk.powers() == [0, 100_000]
  change(edit desk, 65_000)
  expect heading(desk) == "2.5 W of 102.5 W promised"
  desk.board.unplug(1)
  desk.settle()
  expect heading(desk) == "0 W of 100 W promised"

  desk.board.set_defect(0, none)
  desk.settle()
  expect heading(desk) == "0 W of 65 W promised"
}

test "a supply that's already less than the ports hold doesn't fall, but rises at once" {
  var desk = Desk.new(80_000, [0, 0])
  desk.board.set_defect(0, :dead)
  expect desk.dock.supply == 80_000
  change(edit desk, 60_000)
  expect desk.dock.supply == 80_000
  desk.set_supply(90_000)
  expect desk.dock.supply == 90_000
  change(edit desk, 85_000)
  expect desk.dock.supply == 90_000
}

test "before the next poll, a device is said to wait for another only if it has to" {
  var desk = two_equal_ports(50_000, [laptop, phone])
  expect desk.powers() == [30_000, 19_998]
  desk.set_supply(80_000)
  expect desk.status(0).reasons == [:small_supply(80_000), :shared_supply(53_000), :negotiating]
  expect desk.status(1).reasons == [:negotiating]

  // The laptop can't use any of this, but the phone has to wait until it has stepped down.
  desk.set_supply(30_000)
  expect desk.status(1).reasons == [:waiting_for_power]
}

test "before the next poll, a faulty port isn't blamed for a device that can now start" {
  var desk = Desk.new(100_000, [0, 0])
  desk.board.set_defect(1, :dead)
  desk.plug_all([laptop])
  desk.set_supply(102_499)
  expect desk.status(0).reasons == [:stuck_elsewhere]
  desk.set_supply(102_500)
  expect desk.status(0).reasons == [:connecting]
}

test "before the next poll, a device that's backing off is due what nobody wants of a new supply" {
  var desk = Desk.new(65_000, [1, 0])
  desk.plug_all([Device { ..laptop, manner: :indecisive }, laptop])
  desk.set_supply(200_000)
  expect desk.status(0).reasons == [:no_request, :negotiating]
  desk.settle(5ms)
  expect offers_to(0) == [62_500, 100_000]
}

test "a device that takes part of each offer has 32 tries in a back-off, whatever the supply" {
  var desk = two_equal_ports(60_000, [Device { ..laptop, request_limit: 2250 }])
  for step in 1..=40 {
    desk.set_supply(u32(60_000 + step * 1000))
    desk.settle(200ms)
  }

  // The first offer came before the back-off, and started it.
  expect offers_to(0).size == 1 + 32

  // It still has to give way, and isn't cut off.
  change(edit desk, 30_000)
  expect desk.powers() == [30_000, 0] and heading(desk) == "30 W of 30 W promised"
}
