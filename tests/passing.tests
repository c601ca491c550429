// Who gets the power that a device passes up, and when that device is offered it again.
import ../power { Currents, Levels }
import ../simulator { Device }
import ./desk { Desk, laptop, level, offers_to, port }

// It takes 45 W of any offer at 20 V.
const frugal = Device { ..laptop, request_limit: 2250 }

test "guaranteed power that's passed up goes to a neighbor of any priority, and the dock settles" {
  newcomer = each(0, 1)
  neighbor = 1 - newcomer
  priorities = each([0, 0], [1, 0])
  var desk = Desk.of(100_000, priorities.map(priority => port(priority, 50_000)))
  desk.board.plug(neighbor, laptop)
  desk.settle()
  desk.board.plug(newcomer, frugal)
  desk.settle(1m)
  expect desk.powers()[neighbor] == 55_000 and desk.board.contract(newcomer) == level(:v20, 2250)

  // A neighbor of lower priority counts only for its floor.
  left: u32 = if priorities[newcomer] > priorities[neighbor] { 50_000 } else { 45_000 }
  expect desk.status(newcomer).reasons == [:shared_supply(left), :took_less]
  expect desk.count_offers(9m) == 0
}

test "what a device passes up is shared evenly among its equals" {
  var desk = Desk.new(150_000, [0, 0, 0])
  number = each(0..3)
  for at in 0..3 {
    desk.board.plug(at, if at == number { frugal } else { laptop })
  }

  desk.settle()
  expect desk.powers() == List.filled_by(3, at => if at == number { 45_000 } else { 52_500 })
}

test "a device that passed up its share gets a new offer when that changes" {
  var desk = Desk.of(100_000, [port(0, 50_000), port(0, 50_000)])
  desk.board.plug(0, laptop)
  desk.board.plug(1, Device { ..laptop, manner: :modest })
  desk.settle(20s)
  expect desk.powers() == [75_000, 25_000]
  desk.board.unplug(0)
  desk.settle()
  expect desk.powers() == [0, 50_000]
}

test "power that was passed up isn't offered again just because a neighbor has used it" {
  // Port 0 can use 42 W only if port 1 goes below its floor, which leaves less for port 1.
  var desk = Desk.of(100_000, [port(1, 0), port(0, 60_000)])
  levels = Levels { v15: Currents { max: 2000 }, v20: Currents { min: 2100, max: 2100 } }
  desk.board.plug(0, Device { levels })
  desk.board.plug(1, frugal)
  desk.settle()
  expect desk.powers() == [42_000, 45_000] and offers_to(1) == [70_000]
  expect desk.count_offers(3m, period: 50ms) == 0
}

test "a device that gave way gets back what it had taken, and no more" {
  var desk = Desk.new(100_000, [0, 0, 0])
  desk.board.plug(0, Device { ..laptop, request_limit: 2300 })
  desk.board.plug(1, laptop)
  desk.board.plug(2, Device { ..laptop, manner: :indecisive })
  desk.settle(5s)
  expect desk.powers() == [46_000, 51_500, 2500]

  // Port 2 is offered its share again after each back-off.
  desk.settle(10s)
  expect desk.powers() == [46_000, 51_500, 2500]
  expect offers_to(0) == [33_330, 48_760, 33_330, 46_000]
}
