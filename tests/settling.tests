// Docks that have a faulty port, and devices that take only part of their offers.
import ../controller { Controller }
import ../power { Currents, Levels }
import ../simulator { Device }
import ./desk { Desk, laptop, offers_to, phone, port }

// Runs the dock for an hour, in which no offer may come after the first five minutes.
fn expect_to_settle(edit desk: Desk) {
  desk.run(5m)
  sent = Controller.send.calls.size
  desk.run(55m, period: 50ms)
  expect not Controller.send.calls[sent..].any(call => call.args.message is :offer(_, _))
}

test "beside a dead controller, a phone isn't switched between two voltages for ever" {
  var desk = Desk.of(145_000, [port(0, 0), port(0, 60_000), port(0, 15_000)])
  desk.board.plug(0, laptop)
  desk.run(1s)
  desk.board.set_defect(0, :dead)
  desk.run(1s)
  desk.board.plug(1, Device { ..laptop, request_limit: 1500 })
  desk.run(1s)
  desk.board.plug(2, Device { ..phone, request_limit: 2500 })
  expect_to_settle(edit desk)
  for number in 0..3 { expect offers_to(number).size <= 100 }
}

test "beside a dead controller, a phone isn't stepped down again after each of a neighbor's waits" {
  var desk = Desk.of(165_000, [port(0, 60_000), port(0, 60_000), port(0, 15_000), port(0, 15_000)])
  desk.board.plug(2, laptop)
  desk.run(3s)
  desk.board.plug(3, Device { ..phone, request_limit: 2750 })
  desk.run(12s)
  desk.board.set_defect(2, :dead)
  desk.run(12s)
  desk.board.plug(0, Device { levels: Levels { v20: Currents { max: 5000 } }, request_limit: 1750 })
  expect_to_settle(edit desk)
}
