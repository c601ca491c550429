// Each step keeps to its own deadline. They're all different here, so no two can be confused.
import ../power { starting_level }
import ../simulator { Device }
import ../timing { Timing }
import ./desk { Desk, laptop, level, port }

const times = Timing {
  debounce: 30ms,
  attachment: 130ms,
  offer: 15ms,
  request: 170ms,
  easing: 45ms,
  voltage_change: 90ms,
  discharge: 260ms,
  controller: 7ms,
  rest: 330ms,
  ask_again: 400ms,
  back_off: 70ms,
}

// A dock of one port that keeps to these times, and hasn't been polled yet.
fn timed_desk(device: Device) -> Desk {
  var desk = Desk.of(100_000, [port(0, 0)], times)
  desk.board.plug(0, device)
  desk
}

// Polls every millisecond until something is true, and returns how long that took. A step that's
// decided after one reading may be sent after the next, so some times are a poll or two longer.
fn time_until(edit desk: Desk, is_done: fn(Desk) -> Bool) -> Duration {
  start = desk.board.now
  while not is_done(desk) {
    desk.run(1ms, period: 1ms)
    expect desk.board.now - start < 2s
  }

  desk.board.now - start
}

fn is_offering(desk: Desk) -> Bool { desk.dock.promised() == 100_000 }
fn is_on(desk: Desk) -> Bool { desk.board.output(0) is not none }

test "attachment" {
  var desk = timed_desk(Device { ..laptop, manner: :silent })
  expect time_until(edit desk, is_on) == times.debounce + 3ms
  _ = time_until(edit desk, d => d.status(0).level is not none)
  expect time_until(edit desk, d => d.status(0).reasons == [:no_levels]) == times.attachment

  desk.board.change_manner(0, :cooperative)
  expect time_until(edit desk, is_offering) == times.ask_again + 1ms
}

test "a request" {
  var desk = timed_desk(Device { ..laptop, manner: :indecisive })
  _ = time_until(edit desk, is_offering)
  expect time_until(edit desk, d => not is_offering(d)) == times.request
}

test "the back-off after an offer that was passed up, which doubles four times" {
  var desk = Desk.of(100_000, [port(1, 0), port(0, 0)], Timing { ..times, ask_again: 0s })
  desk.board.plug(0, Device { ..laptop, manner: :indecisive })
  desk.board.plug(1, laptop)
  for factor in [1, 2, 4, 8, 16, 16] {
    _ = time_until(edit desk, d => d.status(0).promised == 97_500)
    _ = time_until(edit desk, d => d.status(0).promised == 2500)
    expect time_until(edit desk, d => not d.status(0).reasons.has(:no_request))
      == times.back_off * factor
  }
}

test "an offer that may not have arrived is still covered until its request is due" {
  var desk = timed_desk(laptop)
  _ = time_until(edit desk, d => d.status(0).level is not none)
  desk.board.set_defect(0, :deaf)
  _ = time_until(edit desk, is_offering)
  expect time_until(edit desk, d => not is_offering(d)) == times.offer + times.request
}

test "a voltage change, and the rest after it fails" {
  var desk = timed_desk(laptop)
  desk.board.set_defect(0, :sags(5000))
  _ = time_until(edit desk, is_offering)
  expect time_until(edit desk, d => d.board.output(0) != starting_level) == times.easing + 1ms
  expect desk.board.output(0) == level(:v20, 500)
  expect time_until(edit desk, d => not is_on(d)) == times.voltage_change

  _ = time_until(edit desk, d => d.dock.promised() == 0)
  expect time_until(edit desk, is_on) == times.rest + 1ms
}

test "a command" {
  var desk = timed_desk(laptop)
  _ = time_until(edit desk, d => d.dock.promised() > 0)
  desk.board.set_defect(0, :deaf)
  expect time_until(edit desk, d => d.status(0).reasons == [:no_response]) == times.controller
}

test "a discharge" {
  var desk = timed_desk(laptop)
  desk.run(1s)
  desk.board.set_defect(0, :welded)
  desk.board.unplug(0)
  expect time_until(edit desk, d => d.status(0).reasons == [:stuck]) == times.discharge + 1ms
}
