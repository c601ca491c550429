// Ports whose voltage is too high for the starting level.
import ../controller { Controller }
import ../power { starting_level }
import ../simulator { Device }
import ./desk { Desk, laptop, phone, port }

const kept_off = "port 0: no power: it's kept off because the voltage was too high"

fn drives_of_port_0() -> Int { Controller.drive.calls.count(call => call.args.number == 0) }

// Has port 0's next reading be of these millivolts, if its output is on.
fn misread(edit desk: Desk, millivolts: u16) {
  desk.board.set_defect(0, :surges(millivolts))
  desk.run(5ms)
  desk.board.set_defect(0, none)
}

test "a port that puts 20 V on a phone is switched on three times, and no more for that plug" {
  var desk = Desk.of(100_000, [port(0, each(0, 15_000)), port(0, 0)])
  desk.board.set_defect(0, :surges(20_000))
  desk.board.plug(0, phone)
  desk.board.plug(1, laptop)
  desk.run(10m)
  expect drives_of_port_0() == 3
  expect "{desk.status(0)}" == kept_off and desk.powers() == [0, 100_000]

  desk.board.set_defect(0, none)
  desk.run(30s)
  expect drives_of_port_0() == 3 and "{desk.status(0)}" == kept_off

  desk.board.unplug(0)
  desk.run(1s)
  expect "{desk.status(0)}" == "port 0: empty"
  desk.board.plug(0, phone)
  desk.settle()
  expect desk.powers() == [27_000, 73_000]
}

test "a lamp starts again after two high readings, however far apart, and not after the third" {
  var desk = Desk.new(100_000, [0])
  desk.board.plug(0, Device { ..phone, manner: :silent })
  for _ in 0..3 {
    desk.run(1m)
    expect desk.board.output(0) == starting_level
    misread(edit desk, 6000)
    expect desk.board.output(0) is none
  }

  desk.run(1m)
  expect desk.board.output(0) is none and "{desk.status(0)}" == kept_off
}

test "a port that can't rise to the starting level is tried until it can" {
  var desk = Desk.new(100_000, [0])
  desk.board.set_defect(0, :sags(4000))
  desk.board.plug(0, phone)
  desk.run(1m)
  desk.board.set_defect(0, none)
  desk.run(3s)
  expect desk.powers() == [27_000]
}
