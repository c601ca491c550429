import sim
import tasks
import ./power { Currents, starting_level }

const laptop = Device { levels: Levels { v20: Currents { max: 5000 } } }
const full_speed = Level { voltage: :v20, milliamps: 5000 }

fn plug_of(board: Board, number: PortNumber) -> Plug {
  board.sockets[number].plug() else panic("nothing is plugged in")
}

// A board of two ports, each of which has a laptop on the starting level.
fn started_board(supply: Milliwatts) -> Board {
  var board = Board.new(supply, 2)
  for number in 0..2 {
    board.plug(number, laptop)
    _ = board.discharge(number)
    board.advance(1ms)
    _ = board.drive(number, plug_of(board, number), starting_level)
    _ = board.send(number, plug_of(board, number), :ask_levels)
    _ = board.read(number)
  }

  board.advance(20ms)
  board
}

test "a device answers an offer, and the voltage takes time to rise" {
  var board = started_board(102_500)
  plug = plug_of(board, 0)
  expect board.send(0, plug, :offer(full_speed, 500ms))
  expect board.read(0) == Reading { plug, millivolts: 5000, message: :request(full_speed, 5000) }
  expect board.drive(0, plug, full_speed)
  board.advance(20ms)
  expect board.millivolts(0) == 10_000
}

test "an unplugged socket keeps its voltage until it's discharged" {
  var board = started_board(5000)
  board.unplug(0)
  board.advance(1s)
  expect board.output(0) is none and board.millivolts(0) == 5000
  expect board.discharge(0)
  board.advance(50ms)
  expect board.millivolts(0) == 0
}

test "a command for a plug that has gone is ignored" {
  var board = started_board(5000)
  plug = plug_of(board, 0)
  board.plug(0, laptop)
  expect not board.drive(0, plug, full_speed) and not board.send(0, plug, :ask_levels)
  expect board.output(0) is none
}

// Whether the referee panics at what `act` does to a started board.
fn is_stopped(supply: Milliwatts, act: concurrent fn(edit Board) -> Bool) -> Bool {
  sim.allow_panics(1)
  _ = tasks.isolated(() => {
    var board = started_board(supply)
    act(edit board)
  }) catch _ {
    return true
  }

  false
}

fn offer_full_speed(edit board: Board) -> Bool {
  board.send(0, plug_of(board, 0), :offer(full_speed, 500ms))
}

test "the referee stops an offer that the supply can't cover" {
  expect is_stopped(102_499, offer_full_speed)
  expect not is_stopped(102_500, offer_full_speed)
}

test "the referee stops a voltage that the device didn't request" {
  expect is_stopped(200_000, (edit board) => board.drive(0, plug_of(board, 0), full_speed))
}

test "the referee stops an offer from a port that wasn't discharged" {
  expect is_stopped(200_000, (edit board) => {
    board.plug(0, laptop)
    board.advance(10s)
    offer_full_speed(edit board)
  })
}

test "the referee stops an offer that the device didn't list" {
  level = Level { voltage: :v9, milliamps: 1000 }
  expect is_stopped(200_000, (edit board) => board.send(0, plug_of(board, 0), :offer(level, 1s)))
}
