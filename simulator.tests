import sim
import tasks
import ./power { Currents, starting_level }

const laptop = Device { levels: Levels { v20: Currents { max: 5000 } } }
const full_speed = Level { voltage: :v20, milliamps: 5000 }

fn plug_of(board: Board, number: PortNumber) -> Plug {
  board.sockets[number].plug() else panic("nothing is plugged in")
}

// A board of two ports, each of which has a laptop on the starting level.
fn started_board(supply: Milliwatts) -> Board {
  var board = Board.new(supply, 2)
  for number in 0..2 {
    board.plug(number, laptop)
    _ = board.discharge(number)
    board.advance(1ms)
    _ = board.drive(number, plug_of(board, number), starting_level)
    _ = board.send(number, plug_of(board, number), :ask_levels)
    _ = board.read(number)
  }

  board.advance(20ms)
  board
}

test "a device answers an offer, and the voltage takes time to rise" {
  var board = started_board(102_500)
  plug = plug_of(board, 0)
  expect board.send(0, plug, :offer(full_speed, 500ms))
  expect board.read(0) == Reading { plug, millivolts: 5000, message: :request(full_speed, 5000) }
  expect board.send(0, plug, :accept(full_speed)) and board.drive(0, plug, full_speed)
  board.advance(20ms)
  expect board.millivolts(0) == 10_000
}

test "an unplugged socket keeps its voltage until it's discharged" {
  var board = started_board(5000)
  board.unplug(0)
  board.advance(1s)
  expect board.output(0) is none and board.millivolts(0) == 5000
  expect board.discharge(0)
  board.advance(50ms)
  expect board.millivolts(0) == 0
}

test "a command for a plug that has gone is ignored" {
  var board = started_board(5000)
  plug = plug_of(board, 0)
  board.plug(0, laptop)
  expect not board.drive(0, plug, full_speed) and not board.send(0, plug, :ask_levels)
  expect board.output(0) is none
}

// Whether the referee panics at what `act` does to a started board.
fn is_stopped(supply: Milliwatts, act: concurrent fn(edit Board) -> Bool) -> Bool {
  sim.allow_panics(1)
  _ = tasks.isolated(() => {
    var board = started_board(supply)
    act(edit board)
  }) catch _ {
    return true
  }

  false
}

// These act on port 0.
fn tell(edit board: Board, message: ToDevice) -> Bool { board.send(0, plug_of(board, 0), message) }
fn drive(edit board: Board, level: Level) -> Bool { board.drive(0, plug_of(board, 0), level) }
fn offer_full_speed(edit board: Board) -> Bool { tell(edit board, :offer(full_speed, 500ms)) }
fn read(edit board: Board) -> Bool { board.read(0) is not none }

fn go_to_full_speed(edit board: Board) -> Bool {
  tell(edit board, :accept(full_speed)) and drive(edit board, full_speed)
}

test "the referee stops an offer that the supply can't cover" {
  expect is_stopped(102_499, offer_full_speed)
  expect not is_stopped(102_500, offer_full_speed)
}

test "the referee goes by the board's latest supply" {
  supply = each(u32(102_499), 102_500)
  expect (supply == 102_499) == is_stopped(each(5000, 200_000), (edit board) => {
    board.set_supply(supply)
    offer_full_speed(edit board)
  })
}

test "the referee counts an offer against the supply until it lapses" {
  wait = each(499ms, 500ms)
  expect (wait == 499ms) == is_stopped(102_500, (edit board) => {
    _ = offer_full_speed(edit board)
    board.advance(wait)
    board.send(1, plug_of(board, 1), :offer(full_speed, 500ms))
  })
}

test "the referee stops a voltage that the device didn't request" {
  expect is_stopped(200_000, (edit board) => board.drive(0, plug_of(board, 0), full_speed))
}

test "the referee allows a request that a late poll finds, but not one that comes after that" {
  is_too_late = each(false, true)
  expect is_too_late == is_stopped(200_000, (edit board) => {
    board.change_manner(0, :indecisive)
    _ = offer_full_speed(edit board)
    board.advance(500ms)
    if is_too_late { _ = read(edit board) }
    board.say(0, :request(full_speed, 5000))
    read(edit board) and go_to_full_speed(edit board)
  })
}

test "the referee stops a request that answered no offer" {
  other_offer = each(none, Level { voltage: :v20, milliamps: 3000 })
  expect is_stopped(200_000, (edit board) => {
    board.change_manner(0, :indecisive)
    if other_offer is some(level) { _ = tell(edit board, :offer(level, 500ms)) }
    board.say(0, :request(full_speed, 5000))
    read(edit board) and go_to_full_speed(edit board)
  })
}

test "the referee stops a request for more than was offered" {
  expect is_stopped(200_000, (edit board) => {
    board.change_manner(0, :greedy)
    offer_full_speed(edit board)
      and read(edit board)
      and tell(edit board, :accept(Level { voltage: :v20, milliamps: 5001 }))
  })
}

test "the referee stops a request that was rejected, or that a new offer has replaced" {
  message = each(ToDevice.reject, :offer(starting_level, 500ms))
  expect is_stopped(200_000, (edit board) => {
    offer_full_speed(edit board)
      and read(edit board)
      and tell(edit board, message)
      and go_to_full_speed(edit board)
  })
}

test "the referee stops a change that the device wasn't warned of" {
  expect is_stopped(200_000, (edit board) => {
    offer_full_speed(edit board) and read(edit board) and drive(edit board, full_speed)
  })
}

test "the referee stops a return to a voltage after a step down to 5 V" {
  has_stepped_down = each(false, true)
  expect has_stepped_down == is_stopped(200_000, (edit board) => {
    _ = offer_full_speed(edit board) and read(edit board) and go_to_full_speed(edit board)
    if has_stepped_down { _ = drive(edit board, starting_level) }
    drive(edit board, full_speed)
  })
}

test "the referee stops more current than the device requested" {
  expect is_stopped(200_000, (edit board) => {
    board.change_manner(0, :modest)
    offer_full_speed(edit board)
      and read(edit board)
      and tell(edit board, :accept(Level { voltage: :v20, milliamps: 2500 }))
      and drive(edit board, Level { voltage: :v20, milliamps: 2501 })
  })
}

test "the referee stops an offer from a port that wasn't discharged" {
  expect is_stopped(200_000, (edit board) => {
    board.plug(0, laptop)
    board.advance(10s)
    offer_full_speed(edit board)
  })
}

// No other rule applies to the starting level, so only this one can stop these.
test "the referee stops even the starting level, until the port has been discharged" {
  is_discharged = each(false, true)
  is_offer = each(false, true)
  expect is_discharged != is_stopped(200_000, (edit board) => {
    board.plug(0, laptop)
    if is_discharged { _ = board.discharge(0) }
    board.advance(10s)
    if is_offer { return tell(edit board, :offer(starting_level, 1s)) }
    drive(edit board, starting_level)
  })
}

test "the referee stops an offer that the cable can't carry" {
  thin = Rating { voltage: :v20, milliamps: 4999 }
  cable = each(laptop.cable, thin, Rating { voltage: :v15, milliamps: 5000 })
  expect (cable != laptop.cable) == is_stopped(200_000, (edit board) => {
    board.plug(0, Device { ..laptop, cable })
    _ = board.discharge(0)
    board.advance(1s)
    drive(edit board, starting_level)
      and tell(edit board, :ask_levels)
      and read(edit board)
      and offer_full_speed(edit board)
  })
}

test "the referee stops a device from being told to draw before the voltage has arrived" {
  wait = each(50ms, 60ms)
  expect (wait == 50ms) == is_stopped(200_000, (edit board) => {
    _ = offer_full_speed(edit board) and read(edit board) and go_to_full_speed(edit board)
    board.advance(wait)
    tell(edit board, :ready(full_speed))
  })
}

test "the referee stops an offer that the device didn't list" {
  level = Level { voltage: :v9, milliamps: 1000 }
  expect is_stopped(200_000, (edit board) => board.send(0, plug_of(board, 0), :offer(level, 1s)))
}

test "the referee stops an offer from an older list, once the driver has read the new one" {
  is_read = each(false, true)
  expect is_read == is_stopped(200_000, (edit board) => {
    board.change_levels(0, Levels { v9: Currents { max: 3000 } })
    if is_read { _ = read(edit board) }
    offer_full_speed(edit board)
  })
}

test "the referee stops a rise to a voltage that was dropped, unless it had begun" {
  has_begun = each(false, true)
  expect has_begun != is_stopped(200_000, (edit board) => {
    _ = offer_full_speed(edit board) and read(edit board) and tell(edit board, :accept(full_speed))
    if has_begun {
      _ = drive(edit board, Level { ..full_speed, milliamps: 500 })
    }

    board.change_levels(0, Levels { v9: Currents { max: 3000 } })
    read(edit board) and drive(edit board, full_speed)
  })
}
