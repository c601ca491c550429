// The port controllers, as the driver sees them. A program provides `Controller` for its own board.

pub module

import ./power { Level, Levels, Rating }

// A port's number on the board, counting from 0.
pub type PortNumber = Size

// One insertion of a plug. The controller counts insertions, so a device that's swapped for another
// between two readings can't be mistaken for it.
pub data Plug { insertion: u32, cable: Rating }

pub type ToDevice =
  // Asks the device to list its levels.
  | ask_levels
  // The device may request this level, or less current at its voltage, for this long.
  | offer(Level, Duration)
  // The request was for no current, or for more than was offered.
  | reject
  // The output is about to change to this level. The device must cut its draw until it's ready.
  | accept(Level)
  // The device may now draw this level, in place of the one that it had. If the change was
  // abandoned, this is that same level again, or the starting level.
  | ready(Level)

pub type FromDevice =
  // What the device can use. It may send this unasked, as when its battery is full.
  | levels(Levels)
  // The offer that's being answered, and the milliamps that the device wants from it.
  | request(Level, u16)

pub data Reading {
  plug: Plug?,
  millivolts: u16,              // measured at the socket
  message: FromDevice? = none,  // the oldest message from this plug that hasn't been read
}

// No operation may wait. A command returns whether it was acknowledged, and one that wasn't may
// still have been carried out. The driver may repeat any of them.
//
// A plug can be pulled at any time, even just after a reading. So a controller must switch its
// output off by itself when that happens, and ignore a command for a plug that has gone.
pub port Controller {
  // Returns none if the controller didn't answer.
  read(number: PortNumber) -> Reading?

  // Switches the output off, drops unread messages, and drains the socket until the next `drive`.
  discharge(number: PortNumber) -> Bool

  // Switches the output on. The current limit applies at once, but the voltage takes time to move.
  drive(number: PortNumber, plug: Plug, level: Level) -> Bool

  send(number: PortNumber, plug: Plug, message: ToDevice) -> Bool
}
