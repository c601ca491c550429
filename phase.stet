// The phases that a port goes through.
import ./power { Level, starting_level }

pub type Phase =
  | unknown  // Nothing has been polled yet, so the output may be on.
  | discharging
  | stuck   // It missed the deadline for discharging, and keeps trying.
  | off     // It's discharged. If there's a device, it waits until the deadline.
  | queued  // The device is ready, but the starting power isn't free yet.
  | starting
  | asking  // for the device's levels
  | steady
  | offering(Level)

  // These hold the level that the device requested.
  | accepting(Level)  // The device is cutting its draw.
  | changing(Level)   // The voltage is moving, under a current limit that suits both levels.
  | opening(Level)    // The voltage has arrived, so the current limit can follow.
  | confirming(Level)

  // These abandon a rise to a voltage that the device has dropped from its list.
  | resuming  // The output wasn't touched, so the device is told that it may draw its contract.
  | retreating(Level)  // It may have been set to this, so it goes down to the starting level.

// Whether the device has a contract that it can draw on.
pub table Phase.is_powered(self) -> Bool {
  :unknown or :discharging or :stuck or :off or :queued or :starting => false
  _ => true
}

// The level that the port is changing to, from the device's request until the change is complete.
pub fn Phase.next_level(self) -> Level? {
  match self {
    :accepting(level) | :changing(level) | :opening(level) | :confirming(level) => level
    :retreating(_) => starting_level
    else => none
  }
}
