// One port's state, and the steps that it goes through.
//
// Most phases have one command, and then something to wait for. The command is repeated on each
// poll until it's acknowledged, and the wait starts then. Each half has its own deadline.
import ./controller { PortNumber, Reading }
import ./link { Link, discharged_millivolts }
import ./power { Level, Milliwatts, Rating, starting_level, starting_power }
import ./timing { Timing }

pub type Phase =
  | unknown  // Nothing has been polled yet, so the output may be on.
  | discharging
  | stuck    // It missed the deadline for discharging, and keeps trying.
  | off      // It's discharged. If there's a device, it waits until the deadline.
  | waiting  // The device is ready, but the starting power isn't free yet.
  | starting
  | steady

pub type PortState {
  pub readonly link: Link,
  pub readonly rating: Rating,
  pub readonly phase: Phase = :unknown,
  is_acknowledged: Bool = false,
  deadline: Duration = 0s,
  has_been_discharged: Bool = false,

  // This goes up before a device hears of more power, and down only once it can't be drawing it.
  pub readonly promised: Milliwatts = 0,
}

pub fn PortState.new(number: PortNumber, rating: Rating) -> PortState {
  PortState { link: Link.new(number), rating }
}

// The power that no other port may be promised. Until a port has been seen discharged, it may still
// be supplying whatever it was before the driver started.
pub fn PortState.held(self) -> Milliwatts {
  if @has_been_discharged { @promised } else { @rating.milliwatts() }
}

// Reads the controller, moves on if the reading or the time calls for it, and sends what's due.
pub fn PortState.service(edit self, now: Duration, timing: Timing) {
  previous_plug = @link.plug
  reading = @link.read() else return
  if @phase is :unknown or reading.plug != previous_plug {
    @enter(:discharging, now, timing)
  } else if @is_acknowledged {
    @follow(reading, now, timing)
  }

  @send_command(now, timing)
}

// Starts the port if it's waiting, and enough power is free.
pub fn PortState.pursue(edit self, free: Milliwatts, now: Duration, timing: Timing) {
  if @phase is :waiting and free >= starting_power {
    @promised = starting_power
    @enter(:starting, now, timing)
  }
}

fn PortState.enter(edit self, phase: Phase, now: Duration, timing: Timing) {
  @phase = phase
  @is_acknowledged = false
  @deadline = now + timing.controller
}

fn PortState.send_command(edit self, now: Duration, timing: Timing) {
  if @is_acknowledged { return }

  @is_acknowledged = match @phase {
    :discharging | :stuck => @link.discharge()
    :starting => @link.drive(starting_level)
    :unknown | :off | :waiting | :steady => true
  }

  if @is_acknowledged { @deadline = now + @wait(timing) }
}

// How long this phase waits, once its command has been acknowledged.
fn PortState.wait(self, timing: Timing) -> Duration {
  match @phase {
    :discharging | :stuck => timing.discharge
    :off => timing.debounce
    :starting => timing.voltage_change
    :unknown | :waiting | :steady => 0s
  }
}

// Moves on if what this phase waits for has happened, or if it's too late. The reading comes first,
// so that a device isn't blamed for a poll that was late.
fn PortState.follow(edit self, reading: Reading, now: Duration, timing: Timing) {
  is_late = now >= @deadline
  match @phase {
    :discharging | :stuck => if reading.millivolts <= discharged_millivolts {
      @has_been_discharged = true
      @promised = 0
      @enter(:off, now, timing)
    } else if is_late {
      @enter(:stuck, now, timing)
    }
    :off => if is_late and reading.plug is not none { @enter(:waiting, now, timing) }
    :starting => if starting_level.voltage.is_reached(reading.millivolts) {
      @enter(:steady, now, timing)
    } else if is_late {
      @enter(:discharging, now, timing)
    }
    :unknown | :waiting | :steady => {}
  }
}
