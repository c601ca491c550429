// How long each step may take.

pub module

pub type Wait = Duration where it >= 0s

pub data Timing {
  // How long a new plug has to stay still before it's given power.
  debounce: Wait = 100ms,

  // The deadline for a device that has just been powered to list its levels.
  attachment: Wait = 500ms,

  // The deadline for an offer to be delivered.
  offer: Wait = 50ms,

  // The deadline for a device to answer an offer with a request.
  request: Wait = 500ms,

  // How long a device has to cut its draw before the voltage changes.
  easing: Wait = 25ms,

  // The deadline for an output to reach its voltage.
  voltage_change: Wait = 300ms,

  // The deadline for a socket to drain once its output is off.
  discharge: Wait = 650ms,

  // The deadline for a controller to acknowledge any other command, or to answer at all.
  controller: Wait = 50ms,

  // How long a port stays off after a fault.
  rest: Wait = 1s,

  // How often a device that didn't answer is asked for its levels again.
  ask_again: Wait = 10s,

  // How long a device backs off after it passes up an offer of more. Each further one that it
  // passes up doubles that, up to 16 times this.
  back_off: Wait = 10s,
}
