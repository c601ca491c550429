// What has gone wrong on a port since its plug changed.
import ./power { Voltage }

// Why a port's output was cut while its device was still plugged in.
pub type Fault = kept_power | bad_voltage | no_response

// How often a change that the controller didn't respond to is tried again.
const max_retries = 2

// How often one plug may be given too high a voltage in place of the starting level.
const max_overvoltages = 3

pub type Faults {
  pub latest: Fault? = none,  // until the port has started again

  // For each voltage, whether it has been given up.
  pub readonly failed: [Bool; 8] = [false; 8],

  // For each voltage, how often a change to it has been cut since one was last completed.
  retries: [u8; 8] = [0; 8],
  pub readonly overvoltages: u8 = 0,
}

pub fn Faults.new() -> Faults { Faults {} }

pub fn Faults.give_up(edit self, voltage: Voltage) { @failed[Int(voltage)] = true }

// Counts a change that the controller didn't respond to, and gives up a voltage that keeps failing.
pub fn Faults.note_failed_change(edit self, voltage: Voltage) {
  if @retries[Int(voltage)] < max_retries { @retries[Int(voltage)] += 1 } else { @give_up(voltage) }
}

pub fn Faults.note_completed_change(edit self, voltage: Voltage) { @retries[Int(voltage)] = 0 }

pub fn Faults.note_overvoltage(edit self) {
  proved require not @is_kept_off()

  @overvoltages += 1
}

// There's no lower level to try, so starting again would only harm the device.
pub fn Faults.is_kept_off(self) -> Bool { @overvoltages >= max_overvoltages }
