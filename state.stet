// One port's state. negotiation.stet moves it on, and choice.stet decides what level it's offered.
part choice, negotiation, proofs/deadlines, proofs/phases, proofs/shares

import ./controller { Plug, PortNumber, Reading }
import ./faults { Fault, Faults }
import ./link { Answer, Link, discharged_millivolts }
import ./listing { Listing }
import ./passed_up { PassedUp }
import ./phase { Phase }
import ./power { Level, Levels, Limits, Milliwatts, Rating, starting_level, starting_power }
import ./timing { Timing }

// What's known of the device that's plugged in. It's forgotten when the plug changes.
pub data DeviceRecord {
  listing: Listing = Listing {},
  passed_up: PassedUp = PassedUp.new(),
  faults: Faults = Faults.new(),
  is_debounced: Bool = false,
  offers_of_less: u8 = 0,    // since it last completed a change, or the port started
  most_had: Milliwatts = 0,  // the most power that it has been left with
}

// Whether the controller is answering readings. One that isn't counts as silent from a deadline on.
pub type Contact = answering | missing(Duration) | silent

pub type Guarantee = Milliwatts where it >= starting_power

// This has to stay within 256 bytes, so the small fields are kept together to save padding.
pub type PortState {
  pub readonly link: Link,
  pub readonly priority: Int,
  pub readonly guarantee: Guarantee,

  // What the device may draw. It only applies from `:asking` on.
  pub readonly contract: Level = starting_level,
  pub readonly phase: Phase = :unknown,
  is_acknowledged: Bool = false,

  // Whether the latest question or offer was acknowledged. If not, it may never have arrived.
  pub readonly was_delivered: Bool = true,
  deadline: Duration = 0s,
  offer_lapses: Duration = 0s,  // counting from the latest attempt to send it
  pub readonly contact: Contact = :answering,
  pub readonly device: DeviceRecord = DeviceRecord {},
  pub plan: Plan = Plan {},
}

pub fn PortState.new(
  number: PortNumber,
  rating: Rating,
  priority: Int,
  guarantee: Guarantee,
) -> PortState {
  claim result.is_valid() and result.link.promised == 0

  PortState { link: Link.new(number, rating), priority, guarantee }
}

// All that can change about a port, and that the shares depend on.
pub data Demand {
  plug: Plug?,
  held: Milliwatts,
  phase: Phase,
  contract: Level,
  device: DeviceRecord,
}

pub fn PortState.demand(self) -> Demand {
  Demand { plug: @link.plug, held: @link.held, phase: @phase, contract: @contract, device: @device }
}

// Whether this port has a share of the supply coming to it.
pub fn PortState.is_served(self) -> Bool {
  @device.is_debounced and not @device.faults.is_kept_off() and @phase is not :stuck
}

pub fn PortState.is_backing_off(self) -> Bool { @device.passed_up.back_off is not none }

// The level that the device has, or is changing to.
pub fn PortState.present_level(self) -> Level {
  if @phase.is_powered() { @phase.next_level() else @contract } else { starting_level }
}
