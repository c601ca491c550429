// One port's state. negotiation.stet moves it on, and choice.stet decides what level it's offered.
part choice, negotiation, proofs/deadlines, proofs/phases, proofs/shares

import ./controller { Plug, PortNumber, Reading }
import ./faults { Fault, Faults }
import ./link { Answer, Link, discharged_millivolts }
import ./listing { Listing }
import ./phase { Phase }
import ./power { Level, Levels, Limits, Milliwatts, Rating, starting_level, starting_power }
import ./timing { Timing }

// How a device's answer fell short. It's forgotten when the device lists its levels, or gets an
// offer after what's due to it has changed.
pub type Shortfall =
  // These hold the level that the device was left with.
  | no_request(Level)
  | took_less(Level)

// Why a device is backing off. Until that ends, it has no claim on more power than it has.
pub type BackOff = ignored | never_delivered | took_part

// How often the time that a device backs off may double.
const max_doublings = 4

pub type Doublings = u8 where it <= max_doublings

// Devices that are backing off, and take part of each offer, can leave each other new power for
// ever. So each has this many tries at it, which is more than they usually need to settle.
const max_partial_takes = 32

// An offer of less may cross a new list, so a device can have a second before it's cut off.
const max_offers_of_less = 2

// A device that's cut off for keeping power starts afresh, and may then get another cut off in the
// same way. So what it has passed up is forgotten only this often.
const max_fresh_starts = 2

// What's known of the device that's plugged in. It's forgotten when the plug changes.
pub data DeviceRecord {
  listing: Listing = Listing {},
  shortfall: Shortfall? = none,

  // What it passes up by falling short: what was due to it at its latest offer, or that offer if it
  // was of less and came during a back-off, or was a ration that it took part of.
  at_stake: Level = starting_level,
  is_rationed: Bool = false,  // whether its latest offer was of less than its target
  back_off: BackOff? = none,
  back_off_ends: Duration = 0s,
  partial_takes: u8 = 0,     // during this back-off, since it last listed its levels
  doublings: Doublings = 0,  // of its next back-off
  refusals: u8 = 0,          // cuts for keeping power, counted until they're too many
  faults: Faults = Faults.new(),
  is_debounced: Bool = false,
  offers_of_less: u8 = 0,    // since it last completed a change, or the port started
  most_had: Milliwatts = 0,  // the most power that it has been left with
}

// Whether the part of an offer that the device took is remembered through a cut for keeping power.
fn DeviceRecord.is_held_to_its_part(self) -> Bool {
  @refusals > max_fresh_starts and @shortfall is some(:took_less(_))
}

fn DeviceRecord.start_back_off(edit self, cause: BackOff, now: Duration, timing: Timing) {
  if @back_off is none { @partial_takes = 0 }
  @back_off = cause
  @back_off_ends = now + timing.back_off * (1 << @doublings)
  if @doublings < max_doublings { @doublings += 1 }
}

fn DeviceRecord.has_tries_left(self) -> Bool { @partial_takes < max_partial_takes }

// The level that the device was left with, if this is the one that it passed up.
fn DeviceRecord.kept_instead_of(self, level: Level?) -> Level? {
  match @shortfall {
    some(:no_request(kept) | :took_less(kept)) if level == @at_stake => kept
    else => none
  }
}

// Whether the controller is answering readings. One that isn't counts as silent from a deadline on.
pub type Contact = answering | missing(Duration) | silent

pub type Guarantee = Milliwatts where it >= starting_power

pub type PortState {
  pub readonly link: Link,
  pub readonly priority: Int,
  pub readonly guarantee: Guarantee,
  pub readonly phase: Phase = :unknown,
  is_acknowledged: Bool = false,
  deadline: Duration = 0s,
  pub readonly contact: Contact = :answering,
  offer_lapses: Duration = 0s,  // counting from the latest attempt to send it
  pub readonly device: DeviceRecord = DeviceRecord {},

  // Whether the latest question or offer was acknowledged. If not, it may never have arrived.
  pub readonly was_delivered: Bool = true,

  // What the device may draw. It only applies from `:asking` on.
  pub readonly contract: Level = starting_level,

  // How long the device has waited for the power to start, and then for its floor.
  pub waited: Duration = 0s,

  // The rest are worked out with the shares. This is what was set aside for the device's floor.
  pub reserved: Milliwatts = 0,

  // What the other ports left for this one, and the level that the device is entitled to from that.
  pub budget: Milliwatts = 0,
  pub share: Level = starting_level,

  // What its share would be if no device of equal or lower priority had passed anything up. An
  // offer is repeated only when this changes, so no two devices can keep setting off each other's.
  pub due: Level? = none,

  // Whether its share stops short of what there's power for, because it has passed up an offer.
  pub is_curbed: Bool = false,

  // While its priority is being shared out, whether there may be power for its next level.
  pub is_rising: Bool = false,

  // If the device is backing off, what was left for it once every port had its share.
  pub unwanted: Milliwatts = 0,
}

pub fn PortState.new(
  number: PortNumber,
  rating: Rating,
  priority: Int,
  guarantee: Guarantee,
) -> PortState {
  claim result.is_valid() and result.link.promised == 0

  PortState { link: Link.new(number, rating), priority, guarantee }
}

// All that can change about a port, and that the shares depend on.
pub data Demand {
  plug: Plug?,
  held: Milliwatts,
  phase: Phase,
  contract: Level,
  device: DeviceRecord,
}

pub fn PortState.demand(self) -> Demand {
  Demand { plug: @link.plug, held: @link.held, phase: @phase, contract: @contract, device: @device }
}

// Whether this port has a share of the supply coming to it.
pub fn PortState.is_served(self) -> Bool {
  @device.is_debounced and not @device.faults.is_kept_off() and @phase is not :stuck
}

pub fn PortState.is_backing_off(self) -> Bool { @device.back_off is not none }

// The level that the device has, or is changing to.
pub fn PortState.present_level(self) -> Level {
  if @phase.is_powered() { @phase.next_level() else @contract } else { starting_level }
}
