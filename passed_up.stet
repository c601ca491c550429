// What a device has passed up, and for how long that's held against it. Two things are remembered,
// and a change of plug forgets both.
//
// `kept` is the level that it was left with when it took only part of an offer, or ignored one that
// no list crossed. It's offered no more than that for as long as its stake is what's due to it.
// That's forgotten when it
// - lists its levels, unless it's held to its part and only repeats them when asked
// - gets an offer once something else is due to it, unless that's a ration that takes power back
// - abandons a rise
// - is cut off, unless that's for keeping power and it's held to its part.
//
// `back_off` starts when the offer that it passed up was of more than it had. It then has no claim
// on more, whatever is due to it. That lasts through lists and cuts, until its time is up or it
// takes an offer of more in full.
import ./faults { Fault }
import ./power { Level, starting_level }
import ./timing { Timing }

// How often the time that a device backs off may double.
const max_doublings = 4

// Devices that are backing off, and take part of each offer, can leave each other new power for
// ever. So each has this many tries at it, which is more than they usually need to settle.
const max_partial_takes = 32

// A device that's cut off for keeping power starts afresh, and may then get another cut off in the
// same way. So the part that it took is forgotten only this often, and then it's held to that part.
const max_fresh_starts = 2

// How an offer was passed up.
pub type Response = took_part | ignored | never_delivered

pub data Kept { response: Response, level: Level }

pub data BackOff {
  ends: Duration,
  response: Response,
  partial_takes: u8,  // since it began, or the device last listed its levels
}

type Doublings = u8 where it <= max_doublings

pub type PassedUp {
  pub readonly back_off: BackOff? = none,
  pub readonly kept: Kept? = none,

  // The level that the device gives up if it doesn't take its latest offer in full.
  pub readonly stake: Level = starting_level,
  is_ration: Bool = false,   // whether that offer was of less than its target
  doublings: Doublings = 0,  // of its next back-off
  cuts: u8 = 0,              // for keeping power, counted until they're too many
}

pub fn PassedUp.new() -> PassedUp { PassedUp {} }

// The level that the device was left with, if this is the one that it passed up.
pub fn PassedUp.kept_instead_of(self, level: Level) -> Level? {
  if level == @stake { @kept?.level } else { none }
}

pub fn PassedUp.has_tries_left(self) -> Bool {
  (@back_off else return true).partial_takes < max_partial_takes
}

// How the device last passed up an offer, of those that are still held against it. One that owes a
// list for ignoring an offer is judged by whether its latest question or offer was delivered.
pub fn PassedUp.response(self, was_delivered: Bool) -> Response? {
  kept = @kept else return @back_off?.response
  if kept.response is :took_part { :took_part } else { silence(was_delivered) }
}

// Sets the stake for a new offer. That's what is due to the device, unless it's backing off and the
// offer falls short of that.
pub fn PassedUp.note_offer(edit self, offer: Level, contract: Level, due: Level, is_ration: Bool) {
  @is_ration = is_ration

  // These offers only follow other ports' needs, so they don't earn another try at the rest.
  if @kept_instead_of(due) is not none { return }
  if is_ration and offer.cost() < contract.cost() { return }

  @kept = none
  @stake = if @back_off is none or offer.cost() >= due.cost() { due } else { offer }
}

// Records that a device with this contract has requested `level` from an offer.
pub fn PassedUp.note_request(
  edit self,
  offer: Level,
  level: Level,
  contract: Level,
  now: Duration,
  timing: Timing,
) {
  is_more = offer.cost() > contract.cost()
  if level != offer {
    @kept = Kept { response: :took_part, level }
    if is_more { @start_back_off(:took_part, now, timing) }

    // It hasn't passed up its share, so it's offered that once the rationing ends.
    if @is_ration { @stake = offer }
  } else if is_more {
    @back_off = none
    @doublings = 0
  }
}

// Records that an offer of no less than this contract has got no request.
pub fn PassedUp.note_lapse(
  edit self,
  offer: Level,
  contract: Level,
  was_delivered: Bool,
  was_crossed: Bool,
  now: Duration,
  timing: Timing,
) {
  response = silence(was_delivered)
  if offer.cost() > contract.cost() { @start_back_off(response, now, timing) }

  // A list that crossed the offer counts just as one that follows it would.
  if not was_crossed { @kept = Kept { response, level: contract } }
}

pub fn PassedUp.note_list(edit self, is_repeated_answer: Bool) {
  if is_repeated_answer and @is_held_to_its_part() { return }
  @kept = none
  if edit @back_off is some(back_off) { back_off.partial_takes = 0 }
}

// The device never got the level that it requested.
pub fn PassedUp.note_abandoned_rise(edit self) { @kept = none }

pub fn PassedUp.note_cut(edit self, fault: Fault) {
  if fault is :kept_power and @cuts <= max_fresh_starts { @cuts += 1 }
  if fault is not :kept_power or not @is_held_to_its_part() { @kept = none }
}

pub fn PassedUp.end_back_off_if_due(edit self, now: Duration) {
  if @back_off is some(back_off) and now >= back_off.ends { @back_off = none }
}

// Starts a back-off, or starts it again, twice as long as the last.
fn PassedUp.start_back_off(edit self, response: Response, now: Duration, timing: Timing) {
  var partial_takes = @back_off?.partial_takes else 0
  if @back_off is not none and response is :took_part and @has_tries_left() { partial_takes += 1 }
  @back_off = BackOff { ends: now + timing.back_off * (1 << @doublings), response, partial_takes }
  if @doublings < max_doublings { @doublings += 1 }
}

// Whether the part of an offer that the device took is remembered through a cut for keeping power.
fn PassedUp.is_held_to_its_part(self) -> Bool {
  @cuts > max_fresh_starts and @kept is some(kept) and kept.response is :took_part
}

// What it means that an offer got no request.
fn silence(was_delivered: Bool) -> Response {
  if was_delivered { :ignored } else { :never_delivered }
}
