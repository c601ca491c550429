// One port's state, and the steps that it goes through.
//
// Most phases have one command, and then something to wait for. The command is repeated on each
// poll until it's acknowledged, and the wait starts then. Each half has its own deadline.
part proofs/deadlines, proofs/phases, proofs/shares

import ./controller { Plug, PortNumber, Reading }
import ./link { Answer, Link, discharged_millivolts }
import ./power {
  Level, Levels, Limits, Milliwatts, Rating, Voltage, starting_level, starting_power,
}
import ./timing { Timing }

pub type Phase =
  | unknown  // Nothing has been polled yet, so the output may be on.
  | discharging
  | stuck    // It missed the deadline for discharging, and keeps trying.
  | off      // It's discharged. If there's a device, it waits until the deadline.
  | waiting  // The device is ready, but the starting power isn't free yet.
  | starting
  | asking  // for the device's levels
  | steady
  | offering(Level)

  // These hold the level that the device requested.
  | accepting(Level)  // The device is cutting its draw.
  | changing(Level)   // The voltage is moving, under a current limit that suits both levels.
  | opening(Level)    // The voltage has arrived, so the current limit can follow.
  | confirming(Level)

  // These abandon a rise to a voltage that the device has dropped from its list.
  | resuming  // The output wasn't touched, so the device is told that it may draw its contract.
  | retreating(Level)  // It may have been set to this, so it goes down to the starting level.

// Whether the device has a contract that it can draw on.
pub table Phase.is_powered(self) -> Bool {
  :unknown or :discharging or :stuck or :off or :waiting or :starting => false
  _ => true
}

// The level that the port is changing to, from the device's request until the change is complete.
fn Phase.next_level(self) -> Level? {
  match self {
    :accepting(level) | :changing(level) | :opening(level) | :confirming(level) => level
    :retreating(_) => starting_level
    else => none
  }
}

// How a device's answer fell short. It's forgotten when the device lists its levels, or gets an
// offer after what's due to it has changed.
pub type Shortfall =
  | no_levels

  // These hold the level that the device was left with.
  | no_request(Level)
  | took_less(Level)

// Why a device is backing off. Until that ends, it has no claim on more power than it has.
pub type BackOff = ignored | never_delivered | took_part

// How often the time that a device backs off may double.
const max_doublings = 4

pub type Doublings = u8 where it <= max_doublings

// Devices that are backing off, and take part of each offer, can leave each other new power for
// ever. So each has this many tries at it, which is more than they usually need to settle.
const max_partial_takes = 32

// An offer of less may cross a new list, so a device can have a second before it's cut off.
const max_offers_of_less = 2

// Why a port's output was cut while its device was still plugged in.
pub type Fault = kept_power | bad_voltage | no_response

// A device that's cut off for keeping power starts afresh, and may then get another cut off in the
// same way. So what it has passed up is forgotten only this often.
const max_fresh_starts = 2

// How often a change that the controller didn't respond to is tried again.
const max_retries = 2

// How often one plug may be given too high a voltage in place of the starting level.
const max_overvoltages = 3

// What's known of the device that's plugged in. It's forgotten when the plug changes.
pub data Device {
  is_debounced: Bool = false,
  levels: Levels? = none,

  // Whether it hasn't listed its levels since the port started, or since it ignored an offer. It's
  // then asked at this time, which no offer puts off.
  owes_levels: Bool = true,
  ask_at: Duration = 0s,
  has_listed_since_offer: Bool = false,
  offers_of_less: u8 = 0,  // since it last completed a change, or the port started
  shortfall: Shortfall? = none,

  // What it passes up by falling short: what was due to it at its latest offer, or that offer if it
  // was of less and came during a back-off, or was a ration that it took part of.
  at_stake: Level = starting_level,
  is_rationed: Bool = false,  // whether its latest offer was of less than its target
  back_off: BackOff? = none,
  back_off_ends: Duration = 0s,
  partial_takes: u8 = 0,           // during this back-off, since it last listed its levels
  doublings: Doublings = 0,        // of its next back-off
  failed: [Bool; 8] = [false; 8],  // for each voltage, whether the port has failed to supply it
  retries: [u8; 8] = [0; 8],       // for each voltage, since a change to it was last completed
  fault: Fault? = none,            // until the port has started again
  overvoltages: u8 = 0,            // cuts for too high a voltage on the starting level
  refusals: u8 = 0,                // cuts for keeping power, counted until they're too many
  most_had: Milliwatts = 0,        // the most power that it has been left with
}

// There's no lower level to try, so starting again would only harm the device.
pub fn Device.is_kept_off(self) -> Bool { @overvoltages >= max_overvoltages }

// Whether the part of an offer that the device took is remembered through a cut for keeping power.
fn Device.is_held_to_its_part(self) -> Bool {
  @refusals > max_fresh_starts and @shortfall is some(:took_less(_))
}

fn Device.is_due_a_question(self, now: Duration) -> Bool { @owes_levels and now >= @ask_at }

// Whether the device's latest list has any current at this voltage.
fn Device.lists(self, voltage: Voltage) -> Bool {
  currents = (@levels else return false).at(voltage)
  currents.max > 0 and currents.min <= currents.max
}

fn Device.start_back_off(edit self, cause: BackOff, now: Duration, timing: Timing) {
  if @back_off is none { @partial_takes = 0 }
  @back_off = cause
  @back_off_ends = now + timing.back_off * (1 << @doublings)
  if @doublings < max_doublings { @doublings += 1 }
}

fn Device.has_tries_left(self) -> Bool { @partial_takes < max_partial_takes }

// The level that the device was left with, if this is the one that it passed up.
fn Device.kept_instead_of(self, level: Level?) -> Level? {
  match @shortfall {
    some(:no_request(kept) | :took_less(kept)) if level == @at_stake => kept
    else => none
  }
}

// Whether the controller is answering readings. One that isn't counts as silent from a deadline on.
pub type Contact = answering | missing(Duration) | silent

pub type Guarantee = Milliwatts where it >= starting_power

pub type PortState {
  pub readonly link: Link,
  pub readonly priority: Int,
  pub readonly guarantee: Guarantee,
  pub readonly phase: Phase = :unknown,
  is_acknowledged: Bool = false,
  deadline: Duration = 0s,
  pub readonly contact: Contact = :answering,
  offer_lapses: Duration = 0s,  // counting from the latest attempt to send it
  pub readonly device: Device = Device {},

  // Whether the latest question or offer was acknowledged. If not, it may never have arrived.
  pub readonly was_delivered: Bool = true,

  // What the device may draw. It only applies from `:asking` on.
  pub readonly contract: Level = starting_level,

  // How long the device has waited for the power to start, and then for its floor.
  pub waited: Duration = 0s,

  // The rest are worked out with the shares. This is what was set aside for the device's floor.
  pub reserved: Milliwatts = 0,

  // What the other ports left for this one, and the level that the device is entitled to from that.
  pub budget: Milliwatts = 0,
  pub share: Level = starting_level,

  // What its share would be if no device of equal or lower priority had passed anything up. An
  // offer is repeated only when this changes, so no two devices can keep setting off each other's.
  pub due: Level? = none,

  // Whether its share stops short of what there's power for, because it has passed up an offer.
  pub is_curbed: Bool = false,

  // While its priority is being shared out, whether there may be power for its next level.
  pub is_rising: Bool = false,

  // If the device is backing off, what was left for it once every port had its share.
  pub unwanted: Milliwatts = 0,
}

pub fn PortState.new(
  number: PortNumber,
  rating: Rating,
  priority: Int,
  guarantee: Guarantee,
) -> PortState {
  claim result.is_valid() and result.link.promised == 0

  PortState { link: Link.new(number, rating), priority, guarantee }
}

// All that can change about a port, and that the shares depend on.
pub data Demand { plug: Plug?, held: Milliwatts, phase: Phase, contract: Level, device: Device }

pub fn PortState.demand(self) -> Demand {
  Demand { plug: @link.plug, held: @link.held, phase: @phase, contract: @contract, device: @device }
}

// Whether this port has a share of the supply coming to it.
pub fn PortState.is_served(self) -> Bool {
  @device.is_debounced and not @device.is_kept_off() and @phase is not :stuck
}

pub fn PortState.is_backing_off(self) -> Bool { @device.back_off is not none }

// The level that the device has, or is changing to.
pub fn PortState.present_level(self) -> Level {
  if @phase.is_powered() { @phase.next_level() else @contract } else { starting_level }
}

// The level that the device gets before any other port has more, whatever their priorities.
pub fn PortState.floor(self) -> Level { @best_offer(@guarantee) }

// Most ports have no guarantee, and then there's no need to search the device's list.
pub fn PortState.floor_cost(self) -> Milliwatts {
  claim result == @floor().cost()

  if @guarantee == starting_power { starting_power } else { @floor().cost() }
}

// Whether the device has had this much power, and has less now.
pub fn PortState.has_lost(self, power: Milliwatts) -> Bool {
  @present_level().cost() < power <= @device.most_had
}

// The device's share, if there's power for `offer`. If it has passed up what's due to it, that's no
// more than it was left with, so the rest goes to the other ports.
pub fn PortState.share_of(self, offer: Level) -> Level {
  claim result.cost() <= offer.cost()
  claim if @has_kept_its_level() and @is_offerable(offer) and @due is not none {
    if result == offer { @would_take(result) } else { @is_curbed_to(result) }
  }

  // It takes no less than it has to, so whatever it has passed up, it keeps a floor that it has.
  claim every other: Level {
    if @is_offerable(other) and @would_take(other) and other.cost() <= offer.cost() {
      other.cost() <= result.cost()
    }
  }

  present = @present_level()
  kept = @device.kept_instead_of(@due)
  if kept == present and offer.cost() >= present.cost() { return present }
  if @is_backing_off() and offer.cost() > present.cost() {
    if present == starting_level or @device.lists(present.voltage) { return present }
    return @best_offer(present.cost())
  }

  if kept is some(most) and offer.cost() > most.cost() { @best_offer(most.cost()) } else { offer }
}

// The level that this port should have. It's the port's share, unless the device is backing off and
// can use some power that no other wants.
pub fn PortState.target(self) -> Level {
  claim if @is_valid() and @has_fair_share() {
    @may_aim_for(result) and @share.cost() <= result.cost() <= @share.cost() + @unwanted
  }

  claim if not @is_backing_off() { result == @share }
  claim every other: Level {
    if @is_backing_off() and @could_have(other, min(@budget, @share.cost() + @unwanted)) {
      other.cost() <= @share.cost() or @is_as_good(result, other) or not @device.has_tries_left()
    }
  }

  if not @is_backing_off() or @device.kept_instead_of(@due) is not none { return @share }

  best = @best_offer(u32(min(Int(@budget), Int(@share.cost()) + @unwanted)))
  @unless_passed_up(
    if @device.has_tries_left() and best.cost() > @share.cost() { best } else { @share }
  )
}

// The level to offer now. It's the target, unless that's beyond the guarantee while power is
// rationed.
pub fn PortState.aim(self, is_rationing: Bool) -> Level {
  claim if @is_valid() and @has_fair_share() { @may_aim_for(result) }
  claim if is_rationing { result.cost() <= @guarantee } else { result == @target() }
  claim result == @target() or result.cost() < @target().cost()
  claim if @has_floor() and @target().cost() >= @floor().cost() { result.cost() >= @floor().cost() }

  target = @target()
  if is_rationing and target.cost() > @guarantee { @unless_passed_up(@floor()) } else { target }
}

// Whether the device is due to start, or to be offered its floor, and the power isn't promised yet.
pub fn PortState.is_waiting_for_floor(self) -> Bool {
  @phase is :waiting
    or (@link.promised < @reserved and @phase.is_powered() and @link.promised < @aim(true).cost())
}

// A device that has passed up an offer stays as it is, and isn't sent that one again.
fn PortState.unless_passed_up(self, offer: Level) -> Level {
  present = @present_level()
  if @device.kept_instead_of(offer) == present and present.cost() <= offer.cost() {
    present
  } else {
    offer
  }
}

// Whether a level is within the port's limits, and could be offered if the port hasn't got it.
spec fn PortState.may_aim_for(self, level: Level) -> Bool {
  @link.can_carry(level)
    and level.cost() <= max(@budget, starting_power)
    and (if @device.kept_instead_of(@due) is some(kept) { level.cost() <= kept.cost() })
    and if @phase is :steady and level != @contract {
      @link.evidence.may_offer(level)
        and (level == starting_level or not @device.failed[Int(level.voltage)])
    }
}

// Whether a level is as powerful as another, or the device has passed up what's due to it or an
// offer of that much.
spec fn PortState.is_as_good(self, level: Level, other: Level) -> Bool {
  other.milliwatts() <= level.milliwatts()
    or @device.kept_instead_of(@due) is not none
    or (@device.shortfall is some(:no_request(_) | :took_less(_))
      and other.milliwatts() <= @device.at_stake.milliwatts())
}

// Whether the device has listed a level, and the port could give it that within a budget.
pub spec fn PortState.could_have(self, level: Level, budget: Int) -> Bool {
  some(levels) = @device.levels else return false
  currents = levels.at(level.voltage)
  @link.plug is not none
    and currents.min <= level.milliamps <= currents.max
    and @link.can_carry(level)
    and not @device.failed[Int(level.voltage)]
    and level.milliwatts() <= budget
}

pub fn PortState.best_offer(self, budget: Milliwatts) -> Level {
  claim @is_offerable(result) and result.cost() <= max(budget, starting_power)
  claim @is_best_within(result, budget)

  plug = @link.plug else return starting_level
  levels = @device.levels else return starting_level
  limits = Limits { rating: @link.rating.weaker(plug.cable), budget, failed: @device.failed }
  levels.best(limits) else starting_level
}

// The device's least powerful usable level with more than `power`, if that's within the budget.
pub fn PortState.next_above(self, power: Milliwatts, budget: Milliwatts) -> Level? {
  claim if result is some(level) {
    @is_offerable(level) and power < level.milliwatts() <= budget
  }

  claim every other: Level {
    if @could_have(other, budget) and other.milliwatts() > power {
      result is some(level) and level.milliwatts() <= other.milliwatts()
    }
  }

  plug = try @link.plug
  limits = Limits { rating: @link.rating.weaker(plug.cable), budget, failed: @device.failed }
  (try @device.levels).next_above(power, limits)
}

// Reads the controller, moves on if the reading or the time calls for it, and sends what's due.
pub fn PortState.service(edit self, now: Duration, timing: Timing) {
  proved require @is_valid()
  claim @is_valid() and @link.promised <= old @link.promised and @link.held <= old @link.held
  claim before Link.read(_, time) { time == now }
  claim before Link.send(_, _, time) { time == now }

  // Nothing that a device sends gets a step more time, and a reading after its deadline ends it.
  claim if @is_timed() and @is_on_same_step(old self) {
    @deadline == old @deadline and (now < @deadline or Link.read returned none)
  }

  // A new step gets no more than its own time, which for an offer starts when it was last sent.
  claim if @is_timed() and not @is_on_same_step(old self) {
    @deadline <= now + @time_allowed(timing)
      or (@phase is :offering(_) and @deadline == old @offer_lapses)
  }

  // Each reading above 5.5 V on the starting level is counted against the plug, and no other is.
  claim if last Link.read returned some(reading) {
    is_high = (old self).is_on_starting_level() and reading.millivolts > 5500
    @device.overvoltages
      == if reading.plug != old @link.plug {
        0
      } else {
        old @device.overvoltages + if is_high { 1 } else { 0 }
      }
  } else {
    @device.overvoltages == old @device.overvoltages
  }

  // From the third, the output isn't switched on.
  claim before Link.drive(_) { old @device.overvoltages < 3 }

  // A port that fails to start, for any reason, leaves all but the starting power to the others.
  claim if old @phase is :off | :waiting | :starting and @phase is :discharging {
    every budget: Milliwatts { @share_of(@best_offer(budget)) == starting_level }
  }

  // While its voltage isn't being moved, a port isn't blamed for one that's within 10%.
  claim if last Link.read returned some(reading) and (old self).is_holding_voltage(reading) {
    (@device.failed == old @device.failed or @device.fault is some(:no_response))
      and if @device.fault is some(:bad_voltage) { @device.fault == old @device.fault }
  }

  if @phase is :unknown { @enter(:discharging, now, timing) }

  // The answer to an open offer may start another back-off, so nobody is stepped down before that.
  if now >= @device.back_off_ends and @phase is not :offering(_) { @device.back_off = none }

  previous_plug = @link.plug
  reading = @link.read(now) else {
    @miss_reading(now, timing)
    return
  }

  @contact = :answering
  if reading.plug != previous_plug {
    @device = Device {}
    @enter(:discharging, now, timing)
  } else if not @expects(reading.millivolts) {
    // The device's levels are remembered through the restart, so they have to be its latest.
    if reading.message is some(:levels(levels)) { @device.levels = levels }
    if @is_on_starting_level() and reading.millivolts > starting_level.voltage.max_millivolts() {
      @device.overvoltages += 1
    }

    @fail_voltage(now, timing)
  } else {
    match reading.message {
      some(:levels(levels)) => @receive_levels(levels, now, timing)
      some(:request(offer, milliamps)) => @receive_request(offer, milliamps, now, timing)
      none => {}
    }

    // Taking the phases one at a time keeps the proof short.
    prove @is_consistent() by { cases old @phase }
    if @is_acknowledged { @follow(reading, now, timing) }
  }

  @send_command(now, timing)
}

// Whether a reading shows the output within 10% of the device's voltage, where it's meant to stay.
spec fn PortState.is_holding_voltage(self, reading: Reading) -> Bool {
  @phase.is_powered()
    and @phase is not :retreating(_)
    and reading.plug == @link.plug
    and @contract.voltage.volts * 900 <= reading.millivolts <= @contract.voltage.volts * 1100
    and if @phase is :changing(next) | :opening(next) | :confirming(next) {
      next.voltage == @contract.voltage
    }
}

// Whether the port is ready to start or to make an offer, and enough power is free.
pub fn PortState.can_pursue(self, target: Level, free: Int) -> Bool {
  match @phase {
    :waiting => free >= 2500
    :steady => @contact is :answering
      and target != @contract
      and Int(max(target.milliwatts(), 2500)) - @link.promised <= free
    else => false
  }
}

// Starts the port or offers its aim, if it's ready to and enough power is free. What it promises is
// taken out of `free`.
pub fn PortState.pursue(
  edit self,
  is_rationing: Bool,
  edit free: Milliwatts,
  now: Duration,
  timing: Timing,
) {
  proved require @is_valid() and @has_fair_share()
  claim @is_valid() and 0 <= @link.promised - old @link.promised == old free - free
  claim @link.held - old @link.held == @link.promised - old @link.promised
  claim before Link.send(_, _, time) { time == now }
  claim before Link.drive(_) { old @device.overvoltages < 3 }
  claim @is_served() == (old self).is_served() and @budget == old @budget
  claim @is_backing_off() == (old self).is_backing_off() and @unwanted == old @unwanted
  claim @target() == (old self).target() and @aim(is_rationing) == (old self).aim(is_rationing)
  claim if is_rationing { @link.promised <= max(old @link.promised, @guarantee) }
  claim @floor() == (old self).floor() and @present_level() == (old self).present_level()
  claim @has_fair_share() and @device.overvoltages == old @device.overvoltages
  claim if (old self).can_pursue((old self).aim(is_rationing), old free) {
    @phase == if old @phase is :waiting { Phase.starting } else { :offering(@aim(is_rationing)) }
  } else {
    identical(self, old self)
  }

  before = @link.promised
  aim = @aim(is_rationing)
  if @phase is :waiting and free >= starting_power {
    @link.promise(starting_power)
    @contract = starting_level
    @device.owes_levels = true
    @device.offers_of_less = 0
    @enter(:starting, now, timing)
  } else if @phase is :steady
      and @contact is :answering
      and aim != @contract
      and Int(aim.cost()) - @link.promised <= free {
    @device.is_rationed = aim != @target()
    @note_stake(aim)

    // The device may stay where it is or take the offer, so both have to be covered.
    @link.promise(max(@link.promised, aim.cost()))
    @device.has_listed_since_offer = false
    if aim.cost() < @contract.cost() { @device.offers_of_less += 1 }
    @enter(:offering(aim), now, timing)

    // This can't wait for the next poll, whose reading might hold a request that answers nothing.
    @send_command(now, timing)
  }

  free -= @link.promised - before
}

// Records what the device would be passing up. If it has passed up what's due to it already, then
// this offer only follows other ports' needs, and doesn't earn it another try at the rest. Nor does
// a ration that takes power back.
fn PortState.note_stake(edit self, offer: Level) {
  if @device.kept_instead_of(@due) is not none { return }
  if @device.is_rationed and offer.cost() < @contract.cost() { return }
  @device.shortfall = none
  @device.at_stake = match @due {
    some(due) if not @is_backing_off() or offer.cost() >= due.cost() => due
    else => offer
  }
}

fn PortState.enter(edit self, phase: Phase, now: Duration, timing: Timing) {
  @phase = phase
  @is_acknowledged = false
  @deadline = now + if phase is :offering(_) { timing.offer } else { timing.controller }
}

// Ends a negotiation, and gives back any power that the contract doesn't need.
fn PortState.settle(edit self, contract: Level, now: Duration, timing: Timing) {
  proved require @is_within(contract) and @link.evidence.offer is none

  @contract = contract
  @device.most_had = max(@device.most_had, contract.cost())
  @link.promise(contract.cost())

  // A question that's due goes first, since the next offer could follow in this very poll.
  @enter(if @device.is_due_a_question(now) { :asking } else { :steady }, now, timing)
}

// Cuts the output. The device starts again from the starting level, after a rest.
fn PortState.restart(edit self, fault: Fault, now: Duration, timing: Timing) {
  // A port that fails before it has started may never start, so its share goes to the others.
  if not @phase.is_powered() { @device.levels = none }
  @device.fault = fault
  if fault is :kept_power and @device.refusals <= max_fresh_starts { @device.refusals += 1 }
  if fault is not :kept_power or not @device.is_held_to_its_part() { @device.shortfall = none }
  @enter(:discharging, now, timing)
}

// Restarts a port whose controller didn't respond, and gives up a voltage that keeps failing so.
fn PortState.fail_controller(edit self, now: Duration, timing: Timing) {
  if @phase.next_level() is some(level) {
    at = Int(level.voltage)
    if @device.retries[at] < max_retries {
      @device.retries[at] += 1
    } else {
      @device.failed[at] = true
    }
  }

  @restart(:no_response, now, timing)
}

// Without a reading there's no telling what's plugged in, so the only safe command is to discharge.
fn PortState.miss_reading(edit self, now: Duration, timing: Timing) {
  proved require @is_valid()
  claim @is_valid() and @link.promised <= old @link.promised and @link.held <= old @link.held
  claim @link.plug == old @link.plug and @keeps_to_deadlines(old self, now, timing)
  claim @yields_if_not_started(old self) and @device.overvoltages == old @device.overvoltages
  claim before Link.drive(_) { false }

  match @contact {
    :answering => @contact = :missing(now + timing.controller)
    :missing(deadline) => if now >= deadline { @contact = :silent }
    :silent => {}
  }

  if @phase is :discharging | :stuck {
    if @is_acknowledged and now >= @deadline { @enter(:stuck, now, timing) }
    @send_command(now, timing)
  } else if @contact is :silent {
    @fail_controller(now, timing)
  }
}

// Whether the socket's voltage is what it should be in this phase.
fn PortState.expects(self, millivolts: u16) -> Bool {
  match @phase {
    :unknown | :discharging | :stuck => true
    :off | :waiting => millivolts <= discharged_millivolts
    :starting => millivolts <= starting_level.voltage.max_millivolts()
    :asking | :steady | :offering(_) | :accepting(_) | :resuming =>
      is_between(millivolts, @contract, @contract)
    :changing(level) => is_between(millivolts, @contract, level)
    :opening(level) | :confirming(level) => is_between(millivolts, level, level)
    :retreating(level) => is_between(millivolts, starting_level, level)
  }
}

fn is_between(millivolts: u16, a: Level, b: Level) -> Bool {
  millivolts >= min(a.voltage.min_millivolts(), b.voltage.min_millivolts())
    and millivolts <= max(a.voltage.max_millivolts(), b.voltage.max_millivolts())
}

// Whether the port is starting, or is holding the starting level.
fn PortState.is_on_starting_level(self) -> Bool {
  match @phase {
    :starting => true
    :asking | :steady | :offering(_) | :accepting(_) | :resuming => @contract == starting_level
    :opening(level) | :confirming(level) => level == starting_level
    else => false
  }
}

// Restarts a port whose voltage is wrong, and keeps it from failing in the same way again.
fn PortState.fail_voltage(edit self, now: Duration, timing: Timing) {
  level = match @phase {
    :unknown | :discharging | :stuck | :off | :waiting | :starting | :retreating(_) =>
      starting_level
    :asking | :steady | :offering(_) | :accepting(_) | :resuming => @contract
    :changing(next) | :opening(next) | :confirming(next) => next
  }

  if level == starting_level {
    // There's nothing lower to try. The device's share goes to the others until it can start.
    @device.levels = none
  } else {
    @device.failed[Int(level.voltage)] = true
  }

  @restart(:bad_voltage, now, timing)
}

fn PortState.receive_levels(edit self, levels: Levels, now: Duration, timing: Timing) {
  // A list earns a new offer, unless it only repeats the old one when asked after too many cuts.
  if not (@device.is_held_to_its_part() and @device.owes_levels and @device.levels == levels) {
    @device.partial_takes = 0
    @device.shortfall = none
  }

  @device.levels = levels
  @device.owes_levels = false
  @device.has_listed_since_offer = true
  match @phase {
    :asking => @enter(:steady, now, timing)

    // An offer that the new list rules out isn't repeated. It may have arrived, so it stays open.
    :offering(offer)
        if (offer != starting_level and not levels.has(offer)) or @takes_floor(offer) => {
      @is_acknowledged = true
      @deadline = @offer_lapses
    }

    // Repeating this command might begin the rise, but the last try may have begun it already.
    :changing(level) if not @is_acknowledged and @is_unlisted_rise(level) =>
      @enter(:retreating(level), now, timing)
    else => {}
  }
}

// Whether an offer would take the device below a floor that it has.
fn PortState.takes_floor(self, offer: Level) -> Bool {
  offer.milliwatts() < @floor().milliwatts() <= @contract.milliwatts()
}

fn PortState.receive_request(
  edit self,
  offer: Level,
  milliamps: u16,
  now: Duration,
  timing: Timing,
) {
  proved require if @phase is :offering(_) { @link.evidence.was_discharged }

  // Anything else is a repeat, or answers an offer that has lapsed.
  if @phase != :offering(offer) { return }

  if 0 < milliamps <= offer.milliamps {
    @accept(offer, Level { voltage: offer.voltage, milliamps }, now, timing)
  } else {
    _ = @link.send(:reject, now)  // It's only a courtesy, since the offer lapses anyway.
  }
}

// Starts a change to the level that the device has requested from an offer.
fn PortState.accept(edit self, offer: Level, level: Level, now: Duration, timing: Timing) {
  if level != offer {
    @device.shortfall = :took_less(level)

    // It hasn't passed up its share, so it's offered that once the rationing ends.
    if @device.is_rationed { @device.at_stake = offer }
  }

  if offer.cost() > @contract.cost() {
    if level == offer {
      @device.back_off = none
      @device.doublings = 0
    } else {
      if @device.has_tries_left() { @device.partial_takes += 1 }
      @device.start_back_off(:took_part, now, timing)
    }
  }

  @enter(:accepting(level), now, timing)
}

fn PortState.is_unlisted_rise(self, level: Level) -> Bool {
  level.voltage.volts > @contract.voltage.volts and not @device.lists(level.voltage)
}

// Starts moving the output, now that the device has had time to cut its draw, unless it has dropped
// the voltage. An offer of less that ends so has still been made.
fn PortState.begin_change(edit self, level: Level, now: Duration, timing: Timing) {
  if not @is_unlisted_rise(level) {
    @enter(:changing(level), now, timing)
  } else if @device.offers_of_less < max_offers_of_less {
    @device.shortfall = none
    @enter(:resuming, now, timing)
  } else {
    @restart(:kept_power, now, timing)
  }
}

// The setting for a change between two levels. At any voltage between theirs, the lower of their
// currents delivers no more power than one of them does.
fn bridge(from: Level, to: Level) -> Level {
  Level { voltage: to.voltage, milliamps: min(from.milliamps, to.milliamps) }
}

fn PortState.send_command(edit self, now: Duration, timing: Timing) {
  proved require @is_consistent() and if @is_acknowledged { @is_offer_open() }
  claim @is_valid() and @link.promised == old @link.promised and @link.held == old @link.held
  claim before Link.send(_, _, time) { time == now }
  claim @link.plug == old @link.plug and @keeps_to_deadlines(old self, now, timing)
  claim @yields_if_not_started(old self)
  claim @device.overvoltages == old @device.overvoltages
  claim before Link.drive(_) { old @phase is :starting or old @phase.is_powered() }
  claim if old @is_acknowledged { identical(self, old self) }
  claim if @is_timed() and not @is_acknowledged and @phase == old @phase { now < @deadline }

  // Only a command to the output, or a message that goes with one, can end in a cut.
  claim if @phase == old @phase or (@phase is :stuck and old @phase is :discharging) {
    @device == old @device
  } else {
    @phase is :discharging
      and not @is_acknowledged
      and @device.fault is some(:no_response)
      and (old @phase is :starting | :resuming or (old @phase).next_level() is not none)
  }

  if @is_acknowledged { return }
  if @phase is :offering(_) { @offer_lapses = now + timing.request }

  @is_acknowledged = match @phase {
    :discharging | :stuck => @link.discharge()
    :starting => @link.drive(starting_level)
    :asking => @link.send(:ask_levels, now)
    :offering(level) => @link.send(:offer(level, timing.request), now)
    :accepting(level) => @link.send(:accept(level), now)
    :changing(level) => @link.drive(bridge(@contract, level))
    :opening(level) => @link.drive(level)
    :confirming(level) => @link.send(:ready(level), now)
    :resuming => @link.send(:ready(@contract), now)
    :retreating(level) => @link.drive(bridge(level, starting_level))
    :unknown | :off | :waiting | :steady => true
  }

  if @phase is :asking | :offering(_) { @was_delivered = @is_acknowledged }
  if not @is_acknowledged and now >= @deadline {
    match @phase {
      :discharging | :stuck => @phase = :stuck

      // The message may have arrived even so, so its answer is given the full time.
      :asking | :offering(_) => @is_acknowledged = true
      else => @fail_controller(now, timing)
    }
  }

  if @is_acknowledged { @deadline = now + @wait(timing) }
}

// How long this phase waits, once its command has been acknowledged.
fn PortState.wait(self, timing: Timing) -> Duration {
  match @phase {
    :discharging | :stuck => timing.discharge
    :off => if @device.fault is none { timing.debounce } else { timing.rest }
    :starting | :changing(_) | :retreating(_) => timing.voltage_change
    :asking => timing.attachment
    :offering(_) => timing.request
    :accepting(_) => timing.easing
    :unknown | :waiting | :steady | :opening(_) | :confirming(_) | :resuming => 0s
  }
}

// Moves on if what this phase waits for has happened, or if it's too late. The reading comes first,
// so that a device isn't blamed for a poll that was late.
fn PortState.follow(edit self, reading: Reading, now: Duration, timing: Timing) {
  proved require @is_consistent() and @is_acknowledged and @has_just_read(reading, now)
  proved require if now < @deadline { @is_offer_open() }
  claim @is_valid() and @link.promised <= old @link.promised and @link.held <= old @link.held
  claim @link.plug == old @link.plug and @keeps_to_deadlines(old self, now, timing)
  claim @yields_if_not_started(old self) and @device.overvoltages == old @device.overvoltages
  claim if @is_timed() {
    if @phase == old @phase { @is_acknowledged and now < @deadline } else { not @is_acknowledged }
  }

  claim if old @phase is :discharging { @phase is :discharging | :stuck | :off }
  claim if old @phase is :off | :waiting | :starting {
    @phase == old @phase or @phase is :discharging | :waiting | :asking
  }

  claim if (old self).is_holding_voltage(reading) {
    @device.failed == old @device.failed
      and if @device.fault is some(:bad_voltage) { @device.fault == old @device.fault }
  }

  is_late = now >= @deadline
  match @phase {
    :discharging | :stuck => if reading.millivolts <= discharged_millivolts {
      @link.promise(0)
      @enter(:off, now, timing)
    } else if is_late {
      @enter(:stuck, now, timing)
    }
    :off => if is_late and reading.plug is not none and not @device.is_kept_off() {
      @device.is_debounced = true
      @enter(:waiting, now, timing)
    }
    :starting => if starting_level.voltage.is_reached(reading.millivolts) {
      @device.fault = none
      @enter(:asking, now, timing)
    } else if is_late {
      @fail_voltage(now, timing)
    }
    :asking => if is_late {
      if @device.levels is none { @device.shortfall = :no_levels }
      @device.ask_at = now + timing.ask_again
      @enter(:steady, now, timing)
    }
    :steady => if @device.is_due_a_question(now) { @enter(:asking, now, timing) }
    :offering(offer) => if is_late { @lapse(offer, now, timing) }
    :accepting(level) => if is_late { @begin_change(level, now, timing) }
    :changing(level) => if @has_arrived(level, reading.millivolts) {
      @enter(:opening(level), now, timing)
    } else if is_late {
      @fail_voltage(now, timing)
    }
    :opening(level) => @enter(:confirming(level), now, timing)
    :confirming(level) => {
      @device.retries[Int(level.voltage)] = 0
      @device.offers_of_less = 0
      @settle(level, now, timing)
    }
    :resuming => @settle(@contract, now, timing)
    :retreating(_) => if starting_level.voltage.is_reached(reading.millivolts) {
      @enter(:opening(starting_level), now, timing)
    } else if is_late {
      @fail_voltage(now, timing)
    }
    :unknown | :waiting => {}
  }
}

// A voltage that isn't changing arrived long ago, and may have strayed since.
fn PortState.has_arrived(self, level: Level, millivolts: u16) -> Bool {
  level.voltage == @contract.voltage or level.voltage.is_reached(millivolts)
}

// Ends an offer that got no request. A device may ignore an offer of more, but one of less only if
// a list may have crossed it.
fn PortState.lapse(edit self, offer: Level, now: Duration, timing: Timing) {
  proved require @is_within(@contract) and @link.evidence.offer is none

  if offer.cost() < @contract.cost() {
    if @device.has_listed_since_offer and @device.offers_of_less < max_offers_of_less {
      @settle(@contract, now, timing)
    } else {
      @restart(if @was_delivered { :kept_power } else { :no_response }, now, timing)
    }
  } else {
    if offer.cost() > @contract.cost() {
      @device.start_back_off(if @was_delivered { :ignored } else { :never_delivered }, now, timing)
    }

    // A list that crossed the offer counts just as one that follows it would.
    if not @device.has_listed_since_offer {
      @device.shortfall = :no_request(@contract)
      if not @device.owes_levels { @device.ask_at = now + timing.ask_again }
      @device.owes_levels = true
    }

    @settle(@contract, now, timing)
  }
}
