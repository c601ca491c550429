// Takes one port from phase to phase.
//
// Most phases have one command, and then something to wait for. The command is repeated on each
// poll until it's acknowledged, and the wait starts then. Each half has its own deadline.
part of state

// An offer of less may cross a new list, so a device can have a second before it's cut off.
const max_offers_of_less = 2

// Reads the controller, moves on if the reading or the time calls for it, and sends what's due.
pub fn PortState.service(edit self, now: Duration, timing: Timing) {
  proved require @is_valid()
  claim @is_valid() and @link.promised <= old @link.promised and @link.held <= old @link.held
  claim before Link.read(_, time) { time == now }
  claim before Link.send(_, _, time) { time == now }

  // Nothing that a device sends gets a step more time, and a reading after its deadline ends it.
  claim if @is_timed() and @is_on_same_step(old self) {
    @deadline == old @deadline and (now < @deadline or Link.read returned none)
  }

  // A new step gets no more than its own time, which for an offer starts when it was last sent.
  claim if @is_timed() and not @is_on_same_step(old self) {
    @deadline <= now + @time_allowed(timing)
      or (@phase is :offering(_) and @deadline == old @offer_lapses)
  }

  // Each reading above 5.5 V on the starting level is counted against the plug, and no other is.
  claim if last Link.read returned some(reading) {
    is_high = (old self).is_on_starting_level() and reading.millivolts > 5500
    @device.faults.overvoltages
      == if reading.plug != old @link.plug {
        0
      } else {
        old @device.faults.overvoltages + if is_high { 1 } else { 0 }
      }
  } else {
    @device.faults.overvoltages == old @device.faults.overvoltages
  }

  // From the third, the output isn't switched on.
  claim before Link.drive(_) { old @device.faults.overvoltages < 3 }

  // A port that fails to start, for any reason, leaves all but the starting power to the others.
  claim if old @phase is :off | :queued | :starting and @phase is :discharging {
    every budget: Milliwatts { @share_of(@best_offer(budget)) == starting_level }
  }

  // While its voltage isn't being moved, a port isn't blamed for one that's within 10%.
  claim if last Link.read returned some(reading) and (old self).is_holding_voltage(reading) {
    (@device.faults.failed == old @device.faults.failed
        or @device.faults.latest is some(:no_response))
      and if @device.faults.latest is some(:bad_voltage) {
        @device.faults.latest == old @device.faults.latest
      }
  }

  if @phase is :unknown { @enter(:discharging, now, timing) }

  // The answer to an open offer may start another back-off, so nobody is stepped down before that.
  if @phase is not :offering(_) { @device.passed_up.end_back_off_if_due(now) }

  previous_plug = @link.plug
  reading = @link.read(now) else {
    @miss_reading(now, timing)
    return
  }

  @contact = :answering
  if reading.plug != previous_plug {
    @device = DeviceRecord {}
    @enter(:discharging, now, timing)
  } else if not @expects(reading.millivolts) {
    @fail_reading(reading, now, timing)
  } else {
    match reading.message {
      some(:levels(levels)) => @receive_levels(levels, now, timing)
      some(:request(offer, milliamps)) => @receive_request(offer, milliamps, now, timing)
      none => {}
    }

    // Taking the phases one at a time keeps the proof short.
    prove @is_consistent() by { cases old @phase }
    if @is_acknowledged { @follow(reading, now, timing) }
  }

  @send_command(now, timing)
}

// Whether a reading shows the output within 10% of the device's voltage, where it's meant to stay.
spec fn PortState.is_holding_voltage(self, reading: Reading) -> Bool {
  @phase.is_powered()
    and @phase is not :retreating(_)
    and reading.plug == @link.plug
    and @contract.voltage.volts * 900 <= reading.millivolts <= @contract.voltage.volts * 1100
    and if @phase is :changing(next) | :opening(next) | :confirming(next) {
      next.voltage == @contract.voltage
    }
}

// Whether the port is ready to start or to make an offer, and enough power is free.
pub fn PortState.can_pursue(self, target: Level, free: Int) -> Bool {
  match @phase {
    :queued => free >= 2500
    :steady => @contact is :answering
      and target != @contract
      and Int(max(target.milliwatts(), 2500)) - @link.promised <= free
    else => false
  }
}

// Starts the port or offers its aim, if it's ready to and enough power is free. What it promises is
// taken out of `free`.
pub fn PortState.pursue(
  edit self,
  is_rationing: Bool,
  edit free: Milliwatts,
  now: Duration,
  timing: Timing,
) {
  proved require @is_valid() and @has_fair_share()
  claim @is_valid() and 0 <= @link.promised - old @link.promised == old free - free
  claim @link.held - old @link.held == @link.promised - old @link.promised
  claim before Link.send(_, _, time) { time == now }
  claim before Link.drive(_) { old @device.faults.overvoltages < 3 }
  claim @is_served() == (old self).is_served() and @plan.budget == old @plan.budget
  claim @is_backing_off() == (old self).is_backing_off() and @plan.unwanted == old @plan.unwanted
  claim @target() == (old self).target() and @aim(is_rationing) == (old self).aim(is_rationing)
  claim if is_rationing { @link.promised <= max(old @link.promised, @guarantee) }
  claim @floor() == (old self).floor() and @present_level() == (old self).present_level()
  claim @has_fair_share() and @device.faults.overvoltages == old @device.faults.overvoltages
  claim if (old self).can_pursue((old self).aim(is_rationing), old free) {
    @phase == if old @phase is :queued { Phase.starting } else { :offering(@aim(is_rationing)) }
  } else {
    identical(self, old self)
  }

  before = @link.promised
  aim = @aim(is_rationing)
  if @phase is :queued and free >= starting_power {
    @link.promise(starting_power)
    @contract = starting_level
    @device.listing.is_owed = true
    @device.offers_of_less = 0
    @enter(:starting, now, timing)
  } else if @phase is :steady
      and @contact is :answering
      and aim != @contract
      and Int(aim.cost()) - @link.promised <= free {
    is_ration = aim != @target()
    @device.passed_up.note_offer(aim, @contract, @plan.due, is_ration)

    // The device may stay where it is or take the offer, so both have to be covered.
    @link.promise(max(@link.promised, aim.cost()))
    @device.listing.has_listed_since_offer = false
    if aim.cost() < @contract.cost() { @device.offers_of_less += 1 }
    @enter(:offering(aim), now, timing)

    // This can't wait for the next poll, whose reading might hold a request that answers nothing.
    @send_command(now, timing)
  }

  free -= @link.promised - before
}

fn PortState.enter(edit self, phase: Phase, now: Duration, timing: Timing) {
  @phase = phase
  @is_acknowledged = false
  @deadline = now + if phase is :offering(_) { timing.offer } else { timing.controller }
}

// Ends a negotiation, and gives back any power that the contract doesn't need.
fn PortState.settle(edit self, contract: Level, now: Duration, timing: Timing) {
  proved require @is_within(contract) and @link.evidence.offer is none

  @contract = contract
  @device.most_had = max(@device.most_had, contract.cost())
  @link.promise(contract.cost())

  // A question that's due goes first, since the next offer could follow in this very poll.
  @enter(if @device.listing.is_due_a_question(now) { :asking } else { :steady }, now, timing)
}

// Cuts the output. The device starts again from the starting level, after a rest.
fn PortState.restart(edit self, fault: Fault, now: Duration, timing: Timing) {
  // A port that fails before it has started may never start, so its share goes to the others.
  if not @phase.is_powered() { @device.listing.levels = none }
  @device.listing.has_missed_question = false
  @device.faults.latest = fault
  @device.passed_up.note_cut(fault)
  @enter(:discharging, now, timing)
}

// Restarts a port whose controller didn't respond, and gives up a voltage that keeps failing so.
fn PortState.fail_controller(edit self, now: Duration, timing: Timing) {
  if @phase.next_level() is some(level) { @device.faults.note_failed_change(level.voltage) }
  @restart(:no_response, now, timing)
}

// Without a reading there's no telling what's plugged in, so the only safe command is to discharge.
fn PortState.miss_reading(edit self, now: Duration, timing: Timing) {
  proved require @is_valid()
  claim @is_valid() and @link.promised <= old @link.promised and @link.held <= old @link.held
  claim @link.plug == old @link.plug and @keeps_to_deadlines(old self, now, timing)
  claim @yields_if_not_started(old self)
    and @device.faults.overvoltages == old @device.faults.overvoltages
  claim before Link.drive(_) { false }

  match @contact {
    :answering => @contact = :missing(now + timing.controller)
    :missing(deadline) => if now >= deadline { @contact = :silent }
    :silent => {}
  }

  if @phase is :discharging | :stuck {
    if @is_acknowledged and now >= @deadline { @enter(:stuck, now, timing) }
    @send_command(now, timing)
  } else if @contact is :silent {
    @fail_controller(now, timing)
  }
}

// Whether the socket's voltage is what it should be in this phase.
fn PortState.expects(self, millivolts: u16) -> Bool {
  match @phase {
    :unknown | :discharging | :stuck => true
    :off | :queued => millivolts <= discharged_millivolts
    :starting => millivolts <= starting_level.voltage.max_millivolts()
    :asking | :steady | :offering(_) | :accepting(_) | :resuming =>
      is_between(millivolts, @contract, @contract)
    :changing(level) => is_between(millivolts, @contract, level)
    :opening(level) | :confirming(level) => is_between(millivolts, level, level)
    :retreating(level) => is_between(millivolts, starting_level, level)
  }
}

fn is_between(millivolts: u16, a: Level, b: Level) -> Bool {
  millivolts >= min(a.voltage.min_millivolts(), b.voltage.min_millivolts())
    and millivolts <= max(a.voltage.max_millivolts(), b.voltage.max_millivolts())
}

// Whether the port is starting, or is holding the starting level.
fn PortState.is_on_starting_level(self) -> Bool {
  match @phase {
    :starting => true
    :asking | :steady | :offering(_) | :accepting(_) | :resuming => @contract == starting_level
    :opening(level) | :confirming(level) => level == starting_level
    else => false
  }
}

// Restarts a port whose reading is out of range, and counts one that's above the starting level.
fn PortState.fail_reading(edit self, reading: Reading, now: Duration, timing: Timing) {
  proved require if @is_on_starting_level() { not @device.faults.is_kept_off() }

  if @is_on_starting_level() and reading.millivolts > starting_level.voltage.max_millivolts() {
    @device.faults.note_overvoltage()
  }

  // The device's levels are remembered through the restart, so they have to be its latest.
  if reading.message is some(:levels(levels)) { @device.listing.levels = levels }
  @fail_voltage(now, timing)
}

// Restarts a port whose voltage is wrong, and keeps it from failing in the same way again.
fn PortState.fail_voltage(edit self, now: Duration, timing: Timing) {
  level = match @phase {
    :unknown | :discharging | :stuck | :off | :queued | :starting | :retreating(_) => starting_level
    :asking | :steady | :offering(_) | :accepting(_) | :resuming => @contract
    :changing(next) | :opening(next) | :confirming(next) => next
  }

  if level == starting_level {
    // There's nothing lower to try. The device's share goes to the others until it can start.
    @device.listing.levels = none
  } else {
    @device.faults.give_up(level.voltage)
  }

  @restart(:bad_voltage, now, timing)
}

fn PortState.receive_levels(edit self, levels: Levels, now: Duration, timing: Timing) {
  @device.passed_up.note_list(@device.listing.is_repeated_answer(levels))
  @device.listing.receive(levels)
  match @phase {
    :asking => @enter(:steady, now, timing)

    // An offer that the new list rules out isn't repeated. It may have arrived, so it stays open.
    :offering(offer)
        if (offer != starting_level and not levels.has(offer)) or @takes_floor(offer) => {
      @is_acknowledged = true
      @deadline = @offer_lapses
    }

    // Repeating this command might begin the rise, but the last try may have begun it already.
    :changing(level) if not @is_acknowledged and @is_unlisted_rise(level) =>
      @enter(:retreating(level), now, timing)
    else => {}
  }
}

// Whether an offer would take the device below a floor that it has.
fn PortState.takes_floor(self, offer: Level) -> Bool {
  offer.milliwatts() < @floor().milliwatts() <= @contract.milliwatts()
}

fn PortState.receive_request(
  edit self,
  offer: Level,
  milliamps: u16,
  now: Duration,
  timing: Timing,
) {
  proved require if @phase is :offering(_) { @link.evidence.was_discharged }

  // Anything else is a repeat, or answers an offer that has lapsed.
  if @phase != :offering(offer) { return }

  if 0 < milliamps <= offer.milliamps {
    level = Level { voltage: offer.voltage, milliamps }
    @device.passed_up.note_request(offer, level, @contract, now, timing)
    @enter(:accepting(level), now, timing)
  } else {
    _ = @link.send(:reject, now)  // It's only a courtesy, since the offer lapses anyway.
  }
}

fn PortState.is_unlisted_rise(self, level: Level) -> Bool {
  level.voltage.volts > @contract.voltage.volts and not @device.listing.has_voltage(level.voltage)
}

// Starts moving the output, now that the device has had time to cut its draw, unless it has dropped
// the voltage. An offer of less that ends so has still been made.
fn PortState.begin_change(edit self, level: Level, now: Duration, timing: Timing) {
  if not @is_unlisted_rise(level) {
    @enter(:changing(level), now, timing)
  } else if @device.offers_of_less < max_offers_of_less {
    @device.passed_up.note_abandoned_rise()
    @enter(:resuming, now, timing)
  } else {
    @restart(:kept_power, now, timing)
  }
}

// The setting for a change between two levels. At any voltage between theirs, the lower of their
// currents delivers no more power than one of them does.
fn bridge(from: Level, to: Level) -> Level {
  Level { voltage: to.voltage, milliamps: min(from.milliamps, to.milliamps) }
}

fn PortState.send_command(edit self, now: Duration, timing: Timing) {
  proved require @is_consistent() and if @is_acknowledged { @is_offer_open() }
  claim @is_valid() and @link.promised == old @link.promised and @link.held == old @link.held
  claim before Link.send(_, _, time) { time == now }
  claim @link.plug == old @link.plug and @keeps_to_deadlines(old self, now, timing)
  claim @yields_if_not_started(old self)
  claim @device.faults.overvoltages == old @device.faults.overvoltages
  claim before Link.drive(_) { old @phase is :starting or old @phase.is_powered() }
  claim if old @is_acknowledged { identical(self, old self) }
  claim if @is_timed() and not @is_acknowledged and @phase == old @phase { now < @deadline }

  // Only a command to the output, or a message that goes with one, can end in a cut.
  claim if @phase == old @phase or (@phase is :stuck and old @phase is :discharging) {
    @device == old @device
  } else {
    @phase is :discharging
      and not @is_acknowledged
      and @device.faults.latest is some(:no_response)
      and (old @phase is :starting | :resuming or (old @phase).next_level() is not none)
  }

  if @is_acknowledged { return }
  if @phase is :offering(_) { @offer_lapses = now + timing.request }

  @is_acknowledged = match @phase {
    :discharging | :stuck => @link.discharge()
    :starting => @link.drive(starting_level)
    :asking => @link.send(:ask_levels, now)
    :offering(level) => @link.send(:offer(level, timing.request), now)
    :accepting(level) => @link.send(:accept(level), now)
    :changing(level) => @link.drive(bridge(@contract, level))
    :opening(level) => @link.drive(level)
    :confirming(level) => @link.send(:ready(level), now)
    :resuming => @link.send(:ready(@contract), now)
    :retreating(level) => @link.drive(bridge(level, starting_level))
    :unknown | :off | :queued | :steady => true
  }

  if @phase is :asking | :offering(_) { @was_delivered = @is_acknowledged }
  if not @is_acknowledged and now >= @deadline {
    match @phase {
      :discharging | :stuck => @phase = :stuck

      // The message may have arrived even so, so its answer is given the full time.
      :asking | :offering(_) => @is_acknowledged = true
      else => @fail_controller(now, timing)
    }
  }

  if @is_acknowledged { @deadline = now + @phase_duration(timing) }
}

// How long this phase may last, once its command has been acknowledged.
fn PortState.phase_duration(self, timing: Timing) -> Duration {
  match @phase {
    :discharging | :stuck => timing.discharge
    :off => if @device.faults.latest is none { timing.debounce } else { timing.rest }
    :starting | :changing(_) | :retreating(_) => timing.voltage_change
    :asking => timing.attachment
    :offering(_) => timing.request
    :accepting(_) => timing.easing
    :unknown | :queued | :steady | :opening(_) | :confirming(_) | :resuming => 0s
  }
}

// Moves on if what this phase waits for has happened, or if it's too late. The reading comes first,
// so that a device isn't blamed for a poll that was late.
fn PortState.follow(edit self, reading: Reading, now: Duration, timing: Timing) {
  proved require @is_consistent() and @is_acknowledged and @has_just_read(reading, now)
  proved require if now < @deadline { @is_offer_open() }
  claim @is_valid() and @link.promised <= old @link.promised and @link.held <= old @link.held
  claim @link.plug == old @link.plug and @keeps_to_deadlines(old self, now, timing)
  claim @yields_if_not_started(old self)
    and @device.faults.overvoltages == old @device.faults.overvoltages
  claim if @is_timed() {
    if @phase == old @phase { @is_acknowledged and now < @deadline } else { not @is_acknowledged }
  }

  claim if old @phase is :discharging { @phase is :discharging | :stuck | :off }
  claim if old @phase is :off | :queued | :starting {
    @phase == old @phase or @phase is :discharging | :queued | :asking
  }

  claim if (old self).is_holding_voltage(reading) {
    @device.faults.failed == old @device.faults.failed
      and if @device.faults.latest is some(:bad_voltage) {
        @device.faults.latest == old @device.faults.latest
      }
  }

  is_late = now >= @deadline
  match @phase {
    :discharging | :stuck => if reading.millivolts <= discharged_millivolts {
      @link.promise(0)
      @enter(:off, now, timing)
    } else if is_late {
      @enter(:stuck, now, timing)
    }
    :off => if is_late and reading.plug is not none and not @device.faults.is_kept_off() {
      @device.is_debounced = true
      @enter(:queued, now, timing)
    }
    :starting => if starting_level.voltage.is_reached(reading.millivolts) {
      @device.faults.latest = none
      @enter(:asking, now, timing)
    } else if is_late {
      @fail_voltage(now, timing)
    }
    :asking => if is_late {
      @device.listing.miss_question(now + timing.ask_again)
      @enter(:steady, now, timing)
    }
    :steady => if @device.listing.is_due_a_question(now) { @enter(:asking, now, timing) }
    :offering(offer) => if is_late { @lapse(offer, now, timing) }
    :accepting(level) => if is_late { @begin_change(level, now, timing) }
    :changing(level) => if @has_arrived(level, reading.millivolts) {
      @enter(:opening(level), now, timing)
    } else if is_late {
      @fail_voltage(now, timing)
    }
    :opening(level) => @enter(:confirming(level), now, timing)
    :confirming(level) => {
      @device.faults.note_completed_change(level.voltage)
      @device.offers_of_less = 0
      @settle(level, now, timing)
    }
    :resuming => @settle(@contract, now, timing)
    :retreating(_) => if starting_level.voltage.is_reached(reading.millivolts) {
      @enter(:opening(starting_level), now, timing)
    } else if is_late {
      @fail_voltage(now, timing)
    }
    :unknown | :queued => {}
  }
}

// A voltage that isn't changing arrived long ago, and may have strayed since.
fn PortState.has_arrived(self, level: Level, millivolts: u16) -> Bool {
  level.voltage == @contract.voltage or level.voltage.is_reached(millivolts)
}

// Ends an offer that got no request. A device may ignore an offer of more, but one of less only if
// a list may have crossed it.
fn PortState.lapse(edit self, offer: Level, now: Duration, timing: Timing) {
  proved require @is_within(@contract) and @link.evidence.offer is none

  was_crossed = @device.listing.has_listed_since_offer
  if offer.cost() >= @contract.cost() {
    @device.passed_up.note_lapse(offer, @contract, @was_delivered, was_crossed, now, timing)
    if not was_crossed { @device.listing.schedule_question(now + timing.ask_again) }
    @settle(@contract, now, timing)
  } else if was_crossed and @device.offers_of_less < max_offers_of_less {
    @settle(@contract, now, timing)
  } else {
    @restart(if @was_delivered { :kept_power } else { :no_response }, now, timing)
  }
}
