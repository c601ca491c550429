// Chooses the level to offer one port's device.
//
// Its floor is what its guarantee gives it, and its share is what the planner gives it. Its target
// adds any power that nobody else wants, and its aim is as much of that as rationing allows.
part of state

// What the planner has worked out for a port. It only applies while the port is being served.
pub data Plan {
  reserved: Milliwatts = 0,  // what was set aside for the device's floor

  // What the other ports left for this one, and the level that the device is entitled to from that.
  budget: Milliwatts = 0,
  share: Level = starting_level,

  // If the device is backing off, what was left for it once every port had its share.
  unwanted: Milliwatts = 0,

  // What its share would be if no device of equal or lower priority had passed anything up. An
  // offer is repeated only when this changes, so no two devices can keep setting off each other's.
  due: Level = starting_level,

  // Whether its share stops short of what there's power for, because it has passed up an offer.
  is_curbed: Bool = false,

  // While its priority is being shared out, whether there may be power for its next level.
  is_rising: Bool = false,
}

// The level that the device gets before any other port has more, whatever their priorities.
pub fn PortState.floor(self) -> Level { @best_offer(@guarantee) }

// Most ports have no guarantee, and then there's no need to search the device's list.
pub fn PortState.floor_cost(self) -> Milliwatts {
  claim result == @floor().cost()

  if @guarantee == starting_power { starting_power } else { @floor().cost() }
}

// Whether the device has had this much power, and has less now.
pub fn PortState.has_lost(self, power: Milliwatts) -> Bool {
  @present_level().cost() < power <= @device.most_had
}

// The device's share, if there's power for `offer`. If it has passed up what's due to it, that's no
// more than it was left with, so the rest goes to the other ports.
pub fn PortState.share_of(self, offer: Level) -> Level {
  claim result.cost() <= offer.cost()
  claim if @has_kept_its_level() and @is_offerable(offer) {
    if result == offer { @would_take(result) } else { @is_curbed_to(result) }
  }

  // It takes no less than it has to, so whatever it has passed up, it keeps a floor that it has.
  claim every other: Level {
    if @is_offerable(other) and @would_take(other) and other.cost() <= offer.cost() {
      other.cost() <= result.cost()
    }
  }

  present = @present_level()
  kept = @device.passed_up.kept_instead_of(@plan.due)
  if kept == present and offer.cost() >= present.cost() { return present }
  if @is_backing_off() and offer.cost() > present.cost() {
    if present == starting_level or @device.listing.has_voltage(present.voltage) { return present }
    return @best_offer(present.cost())
  }

  if kept is some(most) and offer.cost() > most.cost() { @best_offer(most.cost()) } else { offer }
}

// The level that this port should have. It's the port's share, unless the device is backing off and
// can use some power that no other wants.
pub fn PortState.target(self) -> Level {
  claim if @is_valid() and @has_fair_share() {
    @may_aim_for(result)
      and @plan.share.cost() <= result.cost() <= @plan.share.cost() + @plan.unwanted
  }

  claim if not @is_backing_off() { result == @plan.share }
  claim every other: Level {
    if @is_backing_off()
        and @could_have(other, min(@plan.budget, @plan.share.cost() + @plan.unwanted)) {
      other.cost() <= @plan.share.cost()
        or @is_as_good(result, other)
        or not @device.passed_up.has_tries_left()
    }
  }

  if not @is_backing_off() or @device.passed_up.kept_instead_of(@plan.due) is not none {
    return @plan.share
  }

  best = @best_offer(u32(min(Int(@plan.budget), Int(@plan.share.cost()) + @plan.unwanted)))
  @unless_passed_up(
    if @device.passed_up.has_tries_left() and best.cost() > @plan.share.cost() {
      best
    } else {
      @plan.share
    }
  )
}

// The level to offer now. It's the target, unless that's beyond the guarantee while power is
// rationed.
pub fn PortState.aim(self, is_rationing: Bool) -> Level {
  claim if @is_valid() and @has_fair_share() { @may_aim_for(result) }
  claim if is_rationing { result.cost() <= @guarantee } else { result == @target() }
  claim result == @target() or result.cost() < @target().cost()
  claim if @has_floor() and @target().cost() >= @floor().cost() { result.cost() >= @floor().cost() }

  target = @target()
  if is_rationing and target.cost() > @guarantee { @unless_passed_up(@floor()) } else { target }
}

// Whether the device is due to start, or to be offered its floor, and the power isn't promised yet.
pub fn PortState.is_waiting_for_floor(self) -> Bool {
  @phase is :queued
    or (@link.promised < @plan.reserved
      and @phase.is_powered()
      and @link.promised < @aim(true).cost())
}

// A device that has passed up an offer stays as it is, and isn't sent that one again.
fn PortState.unless_passed_up(self, offer: Level) -> Level {
  present = @present_level()
  if @device.passed_up.kept_instead_of(offer) == present and present.cost() <= offer.cost() {
    present
  } else {
    offer
  }
}

// Whether a level is within the port's limits, and could be offered if the port hasn't got it.
spec fn PortState.may_aim_for(self, level: Level) -> Bool {
  @link.can_carry(level)
    and level.cost() <= max(@plan.budget, starting_power)
    and (if @device.passed_up.kept_instead_of(@plan.due) is some(kept) {
      level.cost() <= kept.cost()
    })
    and if @phase is :steady and level != @contract {
      @link.evidence.may_offer(level)
        and (level == starting_level or not @device.faults.failed[Int(level.voltage)])
    }
}

// Whether a level is as powerful as another, or the device has passed up what's due to it or an
// offer of that much.
spec fn PortState.is_as_good(self, level: Level, other: Level) -> Bool {
  other.milliwatts() <= level.milliwatts()
    or @device.passed_up.kept_instead_of(@plan.due) is not none
    or (@device.passed_up.kept is not none
      and other.milliwatts() <= @device.passed_up.stake.milliwatts())
}

// Whether the device has listed a level, and the port could give it that within a budget.
pub spec fn PortState.could_have(self, level: Level, budget: Int) -> Bool {
  some(levels) = @device.listing.levels else return false
  currents = levels.at(level.voltage)
  @link.plug is not none
    and currents.min <= level.milliamps <= currents.max
    and @link.can_carry(level)
    and not @device.faults.failed[Int(level.voltage)]
    and level.milliwatts() <= budget
}

pub fn PortState.best_offer(self, budget: Milliwatts) -> Level {
  claim @is_offerable(result) and result.cost() <= max(budget, starting_power)
  claim @is_best_within(result, budget)

  plug = @link.plug else return starting_level
  levels = @device.listing.levels else return starting_level
  limits = Limits { rating: @link.rating.weaker(plug.cable), budget, failed: @device.faults.failed }
  levels.best(limits) else starting_level
}

// The device's least powerful usable level with more than `power`, if that's within the budget.
pub fn PortState.next_above(self, power: Milliwatts, budget: Milliwatts) -> Level? {
  claim if result is some(level) {
    @is_offerable(level) and power < level.milliwatts() <= budget
  }

  claim every other: Level {
    if @could_have(other, budget) and other.milliwatts() > power {
      result is some(level) and level.milliwatts() <= other.milliwatts()
    }
  }

  plug = try @link.plug
  limits = Limits { rating: @link.rating.weaker(plug.cable), budget, failed: @device.faults.failed }
  (try @device.listing.levels).next_above(power, limits)
}
