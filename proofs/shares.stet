// The terms for the claims about one port's share.
part of state

// What's true of a served port's share between polls.
pub spec fn PortState.has_fair_share(self) -> Bool {
  @plan.share.cost() <= @plan.budget
    and @has_sound_share()
    and if not @plan.is_curbed {
      @would_take(@plan.share) and @is_best_within(@plan.share, @plan.budget)
    }
}

// What's true of it even while the shares are being worked out.
pub spec fn PortState.has_sound_share(self) -> Bool {
  @plan.reserved <= @floor().cost()
    and (if @has_floor() {
      @plan.reserved == @floor().cost() and @plan.reserved <= @plan.share.cost()
    })
    and if @plan.is_curbed {
      @is_curbed_to(@plan.share)
    } else {
      @is_offerable(@plan.share)
        and @best_offer(@plan.reserved).cost() == @plan.reserved <= @plan.share.cost()
    }
}

pub spec fn PortState.has_floor(self) -> Bool { @present_level().cost() >= @floor().cost() }

pub spec fn PortState.takes_its_offers(self) -> Bool {
  not @is_backing_off() and @device.passed_up.kept is none
}

// Whether the device has passed up an offer, and this is a fair share for it. It keeps all that
// it has if it was left with that, or if it's backing off and still lists the voltage.
pub spec fn PortState.is_curbed_to(self, level: Level) -> Bool {
  present = @present_level()
  (@is_backing_off() or @device.passed_up.kept_instead_of(@plan.due) is not none)
    and @would_take(level)
    and (@is_offerable(level) or level == present)
    and (if @device.passed_up.kept_instead_of(@plan.due) == present { level == present })
    and if @is_backing_off() and @device.listing.has_voltage(present.voltage) { level == present }
}

// Whether a level is no more than a device that's backing off has, and no more than one that has
// passed up what's due to it was left with.
pub spec fn PortState.would_take(self, level: Level) -> Bool {
  (if @is_backing_off() { level.cost() <= @present_level().cost() })
    and if @device.passed_up.kept_instead_of(@plan.due) is some(kept) {
      level.cost() <= kept.cost()
    }
}

// Whether a level is usable, or is the starting level.
pub spec fn PortState.is_offerable(self, level: Level) -> Bool {
  level == starting_level or (level.milliamps > 0 and @could_have(level, level.milliwatts()))
}

pub spec fn PortState.is_best_within(self, level: Level, budget: Int) -> Bool {
  every other: Level {
    if @could_have(other, budget) { other.milliwatts() <= level.milliwatts() }
  }
}

// The part of `is_valid` that the shares rely on.
pub spec fn PortState.has_kept_its_level(self) -> Bool {
  if @device.passed_up.kept is some(kept) { @present_level().cost() <= kept.level.cost() }
}

// Whether a port differs from an earlier one only in its plan.
pub spec fn PortState.is_replanned(self, earlier: PortState) -> Bool {
  identical(self, PortState { ..earlier, plan: @plan })
}
