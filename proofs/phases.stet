// The facts that the proofs carry from one poll to the next.
part of state

// What's true of a port between polls.
pub spec fn PortState.is_valid(self) -> Bool { @is_consistent() and @is_offer_open() }

// A reading can close an offer, and then the same poll either repeats it or leaves this phase.
spec fn PortState.is_offer_open(self) -> Bool {
  if @phase is :offering(_) { @link.evidence.offer is not none }
}

// What each phase knows, which is enough to show that its command keeps to the rules in link.stet.
spec fn PortState.is_consistent(self) -> Bool {
  evidence = @link.evidence
  promised = @link.promised
  is_untouched = promised == 0 and @phase is :unknown | :discharging | :stuck
  (@link.held == promised or is_untouched)
    and (@link.plug is not none or @phase is :unknown | :discharging | :stuck | :off)
    and (@device.is_debounced or @phase is :unknown | :discharging | :stuck | :off)
    and (@device.faults.overvoltages < 3 or @phase is :unknown | :discharging | :stuck | :off)
    and @is_within_what_it_kept()
    and @knows_offer()
    and @counts_offers_of_less()
    and (if @device.listing.levels is some(levels) { levels == evidence.listed })
    and match @phase {
      :unknown => true
      :discharging | :stuck => if @is_acknowledged { evidence.is_off }
      :off | :queued => @is_drained() and promised == 0
      :starting => @contract == starting_level
        and @is_within(@contract)
        and promised == starting_power
        and if @is_acknowledged { @is_set_to(@contract) }
      :asking | :steady =>
        @is_within(@contract) and @is_set_to(@contract) and promised == @contract.cost()
      :offering(level) => @is_within(@contract)
        and @is_set_to(@contract)
        and @covers(level)
        and (evidence.may_offer(level) or @is_acknowledged)
        and level.milliamps > 0
      :accepting(level) => @has_output_within(@contract)
        and @covers(@contract)
        and @is_set_to(@contract)
        and @covers(level)
        and evidence.answer
          == if @is_acknowledged { Answer.accepted(level) } else { :requested(level) }
      :changing(level) => @is_agreed(level)
        and evidence.peak_volts <= max(@contract.voltage.volts, level.voltage.volts)
        and if @is_acknowledged {
          @is_set_to(bridge(@contract, level))
        } else {
          evidence.least_volts >= min(@contract.voltage.volts, level.voltage.volts)
            and not @is_unlisted_rise(level)
        }
      :opening(level) => @may_finish_on(level)
        and evidence.least_volts == level.voltage.volts
        and if @is_acknowledged { @is_set_to(level) }
      :confirming(level) => @covers(level)
        and @is_set_to(level)
        and if @is_acknowledged { @is_within(level) } else { @may_finish_on(level) }
      :resuming => @covers(@contract)
        and @is_set_to(@contract)
        and if @is_acknowledged {
          @is_within(@contract)
        } else {
          @has_output_within(@contract) and evidence.answer is :accepted(_)
        }
      :retreating(level) => @covers(level)
        and evidence.peak_volts <= level.voltage.volts
        and if @is_acknowledged { @is_set_to(bridge(level, starting_level)) }
    }
}

// An offer is only open in the phases that keep power for it.
spec fn PortState.knows_offer(self) -> Bool {
  some(offer) = @link.evidence.offer else return true
  match @phase {
    :unknown | :discharging | :stuck => true
    :offering(level) => level == offer
      and @offer_lapses == @link.evidence.offer_lapses
      and if @is_acknowledged { @deadline == @offer_lapses }
    :accepting(_) => not @is_acknowledged
    else => false
  }
}

// The port has counted each offer of less that was delivered, and one that's still being sent. The
// last that it allows ends in a completed change or a cut.
spec fn PortState.counts_offers_of_less(self) -> Bool {
  evidence = @link.evidence
  count = @device.offers_of_less
  if @phase is :unknown | :discharging | :stuck | :off | :queued { return true }
  if @phase is :confirming(level) and @is_acknowledged {
    return evidence.confirmed == level and evidence.offers_of_less == 0
  }

  evidence.confirmed == @contract and evidence.offers_of_less <= count and match @phase {
    :offering(level) if evidence.is_less(level) =>
      count <= 2 and (@is_acknowledged or evidence.offers_of_less < count)
    :starting | :asking | :steady | :offering(_) | :resuming => count < 2
    else => count <= 2
  }
}

spec fn PortState.is_drained(self) -> Bool {
  evidence = @link.evidence
  evidence.was_discharged
    and evidence.peak_volts == 0
    and evidence.liability() == 0
    and evidence.offer is none
    and evidence.answer is :nothing
    and evidence.confirmed == starting_level
    and evidence.offers_of_less == 0
}

spec fn PortState.has_output_within(self, level: Level) -> Bool {
  @link.evidence.peak_volts <= level.voltage.volts
    and @link.evidence.peak_power <= level.milliwatts()
}

// Neither the output nor the device is beyond this level, and no other level has been requested.
spec fn PortState.is_within(self, level: Level) -> Bool {
  @link.evidence.was_discharged
    and @link.can_carry(level)
    and @has_output_within(level)
    and @link.evidence.granted <= level.milliwatts()
    and @link.evidence.answer is :nothing
}

// The port is able to stay on its contract or to move to this level.
spec fn PortState.covers(self, level: Level) -> Bool {
  @link.evidence.was_discharged
    and @link.can_carry(level)
    and @link.promised >= max(@contract.cost(), level.cost())
}

spec fn PortState.is_agreed(self, level: Level) -> Bool {
  @covers(level) and @link.evidence.answer == :accepted(level)
}

// The voltage has arrived, and either the device has agreed to this level or it needn't.
spec fn PortState.may_finish_on(self, level: Level) -> Bool {
  @covers(level) and @has_output_within(level) and @link.evidence.completes_a_change(level)
}

spec fn PortState.is_set_to(self, level: Level) -> Bool {
  evidence = @link.evidence
  evidence.setting == level and evidence.least_volts == level.voltage.volts and not evidence.is_off
}

// A device has, and is offered, no more than it was left with, for as long as that's remembered.
spec fn PortState.is_within_what_it_kept(self) -> Bool {
  if @device.passed_up.kept is some(kept) {
    match @phase {
      :asking | :steady => @contract.cost() <= kept.level.cost()
      :offering(level) => max(@contract.cost(), level.cost()) <= kept.level.cost()
      :accepting(level) | :changing(level) | :opening(level) | :confirming(level) =>
        level.cost() <= kept.level.cost()
      else => not @phase.is_powered()
    }
  }
}

// What the evidence shows just after a reading.
spec fn PortState.has_just_read(self, reading: Reading, now: Duration) -> Bool {
  evidence = @link.evidence
  reading.plug == @link.plug
    and (if evidence.is_off and reading.millivolts <= discharged_millivolts { @is_drained() })
    and (if now >= evidence.offer_lapses { evidence.offer is none })
    and if evidence.setting is some(level) {
      if level.voltage.is_reached(reading.millivolts)
          or evidence.peak_volts <= level.voltage.volts {
        @has_output_within(level)
      }
    }
}

// A port that was cut off before it had started has nothing left that would give it a share, and
// its device isn't blamed for an earlier question.
spec fn PortState.yields_if_not_started(self, earlier: PortState) -> Bool {
  if earlier.phase is :off | :queued | :starting and @phase is :discharging {
    @device.listing.levels is none
      and @device.passed_up.kept is none
      and not @device.listing.has_missed_question
  }
}
