// Says what each port is supplying, and why that's less than its device could use.

pub module

import ./controller { PortNumber }
import ./power { Level, Limits, Milliwatts, Rating, Voltage, starting_power }
import ./state { PortState }

pub type Reason =
  // These pass by themselves.
  | connecting
  | negotiating
  | waiting_for_power

  // The output was cut, and the port will start again.
  | kept_power
  | bad_voltage
  | no_response

  // Its starting voltage was too high three times, so it stays off until the plug changes.
  | kept_off

  // The port couldn't be discharged.
  | stuck

  // Nothing is known of the port, since its controller doesn't answer. This much is held for it.
  | no_answer(Milliwatts)

  // Each of these rules out a level that the device listed, and that would be faster.
  | port_rating(Rating)
  | cable_rating(Rating)
  | failed_voltage(Voltage)
  | small_supply(Milliwatts)
  | shared_supply(Milliwatts)  // It holds what's left for this port.
  | stuck_elsewhere

  // None of the device's usable levels fits what's left. It holds the least of them.
  | needs_at_least(Level)

  // The device didn't answer, but it may never have had the question or the offer.
  | not_delivered

  // These are the device's own doing.
  | no_levels
  | no_request
  | took_less

pub Reason is Shown {
  fn text(self) -> Text {
    match self {
      :connecting => "it's still connecting"
      :negotiating => "a new level is being negotiated"
      :waiting_for_power => "it's waiting for another port to give power back"
      :kept_power => "it was cut off for not giving power back"
      :bad_voltage => "it was cut off because the voltage was wrong"
      :no_response => "it was cut off because its controller didn't respond"
      :kept_off => "it's kept off because the voltage was too high"
      :stuck => "the port couldn't be discharged"
      :no_answer(0) => "its controller doesn't answer"
      :no_answer(held) => "its controller doesn't answer, so {watts(held)} is held for it"
      :port_rating(rating) => "the port supplies at most {rating}"
      :cable_rating(rating) => "the cable carries at most {rating}"
      :failed_voltage(voltage) => "the port failed to hold {voltage.volts} V"
      :small_supply(supply) => "the dock's supply is only {watts(supply)}"
      :shared_supply(left) => "other ports leave only {watts(left)}"
      :stuck_elsewhere => "power is held for a faulty port"
      :needs_at_least(level) => "it needs at least {watts(level.milliwatts())}"
      :not_delivered => "its controller didn't acknowledge a message"
      :no_levels => "the device didn't list its levels"
      :no_request => "the device didn't take up an offer"
      :took_less => "the device requested less than it was offered"
    }
  }
}

pub data Status {
  number: PortNumber,
  is_attached: Bool,
  level: Level?,   // what the device has now, or none if it has no power
  wanted: Level?,  // the most powerful level that it listed
  promised: Milliwatts,
  reasons: List<Reason>,  // empty if the device has all that it wants

  // False while the controller doesn't answer. There may be a device then, though none is
  // described.
  is_known: Bool = true,

  // The device's most powerful usable level within the port's guarantee, or else the starting
  // level. It's none if no device is described.
  floor: Level? = none,
}

pub Status is Shown {
  fn text(self) -> Text {
    var text = "port {@number}: "
    text.add(match @level {
      some(level) => "{watts(level.milliwatts())} ({level})"
      none => if not @is_known { "unknown" } else if @is_attached { "no power" } else { "empty" }
    })

    if @wanted is some(wanted) and not @reasons.is_empty() {
      text.add(", but it can use {watts(wanted.milliwatts())}")
    }

    for at, reason in @reasons { text.add("{if at == 0 { ":" } else { ";" }} {reason}") }
    text
  }
}

// Writes a power exactly, as in "100 W" or "26.496 W".
internal fn watts(milliwatts: Int) -> Text {
  if milliwatts % 1000 == 0 { return "{milliwatts / 1000} W" }
  "{milliwatts / 1000}.{(milliwatts % 1000).zero_pad(3).trim_end_chars("0")} W"
}

const unlimited = Limits {
  rating: Rating { voltage: :v48, milliamps: u16.max_value() },
  budget: u32.max_value(),
}

// The facts about the whole dock that a port's status depends on.
internal data Overview {
  supply: Milliwatts,  // the latest figure that was accepted
  stuck_power: Int,    // what's held for all the ports that are stuck
  free: Milliwatts,    // what no port holds
  is_rationing: Bool,
}

internal fn of(port: PortState, dock: Overview) -> Status {
  proved require if port.phase.is_powered() { port.has_fair_share() }

  // A device that has no power, or less than it could use, is never left without a reason.
  claim if result.is_attached and result.level is none { not result.reasons.is_empty() }
  claim if result.level is some(level) and result.wanted is some(wish) {
    if result.is_attached and level.milliwatts() < wish.milliwatts() {
      not result.reasons.is_empty()
    }
  }

  // The reasons account for each faster level that the device listed, and not only for its best.
  claim every level: Level {
    if result.is_attached
        and result.level is some(present)
        and port.device.listing.levels is some(levels) {
      if levels.has(level) and level.milliwatts() > present.milliwatts() {
        any reason in result.reasons { reason.accounts_for(level, port) }
      }
    }
  }

  // Those are judged by the port's own plug and level, and by every level that the device listed.
  claim result.is_attached == (result.is_known and port.link.plug is not none)
  claim if result.level is some(level) { level == port.contract and port.phase.is_powered() }
  claim every level: Level {
    if result.is_known
        and port.device.listing.levels is some(levels)
        and level.milliamps > 0
        and levels.has(level) {
      result.wanted is some(wish) and wish.milliwatts() >= level.milliwatts()
    }
  }

  claim result.floor == if result.is_attached { port.floor() } else { none }

  // A silent port is never described by an old reading.
  claim result.is_known == (port.contact is not :silent)
  claim if port.contact is :silent {
    result.level is none
      and result.wanted is none
      and result.reasons == [:no_answer(port.link.held)]
  }

  if port.contact is :silent {
    return Status {
      number: port.link.number,
      is_attached: false,
      level: none,
      wanted: none,
      promised: port.link.promised,
      reasons: [:no_answer(port.link.held)],
      is_known: false,
    }
  }

  wanted = if port.device.listing.levels is some(levels) { levels.best(unlimited) } else { none }
  Status {
    number: port.link.number,
    is_attached: port.link.plug is not none,
    level: if port.phase.is_powered() { port.contract } else { none },
    wanted,
    promised: port.link.promised,
    reasons: explain(port, wanted, dock),
    floor: if port.link.plug is not none { port.floor() } else { none },
  }
}

// Whether this would explain why a device that has power isn't on a level.
spec fn Reason.accounts_for(self, level: Level, port: PortState) -> Bool {
  match self {
    :port_rating(rating) | :cable_rating(rating) => not rating.allows(level)
    :failed_voltage(voltage) => level.voltage == voltage
    :small_supply(power) | :shared_supply(power) => level.milliwatts() > power
    :stuck_elsewhere => level.milliwatts() > port.plan.budget

    // These are no excuse for more than the port would offer.
    :negotiating | :waiting_for_power | :not_delivered | :no_request | :took_less =>
      level.milliwatts() <= port.best_offer(port.plan.budget).milliwatts()
    else => false
  }
}

fn explain(port: PortState, wanted: Level?, dock: Overview) -> List<Reason> {
  if port.phase is :stuck { return [:stuck] }
  plug = port.link.plug else return []
  if not port.phase.is_powered() { return [why_unpowered(port, dock)] }
  levels = port.device.listing.levels else return [why_unlisted(port)]
  wish = wanted else return []
  if port.contract.milliwatts() >= wish.milliwatts() { return [] }

  // Every obstacle is listed, since the device stays slow until all of them are gone.
  offer = port.best_offer(port.plan.budget)
  hardware_limits(port, plug.cable, levels.tops_above(offer))
    + supply_limits(port, wish, dock)
    + delays(port, dock)
}

// Why the device hasn't got the best level that its budget allows.
fn delays(port: PortState, dock: Overview) -> List<Reason> {
  claim every level: Level {
    if port.has_fair_share()
        and port.contract.milliwatts()
          < level.milliwatts()
          <= port.best_offer(port.plan.budget).milliwatts() {
      any reason in result { reason.accounts_for(level, port) }
    }
  }

  var reasons = List<Reason>()
  if (port.plan.is_curbed or port.is_backing_off()) and why_short(port) is some(reason) {
    reasons.push(reason)
  }

  if port.target() != port.contract {
    // Just after a change of supply, the offer may only be waiting for the next poll.
    is_waiting =
      port.phase is :steady and not port.can_pursue(port.aim(dock.is_rationing), dock.free)
    reasons.push(if is_waiting { :waiting_for_power } else { :negotiating })
  }

  reasons
}

// Why the port's budget is less than the device wants, and what it would take to start charging.
fn supply_limits(port: PortState, wish: Level, dock: Overview) -> List<Reason> {
  claim every level: Level {
    if port.plan.budget < level.milliwatts() <= wish.milliwatts() {
      any reason in result { reason.accounts_for(level, port) }
    }
  }

  if port.plan.budget >= wish.milliwatts() { return [] }
  var reasons = List<Reason>()
  if dock.supply < wish.milliwatts() { reasons.push(:small_supply(dock.supply)) }
  if Int(dock.supply) - port.plan.budget > dock.stuck_power {
    reasons.push(:shared_supply(port.plan.budget))
  }

  if dock.stuck_power > 0 { reasons.push(:stuck_elsewhere) }
  if port.next_above(0, u32.max_value()) is some(least) and least.milliwatts() > port.plan.budget {
    reasons.push(:needs_at_least(least))
  }

  reasons
}

// The ratings and failed voltages that rule out any of these levels.
fn hardware_limits(port: PortState, cable: Rating, missed: [Level]) -> List<Reason> {
  claim every level in missed {
    (port.link.rating.allows(level) or result.has(:port_rating(port.link.rating)))
      and (cable.allows(level) or result.has(:cable_rating(cable)))
      and (not port.device.faults.failed[Int(level.voltage)]
        or result.has(:failed_voltage(level.voltage)))
  }

  rating = port.link.rating
  var reasons = List<Reason>()
  if missed.any(level => not rating.allows(level)) { reasons.push(:port_rating(rating)) }
  if missed.any(level => not cable.allows(level)) { reasons.push(:cable_rating(cable)) }
  failed = missed.filter(level => port.device.faults.failed[Int(level.voltage)])
  reasons + failed.map(level => Reason.failed_voltage(level.voltage))
}

fn why_unlisted(port: PortState) -> Reason {
  if not port.device.listing.has_missed_question { return :connecting }
  if port.was_delivered { :no_levels } else { :not_delivered }
}

// How the device passed up an offer, if that's still held against it.
fn why_short(port: PortState) -> Reason? {
  match try port.device.passed_up.response(port.was_delivered) {
    :took_part => :took_less
    :ignored => :no_request
    :never_delivered => :not_delivered
  }
}

fn why_unpowered(port: PortState, dock: Overview) -> Reason {
  if port.device.faults.is_kept_off() { return :kept_off }
  if port.phase is :queued and dock.free < starting_power {
    return if dock.stuck_power > 0 { :stuck_elsewhere } else { :waiting_for_power }
  }

  match port.device.faults.latest {
    none => :connecting
    some(:kept_power) => :kept_power
    some(:bad_voltage) => :bad_voltage
    some(:no_response) => :no_response
  }
}
