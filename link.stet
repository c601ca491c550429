// The connection to one port's controller. Every call of `Controller` goes through here, so this is
// where the rules about commands are stated.
import ./controller { Controller, FromDevice, Plug, PortNumber, Reading, ToDevice }
import ./power { Level, Levels, Milliwatts, Rating, Voltage, starting_level }

// A socket counts as discharged at or below this.
pub const discharged_millivolts = 800

// The device's answer to its latest offer. It's good for one change of level, and goes back to
// `nothing` once that's confirmed, or on a rejection, a new offer, a step down or a discharge.
pub type Answer = nothing | requested(Level) | accepted(Level)

// What the calls so far show about a port. It's only for proofs, so it takes no memory. A command
// that wasn't acknowledged is taken to have done whatever would be worse.
pub spec data Evidence {
  // These start again whenever a reading shows that the plug has changed.
  listed: Levels = Levels {},  // the latest list that has been read from this plug
  answer: Answer = :nothing,
  is_off: Bool = false,  // `discharge` was acknowledged, and there's been no `drive` since
  was_discharged: Bool = false,  // a reading was low while it was off
  setting: Level? = none,  // the latest command to the output, if it was an acknowledged `drive`
  least_volts: Int = 0,  // the lowest voltage that the output may be set to

  // These go down only on proof that the output, or the device, has done so.
  peak_volts: Int = 0,  // the highest voltage that the output may be at
  peak_power: Int = 0,  // the most milliwatts that it may be able to deliver
  granted: Int = 0,     // the most milliwatts that the device may think it has been given

  // The offer that the device may still request. It's open until the device has been told that its
  // request is accepted, its power has been cut, or there's a reading after its time is up.
  offer: Level? = none,
  offer_lapses: Duration = 0s,  // each repeat starts its time again

  // The level that the device was last told it may draw, and how many offers of less it has had
  // since it last completed a change. Only messages that were acknowledged count.
  confirmed: Level = starting_level,
  offers_of_less: Int = 0,
}

// The most milliwatts that the port may be supplying, or may be called on to supply.
pub spec fn Evidence.liability(self) -> Int {
  offered = if @offer is some(level) { level.milliwatts() } else { 0 }
  max(max(@peak_power, @granted), offered)
}

// Commands go to the plug that the latest reading showed.
pub type Link {
  pub readonly number: PortNumber,
  pub readonly rating: Rating,
  pub readonly plug: Plug? = none,
  pub readonly promised: Milliwatts = 0,

  // The power that no other port may be promised. It's the whole rating until the port has been
  // seen discharged, and the promise from then on.
  pub readonly held: Milliwatts,
  pub readonly evidence: ProofOnly<Evidence>,
}
  // What's held covers all that the output can deliver, and all that the device has been given or
  // may still request.
  claim @evidence.liability() <= @held and @promised <= @held

pub fn Link.new(number: PortNumber, rating: Rating) -> Link {
  // The port may still be supplying whatever it was before the driver started.
  claim result.evidence.liability() == rating.voltage.volts * rating.milliamps

  held = rating.milliwatts()
  spec unknown = Evidence { peak_volts: rating.voltage.volts, peak_power: held, granted: held }
  Link { number, rating, held, evidence: proof_only(unknown) }
}

pub fn Link.promise(edit self, power: Milliwatts) {
  proved require @evidence.liability() <= power

  @promised = power
  @held = power
}

pub fn Link.read(edit self, now: Duration) -> Reading? {
  claim Controller.read.calls.size == 1
    and last Controller.read(@number) returned answer
    and answer == result

  reading = try Controller.read(@number)
  @evidence = proof_only(@evidence.after_reading(reading, reading.plug != @plug, now))
  @plug = reading.plug
  reading
}

pub fn Link.discharge(edit self) -> Bool {
  claim Controller.discharge(@number) returned result

  is_acknowledged = Controller.discharge(@number)
  @evidence = proof_only(@evidence.after_discharge(is_acknowledged))
  is_acknowledged
}

pub fn Link.drive(edit self, level: Level) -> Bool {
  // A port that has been unplugged stays off until it has been discharged.
  proved require @evidence.was_discharged

  // It goes beyond the starting level only as far as this very plug has just agreed.
  proved require (level.voltage is :v5 and level.milliamps <= 500) or @evidence.has_agreed_to(level)

  // It never starts rising to a voltage that the device's latest list leaves out.
  proved require level.voltage.volts <= max(@evidence.least_volts, 5)
    or @evidence.lists(level.voltage)

  // The promise covers the new current even at the old voltage, which takes time to fall.
  proved require max(@evidence.peak_volts, level.voltage.volts) * level.milliamps <= @promised

  claim before Controller.drive(number, plug, sent) {
    number == old @number and plug == old @plug and sent == level
  }

  claim result == Controller.drive returned true

  plug = @plug else return false
  is_acknowledged = Controller.drive(@number, plug, level)
  @evidence = proof_only(@evidence.after_drive(level, is_acknowledged))
  is_acknowledged
}

pub fn Link.send(edit self, message: ToDevice, now: Duration) -> Bool {
  // A port that has been unplugged says nothing until it has been discharged.
  proved require @evidence.was_discharged

  // Power is set aside before the device hears of it, and both the port and the cable can carry it.
  proved require if message is :offer(level, _) | :accept(level) | :ready(level) {
    level.milliwatts() <= @promised and @can_carry(level)
  }

  // Apart from the starting level, a device is offered only what's on its latest list.
  proved require if message is :offer(level, _) { @evidence.may_offer(level) }

  // Only one offer is open at a time.
  proved require if message is :offer(level, _) and @evidence.offer is some(open) { level == open }

  // Whatever a device sends, it keeps power that's wanted back through two offers at most.
  proved require if message is :offer(level, _) and @evidence.is_less(level) {
    @evidence.offers_of_less < 2
  }

  // A device is granted exactly what it requested, and may draw it only once the output is set so.
  // If that change is abandoned, it may draw what it had before, or the starting level.
  proved require if message is :accept(level) { @evidence.answer == :requested(level) }
  proved require if message is :ready(level) {
    @evidence.setting == level
      and (@evidence.completes_a_change(level)
        or (@evidence.answer is :accepted(_) and level == @evidence.confirmed))
  }

  claim before Controller.send(number, plug, sent) {
    number == old @number and plug == old @plug and sent == message
  }

  claim result == Controller.send returned true

  plug = @plug else return false
  is_acknowledged = Controller.send(@number, plug, message)
  @evidence = proof_only(@evidence.after_message(message, is_acknowledged, now))
  is_acknowledged
}

pub spec fn Link.can_carry(self, level: Level) -> Bool {
  level.voltage.volts <= @rating.voltage.volts
    and level.milliamps <= @rating.milliamps
    and if @plug is some(plug) {
      level.voltage.volts <= plug.cable.voltage.volts and level.milliamps <= plug.cable.milliamps
    }
}

pub spec fn Evidence.may_offer(self, level: Level) -> Bool {
  currents = @listed.at(level.voltage)
  level == starting_level
    or (level.milliamps > 0 and currents.min <= level.milliamps <= currents.max)
}

pub spec fn Evidence.lists(self, voltage: Voltage) -> Bool {
  currents = @listed.at(voltage)
  max(currents.min, 1) <= currents.max
}

// Whether a level would free some of what the device has. Every device is owed 2.5 W.
pub spec fn Evidence.is_less(self, level: Level) -> Bool {
  max(level.milliwatts(), 2500) < @confirmed.milliwatts()
}

// Whether `ready` would put the device on the level that it agreed to, or on the starting level.
pub spec fn Evidence.completes_a_change(self, level: Level) -> Bool {
  @answer == :accepted(level) or level == starting_level
}

pub spec fn Evidence.has_agreed_to(self, level: Level) -> Bool {
  @answer is :accepted(request)
    and request.voltage == level.voltage
    and request.milliamps >= level.milliamps
}

spec fn Evidence.after_reading(
  self,
  reading: Reading,
  has_plug_changed: Bool,
  now: Duration,
) -> Evidence {
  if has_plug_changed {
    return Evidence {
      ..self,
      listed: Levels {},
      answer: :nothing,
      is_off: false,
      was_discharged: false,
      setting: none,
      least_volts: 0,
    }
  }

  listed = if reading.message is some(:levels(levels)) { levels } else { @listed }
  if @is_off and reading.millivolts <= 800 {
    return Evidence { listed, is_off: true, was_discharged: true }
  }

  // An answer that's there when a late poll arrives still counts.
  answer = @answer_with(reading.message)
  offer = if now < @offer_lapses { @offer } else { none }

  // An output is down to its setting if it's no more than 5% above it, or was never set higher.
  if @setting is some(level)
      and (reading.millivolts <= level.voltage.volts * 1050 or @peak_volts <= level.voltage.volts) {
    peak_volts = min(@peak_volts, level.voltage.volts)
    return Evidence {
      ..self,
      listed,
      answer,
      offer,
      peak_volts,
      peak_power: min(@peak_power, level.milliwatts()),
    }
  }

  Evidence { ..self, listed, answer, offer }
}

// Only the first request for some or all of the open offer is an answer.
spec fn Evidence.answer_with(self, message: FromDevice?) -> Answer {
  some(:request(offer, milliamps)) = message else return @answer
  is_answer = @answer is :nothing and @offer == offer and 0 < milliamps <= offer.milliamps
  if is_answer { :requested(Level { voltage: offer.voltage, milliamps }) } else { @answer }
}

spec fn Evidence.after_discharge(self, is_acknowledged: Bool) -> Evidence {
  Evidence {
    ..self,
    answer: :nothing,
    is_off: @is_off or is_acknowledged,
    setting: none,
    least_volts: 0,
  }
}

spec fn Evidence.after_drive(self, level: Level, is_acknowledged: Bool) -> Evidence {
  peak_volts = max(@peak_volts, level.voltage.volts)
  Evidence {
    ..self,
    answer: if @has_agreed_to(level) { @answer } else { :nothing },
    is_off: false,
    setting: if is_acknowledged { level } else { none },
    least_volts: if is_acknowledged {
      level.voltage.volts
    } else {
      min(@least_volts, level.voltage.volts)
    },
    peak_volts,
    peak_power: max(@peak_power, peak_volts * level.milliamps),
  }
}

spec fn Evidence.after_message(
  self,
  message: ToDevice,
  is_acknowledged: Bool,
  now: Duration,
) -> Evidence {
  match message {
    :ask_levels => self
    :offer(level, time) => Evidence {
      ..self,
      answer: :nothing,
      offer: level,
      offer_lapses: now + time,
      offers_of_less: @offers_of_less + if is_acknowledged and @is_less(level) { 1 } else { 0 },
    }
    :reject => Evidence { ..self, answer: :nothing }
    :accept(level) if is_acknowledged => Evidence {
      ..self,
      answer: :accepted(level),
      offer: none,
      granted: max(@granted, level.milliwatts()),
    }
    :ready(level) if is_acknowledged => Evidence {
      ..self,
      answer: :nothing,
      granted: level.milliwatts(),
      confirmed: level,
      offers_of_less: if @completes_a_change(level) { 0 } else { @offers_of_less },
    }
    :accept(level) | :ready(level) => Evidence {
      ..self,
      granted: max(@granted, level.milliwatts()),
    }
  }
}
