// The voltages and currents that a dock and a device talk about.

pub module

pub type Milliwatts = u32

// The voltages that a port can supply, from lowest to highest.
pub table Voltage | volts: u8 {
  v5              | 5
  v9              | 9
  v12             | 12
  v15             | 15
  v20             | 20
  v28             | 28
  v36             | 36
  v48             | 48
}

// An output has reached its voltage once it's within 5% of it.
internal fn Voltage.is_reached(self, millivolts: u16) -> Bool {
  Int(@volts) * 950 <= millivolts <= Int(@volts) * 1050
}

// After that it may stray by 10%, so that noise at the edge of the 5% isn't taken for a fault.
internal fn Voltage.min_millivolts(self) -> Int { Int(@volts) * 900 }
internal fn Voltage.max_millivolts(self) -> Int { Int(@volts) * 1100 }

// A voltage, and the most current that may be drawn at it.
pub data Level { voltage: Voltage, milliamps: u16 }

// Every device and every cable can take this, so it's supplied without asking.
pub const starting_level: Level = Level { voltage: :v5, milliamps: 500 }
pub const starting_power: Milliwatts = 2_500

pub fn Level.milliwatts(self) -> Milliwatts {
  claim result == @voltage.volts * @milliamps

  u32(@voltage.volts) * u32(@milliamps)
}

// The power to set aside for a port on this level. It's never less than the starting power, so that
// a port can always fall back to the starting level.
internal fn Level.cost(self) -> Milliwatts { max(@milliwatts(), starting_power) }

pub Level is Shown {
  fn text(self) -> Text { "{@voltage.volts} V at {@milliamps} mA" }
}

// The most that a port or a cable can carry, which is never less than the starting level.
pub data Rating { voltage: Voltage, milliamps: u16 } where milliamps >= 500

pub fn Rating.allows(self, level: Level) -> Bool {
  level.voltage.volts <= @voltage.volts and level.milliamps <= @milliamps
}

pub fn Rating.milliwatts(self) -> Milliwatts { u32(@voltage.volts) * u32(@milliamps) }

// The rating of a port and a cable together.
pub fn Rating.weaker(self, other: Rating) -> Rating {
  Rating {
    voltage: if @voltage.volts < other.voltage.volts { @voltage } else { other.voltage },
    milliamps: min(@milliamps, other.milliamps),
  }
}

pub Rating is Shown {
  fn text(self) -> Text { "{@voltage.volts} V and {@milliamps} mA" }
}

// The milliamps that a device can use at one voltage. It can't use the voltage if `max` is 0 or is
// below `min`.
pub data Currents { min: u16 = 0, max: u16 = 0 }

// All the levels that a device can use.
pub data Levels {
  v5: Currents = Currents {},
  v9: Currents = Currents {},
  v12: Currents = Currents {},
  v15: Currents = Currents {},
  v20: Currents = Currents {},
  v28: Currents = Currents {},
  v36: Currents = Currents {},
  v48: Currents = Currents {},
}

pub fn Levels.at(self, voltage: Voltage) -> Currents {
  match voltage {
    :v5 => @v5
    :v9 => @v9
    :v12 => @v12
    :v15 => @v15
    :v20 => @v20
    :v28 => @v28
    :v36 => @v36
    :v48 => @v48
  }
}

// Whether the device can use this level.
internal fn Levels.has(self, level: Level) -> Bool {
  currents = @at(level.voltage)
  currents.min <= level.milliamps <= currents.max
}

// The device's highest current at each voltage where that's more powerful than `other`.
internal fn Levels.tops_above(self, other: Level) -> List<Level> {
  claim every level: Level {
    if @has(level) and level.milliwatts() > other.milliwatts() {
      result.has(Level { ..level, milliamps: @at(level.voltage).max })
    }
  }

  Voltage.all
    .map(voltage => Level { voltage, milliamps: @at(voltage).max })
    .filter(level => @has(level) and level.milliwatts() > other.milliwatts())
}

// What a port can give its device.
pub data Limits {
  rating: Rating,
  budget: Milliwatts,
  failed: [Bool; 8] = [false; 8],  // for each voltage, whether the port has failed to supply it
}

// Whether a device can use a level, and the port can give it.
pub spec fn Levels.permits(self, level: Level, limits: Limits) -> Bool {
  currents = @at(level.voltage)
  level.milliamps > 0
    and currents.min <= level.milliamps <= currents.max
    and level.voltage.volts <= limits.rating.voltage.volts
    and level.milliamps <= limits.rating.milliamps
    and not limits.failed[Int(level.voltage)]
    and level.voltage.volts * level.milliamps <= limits.budget
}

// Returns the most powerful level that the device can use within the limits, or none if there
// isn't one. Of two that are equally powerful, it returns the one with the lower voltage.
pub fn Levels.best(self, limits: Limits) -> Level? {
  claim if result is some(level) { @permits(level, limits) }
  claim every other: Level {
    if @permits(other, limits) {
      result is some(level) and level.milliwatts() >= other.milliwatts()
    }
  }

  var best: Level? = none, best_power: Milliwatts = 0
  for at, voltage in Voltage.all {
    invariant if best is some(level) {
      @permits(level, limits) and best_power == level.milliwatts()
    } else {
      best_power == 0
    }

    invariant every other: Level {
      if Int(other.voltage) < at and @permits(other, limits) { other.milliwatts() <= best_power }
    }

    if voltage.volts > limits.rating.voltage.volts { break }
    currents = @at(voltage)
    if currents.max == 0 or limits.failed[at] { continue }

    carried = min(currents.max, limits.rating.milliamps)
    level = Level { voltage, milliamps: u16(min(u32(carried), limits.budget / u32(voltage.volts))) }
    if level.milliamps >= currents.min and level.milliwatts() > best_power {
      best = level
      best_power = level.milliwatts()
    }
  }

  best
}

// Returns the least powerful level with more than `power` that the device can use within the
// limits, or none if there isn't one. A tie goes to the lower voltage.
internal fn Levels.next_above(self, power: Milliwatts, limits: Limits) -> Level? {
  claim if result is some(level) { @permits(level, limits) and level.milliwatts() > power }
  claim every other: Level {
    if @permits(other, limits) and other.milliwatts() > power {
      result is some(level) and level.milliwatts() <= other.milliwatts()
    }
  }

  var next: Level? = none, most = Int(limits.budget)
  for at, voltage in Voltage.all {
    invariant if next is some(level) {
      @permits(level, limits) and level.milliwatts() > power and most == level.milliwatts() - 1
    } else {
      most == limits.budget
    }

    // No voltage so far has a level between `power` and the one that was found.
    invariant every other: Level {
      if Int(other.voltage) < at and @permits(other, limits) and other.milliwatts() > power {
        other.milliwatts() > most
      }
    }

    if voltage.volts > limits.rating.voltage.volts { break }
    currents = @at(voltage)
    if currents.max == 0 or limits.failed[at] { continue }

    milliamps = max(Int(power / u32(voltage.volts)) + 1, Int(currents.min))
    if milliamps > min(currents.max, limits.rating.milliamps) { continue }
    level = Level { voltage, milliamps: u16(milliamps) }
    if level.milliwatts() <= most {
      next = level
      most = Int(level.milliwatts()) - 1
    }
  }

  next
}
