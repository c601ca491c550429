const laptop = Levels {
  v15: Currents { min: 2000, max: 3000 },
  v20: Currents { min: 2250, max: 5000 },
}

const ample = Rating { voltage: :v48, milliamps: 5000 }

fn best_for_laptop(budget: Milliwatts, rating: Rating = ample) -> Level? {
  laptop.best(Limits { rating, budget })
}

expect starting_level.milliwatts() == starting_power
expect "{starting_level}" == "5 V at 500 mA"

test "a device gets its most powerful level when nothing is in the way" {
  expect best_for_laptop(240_000) == Level { voltage: :v20, milliamps: 5000 }
}

test "a small budget lowers the current, and then the voltage" {
  expect best_for_laptop(60_019) == Level { voltage: :v20, milliamps: 3000 }
  expect best_for_laptop(44_999) == Level { voltage: :v15, milliamps: 2999 }
  expect best_for_laptop(30_000) == Level { voltage: :v15, milliamps: 2000 }
  expect best_for_laptop(29_999) is none
}

test "a tie goes to the lower voltage" {
  expect best_for_laptop(45_000) == Level { voltage: :v15, milliamps: 3000 }
}

test "a port and a cable each limit both the voltage and the current" {
  socket = Rating { voltage: :v15, milliamps: 5000 }
  cable = Rating { voltage: :v20, milliamps: 2500 }
  for rating in [socket.weaker(cable), cable.weaker(socket)] {
    expect best_for_laptop(100_000, rating) == Level { voltage: :v15, milliamps: 2500 }
  }
}

test "a device that lists nothing, or a range that's backward, has no level" {
  limits = Limits { rating: ample, budget: 100_000 }
  expect Levels {}.best(limits) is none
  expect Levels { v9: Currents { min: 3000, max: 1000 } }.best(limits) is none
}

test "each voltage has its own currents" {
  levels = Levels {
    v5: Currents { max: 5 },
    v9: Currents { max: 9 },
    v12: Currents { max: 12 },
    v15: Currents { max: 15 },
    v20: Currents { max: 20 },
    v28: Currents { max: 28 },
    v36: Currents { max: 36 },
    v48: Currents { max: 48 },
  }

  for voltage in Voltage.all {
    expect levels.at(voltage).max == voltage.volts and voltage.name == "v{voltage.volts}"
  }
}

test "the next level up may be 1 mA more, at another voltage, or beyond a gap" {
  limits = Limits { rating: ample, budget: 60_000 }
  expect laptop.next_above(2500, limits) == Level { voltage: :v15, milliamps: 2000 }
  expect laptop.next_above(30_000, limits) == Level { voltage: :v15, milliamps: 2001 }
  expect laptop.next_above(44_999, limits) == Level { voltage: :v15, milliamps: 3000 }
  expect laptop.next_above(45_000, limits) == Level { voltage: :v20, milliamps: 2251 }
  expect laptop.next_above(60_000, limits) is none
}
