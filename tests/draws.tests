// Draws ratings, lists and devices at random.
import random { Rng }
import ../power { Currents, Levels, Rating, Voltage }
import ../simulator { Device, Manner }

pub fn pick<T: Copy>(edit rng: Rng, choices: [T]) -> T { choices[rng.below(choices.size)] }

pub fn some_rating(edit rng: Rng) -> Rating {
  Rating {
    voltage: pick(edit rng, [Voltage.v5, :v12, :v20, :v20, :v48, :v48]),
    milliamps: pick(edit rng, [u16(500), 3000, 5000, 5000]),
  }
}

fn some_currents(edit rng: Rng) -> Currents {
  if rng.chance(0.6) { return Currents {} }
  Currents {
    min: pick(edit rng, [u16(0), 0, 1500, 3000]),
    max: pick(edit rng, [u16(100), 1500, 3000, 5001]),
  }
}

pub fn some_levels(edit rng: Rng) -> Levels {
  Levels {
    v5: some_currents(edit rng),
    v9: some_currents(edit rng),
    v12: some_currents(edit rng),
    v15: some_currents(edit rng),
    v20: some_currents(edit rng),
    v28: some_currents(edit rng),
    v36: some_currents(edit rng),
    v48: some_currents(edit rng),
  }
}

pub fn some_device(edit rng: Rng) -> Device {
  manner = if rng.chance(0.5) { Manner.cooperative } else { pick(edit rng, Manner.all) }
  Device { levels: some_levels(edit rng), cable: some_rating(edit rng), manner }
}
