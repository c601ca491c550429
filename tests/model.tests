// A slow and plain account of where the power should end up. It calls none of the driver's code.
import dockpower { PortConfig }
import ../power { Level, Voltage }
import ../simulator { Device }

fn power_of(level: Level) -> Int { Int(level.voltage.volts) * level.milliamps }

// Tries every level in turn, from the lowest voltage up.
pub fn best_level(device: Device, port: PortConfig, budget: Int, except: [Voltage] = []) -> Level {
  var best: Level? = none, most = 0
  for voltage in Voltage.all {
    if voltage.volts > min(port.rating.voltage.volts, device.cable.voltage.volts) { continue }
    if except.has(voltage) { continue }
    currents = device.levels.at(voltage)
    for milliamps in currents.min..=currents.max {
      level = Level { voltage, milliamps }
      fits = milliamps <= min(port.rating.milliamps, device.cable.milliamps)
      if fits and most < power_of(level) <= budget {
        best = level
        most = power_of(level)
      }
    }
  }

  best else Level { voltage: :v5, milliamps: 500 }
}

// Each device in order of priority takes the most that it can, leaving 2.5 W for each later one.
pub fn settled_outputs(supply: Int, ports: [PortConfig], devices: [Device?]) -> List<Level?> {
  var outputs = List<Level?>.filled(ports.size, none), left = supply
  queue = List
    .filled_by(ports.size, number => number)
    .filter(number => devices[number] is not none)
    .sorted_by(number => (-ports[number].priority, number))

  for place, number in queue {
    device = devices[number] else panic("the queue has only ports that are in use")
    level = best_level(device, ports[number], left - 2500 * (queue.size - place - 1))
    outputs[number] = level
    left -= max(power_of(level), 2500)
  }

  outputs
}
