// A slow and plain account of where the power should end up. It calls none of the driver's code.
import dockpower { PortConfig }
import ../power { Level, Voltage }
import ../simulator { Device }

fn power_of(level: Level) -> Int { Int(level.voltage.volts) * level.milliamps }

// Tries every level in turn, from the lowest voltage up.
pub fn best_level(device: Device, port: PortConfig, budget: Int, except: [Voltage] = []) -> Level {
  var best: Level? = none, most = 0
  for voltage in Voltage.all {
    if voltage.volts > min(port.rating.voltage.volts, device.cable.voltage.volts) { continue }
    if except.has(voltage) { continue }
    currents = device.levels.at(voltage)
    for milliamps in currents.min..=currents.max {
      level = Level { voltage, milliamps }
      fits = milliamps <= min(port.rating.milliamps, device.cable.milliamps)
      if fits and most < power_of(level) <= budget {
        best = level
        most = power_of(level)
      }
    }
  }

  best else Level { voltage: :v5, milliamps: 500 }
}

pub fn guarantee_of(port: PortConfig) -> Int {
  min(max(Int(port.guarantee), 2500), Int(port.rating.voltage.volts) * port.rating.milliamps)
}

pub fn floor_of(device: Device, port: PortConfig) -> Level {
  best_level(device, port, guarantee_of(port))
}

fn cost_of(level: Level?) -> Int {
  if level is some(held) { max(power_of(held), 2500) } else { 0 }
}

// Every device gets its floor, and then each in order of priority takes the most that it can.
pub fn settled_outputs(supply: Int, ports: [PortConfig], devices: [Device?]) -> List<Level?> {
  var outputs = List.filled_by(ports.size, number => {
    devices[number].map(device => floor_of(device, ports[number]))
  })

  for number in List.filled_by(ports.size, at => at).sorted_by(at => (-ports[at].priority, at)) {
    device = devices[number] else continue
    budget = supply - outputs.sum(cost_of) + cost_of(outputs[number])
    outputs[number] = best_level(device, ports[number], budget)
  }

  outputs
}
