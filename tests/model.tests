// A slow and plain account of where the power should end up. It calls none of the driver's code.
import dockpower { PortConfig }
import ../power { Level, Voltage }
import ../simulator { Device }

fn power_of(level: Level) -> Int { Int(level.voltage.volts) * level.milliamps }

// Tries every level in turn, from the lowest voltage up.
fn usable_levels(device: Device, port: PortConfig, except: [Voltage] = []) -> List<Level> {
  var levels = List<Level>()
  for voltage in Voltage.all {
    if voltage.volts > min(port.rating.voltage.volts, device.cable.voltage.volts) { continue }
    if except.has(voltage) { continue }
    currents = device.levels.at(voltage)
    for milliamps in currents.min..=currents.max {
      fits = 0 < milliamps <= min(port.rating.milliamps, device.cable.milliamps)
      if fits { levels.push(Level { voltage, milliamps }) }
    }
  }

  levels
}

pub fn best_level(device: Device, port: PortConfig, budget: Int, except: [Voltage] = []) -> Level {
  var best = Level { voltage: :v5, milliamps: 500 }, most = 0
  for level in usable_levels(device, port, except) {
    if most < power_of(level) <= budget {
      best = level
      most = power_of(level)
    }
  }

  best
}

pub fn guarantee_of(port: PortConfig) -> Int {
  min(max(Int(port.guarantee), 2500), Int(port.rating.voltage.volts) * port.rating.milliamps)
}

pub fn floor_of(device: Device, port: PortConfig) -> Level {
  best_level(device, port, guarantee_of(port))
}

fn cost_of(level: Level) -> Int { max(power_of(level), 2500) }

// A device that's moving up, and the levels above the one that it has, with the next one last.
data Climber { number: Int, level: Level, above: List<Level> }

fn Climber.new(number: Int, device: Device, port: PortConfig) -> Climber {
  level = floor_of(device, port)
  var above = usable_levels(device, port).filter(other => power_of(other) > power_of(level))
  above.sort_by_int(power_of)
  above.dedup_by(power_of)
  Climber { number, level, above: above.reversed() }
}

// Every device gets its floor. Then within each priority in turn, the device with the least power
// moves up one level at a time, and stays where it is once what's left doesn't cover that.
pub fn settled_outputs(supply: Int, ports: [PortConfig], devices: [Device?]) -> List<Level?> {
  var outputs = List<Level?>.filled(ports.size, none), climbers = List<Climber>()
  for number, port in ports {
    if devices[number] is some(device) { climbers.push(Climber(number, device, port)) }
  }

  var left = supply - climbers.sum(climber => cost_of(climber.level))
  while climbers.find_min_by(
    climber => (-ports[climber.number].priority, power_of(climber.level), climber.number)
  ) is some(at) {
    edit climber = climbers[at]
    if climber.above.pop() is some(next) and cost_of(next) - cost_of(climber.level) <= left {
      left -= cost_of(next) - cost_of(climber.level)
      climber.level = next
    } else {
      outputs[climber.number] = climber.level
      _ = climbers.remove(at)
    }
  }

  outputs
}
