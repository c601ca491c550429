// Random docks on which everything happens at once. The simulator referees each command, and once
// the storm is over the dock has to settle where the model says.
import dockpower { Dock, PortConfig, SupplyTooSmall }
import random { Rng }
import ../controller { Controller }
import ../power { Level, Milliwatts, Voltage }
import ../simulator { Defect, Device }
import ./desk { Desk, offers }
import ./draws { pick, some_device, some_levels, some_rating }
import ./model

type Storm {
  rng: Rng,
  desk: Desk,
  supply: Milliwatts,  // the latest figure that the dock should have accepted
  ports: List<PortConfig>,
  devices: List<Device?>,
  had_bad_voltage: List<Bool>,
  may_have_taken_less: List<Bool>,
  cuts: List<Int>,  // since each device was plugged in
}

fn Storm.new(seed: Int) -> Storm {
  var rng = random.new(seed), ports = List<PortConfig>()
  supply = pick(edit rng, [u32(10_000), 30_000, 65_000, 100_001, 240_000])
  port_count = 2 + rng.below(3)
  var unclaimed = supply - 2500 * port_count
  for _ in 0..port_count {
    extra = pick(edit rng, [0, 0, rng.below(unclaimed + 1), unclaimed])
    unclaimed -= extra
    rating = some_rating(edit rng)
    ports.push(PortConfig { rating, priority: rng.below(3), guarantee: u32(2500 + extra) })
  }

  desk = Desk.of(supply, ports)
  devices = List<Device?>.filled(ports.size, none)
  no_port = List.filled(ports.size, false)
  cuts = List.filled(ports.size, 0)
  Storm {
    rng,
    desk,
    supply,
    ports,
    devices,
    cuts,
    had_bad_voltage: no_port,
    may_have_taken_less: no_port,
  }
}

fn Storm.disturb(edit self) {
  number = @rng.below(@ports.size)
  edit board = @desk.board
  match @rng.below(13) {
    0..=2 => {
      device = some_device(edit @rng)
      @devices[number] = device
      @may_have_taken_less[number] = device.manner is :modest
      @cuts[number] = 0
      board.plug(number, device)
    }
    3 => {
      @devices[number] = none
      board.unplug(number)
    }
    4..=5 => if edit @devices[number] is some(device) {
      device.levels = some_levels(edit @rng)
      board.change_levels(number, device.levels)
    }
    6 => if @devices[number] is not none {
      level = Level { voltage: pick(edit @rng, Voltage.all), milliamps: 3000 }
      board.say(number, :request(level, u16(@rng.below(4000))))
      @may_have_taken_less[number] = true
    }
    7 => {
      sag = Defect.sags(u16(@rng.below(25_000)))
      defect = pick(edit @rng, [
        sag,
        :overshoots,
        :dead,
        :deaf,
        :loses_acknowledgments,
        :refuses_to_drive,
        :refuses_voltage(pick(edit @rng, Voltage.all)),
        :welded,
      ])

      if defect is :sags(_) | :overshoots { @had_bad_voltage[number] = true }
      board.set_defect(number, defect)
    }
    8 => board.set_loss(pick(edit @rng, [0.0, 0.0, 0.1, 0.5]), @rng.below(1000))
    9 => @desk.dock = Dock.new(@supply, @ports)  // The driver restarts.
    else => board.set_defect(number, none)
  }
}

fn Storm.change_supply(edit self) {
  needed = @ports.sum(model.guarantee_of)
  supply = u32(needed + pick(edit @rng, [-1, 0, @rng.below(30_000), @rng.below(300_000)]))
  if supply < needed {
    expect @desk.set_supply(supply) fails SupplyTooSmall { .. }
  } else {
    @desk.set_supply(supply)
    @supply = supply
  }
}

fn Storm.poll(edit self, period: Duration) {
  had_power = List.filled_by(@ports.size, number => @desk.status(number).level is not none)
  sent = Controller.send.calls.size
  @desk.run(period, period)
  for offer in offers(sent) {
    status = @desk.status(offer.number)
    if status.level is some(level) and status.floor is some(floor) {
      expect offer.level.milliwatts() >= floor.milliwatts()
        or level.milliwatts() < floor.milliwatts()
    }
  }

  expect @desk.dock.promised() <= @desk.dock.supply
  for number, port in @ports {
    if @desk.board.output(number) is some(level) {
      expect level.voltage.volts <= port.rating.voltage.volts
      expect level.milliamps <= port.rating.milliamps
    }

    status = @desk.status(number)
    if had_power[number] and status.level is none { @cuts[number] += 1 }
    is_slow = (status.level?.milliwatts() else 0) < (status.wanted?.milliwatts() else 0)
    if is_slow or (status.is_attached and status.level is none) { expect status.reasons != [] }
  }
}

// Mends everything. A voltage that has failed is only tried again for a new plug, and a device that
// took less than it was offered has to ask for more. The dock has to see to any other by itself.
fn Storm.calm(edit self) {
  edit board = @desk.board
  board.set_loss(0.0)
  for number in 0..@ports.size {
    board.set_defect(number, none)
    device = @devices[number] else continue
    if @had_bad_voltage[number] or @cuts[number] >= 3 { board.plug(number, device) }
    board.change_manner(number, :cooperative)
    if @may_have_taken_less[number] { board.change_levels(number, device.levels) }
  }
}

// Whether a device is still paying for an offer that it passed up.
fn Storm.has_device_backing_off(self) -> Bool {
  List
    .filled_by(@ports.size, number => @desk.status(number))
    .any(
      status => status.reasons.any(reason => reason is :no_request | :took_less | :not_delivered)
    )
}

test "no storm breaks a rule, and afterward each device has its share" (seed: u32) {
  set_time_limit(120s)
  var storm = Storm.new(seed)
  for _ in 0..40 {
    storm.disturb()
    while storm.rng.chance(0.2) { storm.change_supply() }
    period = pick(edit storm.rng, [1ms, 10ms, 10ms, 40ms, 700ms])
    for _ in 0..storm.rng.below(25) { storm.poll(period) }
  }

  storm.calm()
  storm.desk.run(16s, period: 40ms)
  if storm.has_device_backing_off() { storm.desk.run(160s, period: 40ms) }

  expect storm.desk.dock.supply == storm.supply
  expected = model.settled_outputs(storm.supply, storm.ports, storm.devices)
  for _ in 0..20 {
    storm.poll(40ms)
    expect List.filled_by(expected.size, number => storm.desk.board.output(number)) == expected
    expect List.filled_by(expected.size, number => storm.desk.status(number).level) == expected
  }
}

test "changes of supply cut nobody off, and leave the dock as if it was made with the last" (
  seed: u32,
) {
  var storm = Storm.new(seed)
  devices = storm.ports.map(_ => Device { ..some_device(edit storm.rng), manner: :cooperative })
  for number, device in devices { storm.desk.board.plug(number, device) }
  storm.desk.run(10ms)
  discharges = Controller.discharge.calls.size
  for _ in 0..60 {
    storm.change_supply()
    period = pick(edit storm.rng, [1ms, 10ms, 10ms, 40ms, 700ms])
    for _ in 0..storm.rng.below(12) { storm.poll(period) }
  }

  storm.desk.run(1s)
  expect storm.desk.dock.supply == storm.supply
  storm.desk.run(1s)
  expect Controller.discharge.calls.size == discharges

  var fresh = Desk.of(storm.supply, storm.ports)
  for number, device in devices { fresh.board.plug(number, device) }
  fresh.run(2s)
  expect storm.desk.powers() == fresh.powers() and storm.desk.dock.report() == fresh.dock.report()
}

// Lists that are timed to the offers can make it take longer, as starving.tests shows.
test "with random devices and random lists, the supply is down to a lower figure within 3 s" (
  seed: u32,
) {
  var storm = Storm.new(seed)
  storm.desk.set_supply(u32.max_value())
  for number in 0..storm.ports.size { storm.desk.board.plug(number, some_device(edit storm.rng)) }
  storm.desk.run(storm.rng.below(200) * 5ms)

  storm.desk.set_supply(storm.supply)
  deadline = storm.desk.board.now + 3s
  chatter = pick(edit storm.rng, [0.0, 0.02, 0.9])
  while storm.desk.dock.supply != storm.supply {
    if storm.rng.chance(chatter) {
      storm.desk.board.change_levels(storm.rng.below(storm.ports.size), some_levels(edit storm.rng))
    }

    storm.poll(5ms)
    expect storm.desk.board.now < deadline
  }
}
