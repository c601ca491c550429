// Random docks on which everything happens at once. The simulator referees each command, and once
// the storm is over the dock has to settle where the model says.
import dockpower { Dock, PortConfig, SupplyTooSmall }
import random { Rng }
import ../controller { Controller }
import ../power { Currents, Level, Levels, Milliwatts, Rating, Voltage }
import ../simulator { Defect, Device, Manner }
import ./desk { Desk, laptop, offers, phone, port_rating }
import ./model

fn pick<T: Copy>(edit rng: Rng, choices: [T]) -> T { choices[rng.below(choices.size)] }

fn some_rating(edit rng: Rng) -> Rating {
  Rating {
    voltage: pick(edit rng, [Voltage.v5, :v12, :v20, :v20, :v48, :v48]),
    milliamps: pick(edit rng, [u16(500), 3000, 5000, 5000]),
  }
}

fn some_currents(edit rng: Rng) -> Currents {
  if rng.chance(0.6) { return Currents {} }
  Currents {
    min: pick(edit rng, [u16(0), 0, 1500, 3000]),
    max: pick(edit rng, [u16(100), 1500, 3000, 5001]),
  }
}

fn some_levels(edit rng: Rng) -> Levels {
  Levels {
    v5: some_currents(edit rng),
    v9: some_currents(edit rng),
    v12: some_currents(edit rng),
    v15: some_currents(edit rng),
    v20: some_currents(edit rng),
    v28: some_currents(edit rng),
    v36: some_currents(edit rng),
    v48: some_currents(edit rng),
  }
}

fn some_device(edit rng: Rng) -> Device {
  manner = if rng.chance(0.5) { Manner.cooperative } else { pick(edit rng, Manner.all) }
  Device { levels: some_levels(edit rng), cable: some_rating(edit rng), manner }
}

type Storm {
  rng: Rng,
  desk: Desk,
  supply: Milliwatts,  // the latest figure that the dock should have accepted
  ports: List<PortConfig>,
  devices: List<Device?>,
  had_bad_voltage: List<Bool>,
  may_have_taken_less: List<Bool>,
  cuts: List<Int>,  // since each device was plugged in
}

fn Storm.new(seed: Int) -> Storm {
  var rng = random.new(seed), ports = List<PortConfig>()
  supply = pick(edit rng, [u32(10_000), 30_000, 65_000, 100_001, 240_000])
  port_count = 2 + rng.below(3)
  var unclaimed = supply - 2500 * port_count
  for _ in 0..port_count {
    extra = pick(edit rng, [0, 0, rng.below(unclaimed + 1), unclaimed])
    unclaimed -= extra
    rating = some_rating(edit rng)
    ports.push(PortConfig { rating, priority: rng.below(3), guarantee: u32(2500 + extra) })
  }

  desk = Desk.of(supply, ports)
  devices = List<Device?>.filled(ports.size, none)
  no_port = List.filled(ports.size, false)
  cuts = List.filled(ports.size, 0)
  Storm {
    rng,
    desk,
    supply,
    ports,
    devices,
    cuts,
    had_bad_voltage: no_port,
    may_have_taken_less: no_port,
  }
}

fn Storm.disturb(edit self) {
  number = @rng.below(@ports.size)
  edit board = @desk.board
  match @rng.below(13) {
    0..=2 => {
      device = some_device(edit @rng)
      @devices[number] = device
      @may_have_taken_less[number] = device.manner is :modest
      @cuts[number] = 0
      board.plug(number, device)
    }
    3 => {
      @devices[number] = none
      board.unplug(number)
    }
    4..=5 => if edit @devices[number] is some(device) {
      device.levels = some_levels(edit @rng)
      board.change_levels(number, device.levels)
    }
    6 => if @devices[number] is not none {
      level = Level { voltage: pick(edit @rng, Voltage.all), milliamps: 3000 }
      board.say(number, :request(level, u16(@rng.below(4000))))
      @may_have_taken_less[number] = true
    }
    7 => {
      sag = Defect.sags(u16(@rng.below(25_000)))
      defect = pick(edit @rng, [
        sag,
        :overshoots,
        :dead,
        :deaf,
        :loses_acknowledgments,
        :refuses_to_drive,
        :refuses_voltage(pick(edit @rng, Voltage.all)),
        :welded,
      ])

      if defect is :sags(_) | :overshoots { @had_bad_voltage[number] = true }
      board.set_defect(number, defect)
    }
    8 => board.set_loss(pick(edit @rng, [0.0, 0.0, 0.1, 0.5]), @rng.below(1000))
    9 => @desk.dock = Dock.new(@supply, @ports)  // The driver restarts.
    else => board.set_defect(number, none)
  }
}

fn Storm.change_supply(edit self) {
  needed = @ports.sum(model.guarantee_of)
  supply = u32(needed + pick(edit @rng, [-1, 0, @rng.below(30_000), @rng.below(300_000)]))
  if supply < needed {
    expect @desk.set_supply(supply) fails SupplyTooSmall { .. }
  } else {
    @desk.set_supply(supply)
    @supply = supply
  }
}

fn Storm.poll(edit self, period: Duration) {
  had_power = List.filled_by(@ports.size, number => @desk.status(number).level is not none)
  sent = Controller.send.calls.size
  @desk.run(period, period)
  for offer in offers(sent) {
    status = @desk.status(offer.number)
    if status.level is some(level) and status.floor is some(floor) {
      expect offer.level.milliwatts() >= floor.milliwatts()
        or level.milliwatts() < floor.milliwatts()
    }
  }

  expect @desk.dock.promised() <= @desk.dock.supply
  for number, port in @ports {
    if @desk.board.output(number) is some(level) {
      expect level.voltage.volts <= port.rating.voltage.volts
      expect level.milliamps <= port.rating.milliamps
    }

    status = @desk.status(number)
    if had_power[number] and status.level is none { @cuts[number] += 1 }
    is_slow = (status.level?.milliwatts() else 0) < (status.wanted?.milliwatts() else 0)
    if is_slow or (status.is_attached and status.level is none) { expect status.reasons != [] }
  }
}

// Mends everything. A voltage that has failed is only tried again for a new plug, and a device that
// took less than it was offered has to ask for more. The dock has to see to any other by itself.
fn Storm.calm(edit self) {
  edit board = @desk.board
  board.set_loss(0.0)
  for number in 0..@ports.size {
    board.set_defect(number, none)
    device = @devices[number] else continue
    if @had_bad_voltage[number] or @cuts[number] >= 3 { board.plug(number, device) }
    board.change_manner(number, :cooperative)
    if @may_have_taken_less[number] { board.change_levels(number, device.levels) }
  }
}

// Whether a device is still paying for an offer that it passed up.
fn Storm.has_device_waiting(self) -> Bool {
  List
    .filled_by(@ports.size, number => @desk.status(number))
    .any(
      status => status.reasons.any(reason => reason is :no_request | :took_less | :not_delivered)
    )
}

test "no storm breaks a rule, and afterward each device has its share" (seed: u32) {
  set_time_limit(120s)
  var storm = Storm.new(seed)
  for _ in 0..40 {
    storm.disturb()
    while storm.rng.chance(0.2) { storm.change_supply() }
    period = pick(edit storm.rng, [1ms, 10ms, 10ms, 40ms, 700ms])
    for _ in 0..storm.rng.below(25) { storm.poll(period) }
  }

  storm.calm()
  storm.desk.run(16s, period: 40ms)
  if storm.has_device_waiting() { storm.desk.run(160s, period: 40ms) }

  expect storm.desk.dock.supply == storm.supply
  expected = model.settled_outputs(storm.supply, storm.ports, storm.devices)
  for _ in 0..20 {
    storm.poll(40ms)
    expect List.filled_by(expected.size, number => storm.desk.board.output(number)) == expected
    expect List.filled_by(expected.size, number => storm.desk.status(number).level) == expected
  }
}

test "changes of supply cut nobody off, and leave the dock as if it was made with the last" (
  seed: u32,
) {
  var storm = Storm.new(seed)
  devices = storm.ports.map(_ => Device { ..some_device(edit storm.rng), manner: :cooperative })
  for number, device in devices { storm.desk.board.plug(number, device) }
  storm.desk.run(10ms)
  discharges = Controller.discharge.calls.size
  for _ in 0..60 {
    storm.change_supply()
    period = pick(edit storm.rng, [1ms, 10ms, 10ms, 40ms, 700ms])
    for _ in 0..storm.rng.below(12) { storm.poll(period) }
  }

  storm.desk.run(1s)
  expect storm.desk.dock.supply == storm.supply
  storm.desk.run(1s)
  expect Controller.discharge.calls.size == discharges

  var fresh = Desk.of(storm.supply, storm.ports)
  for number, device in devices { fresh.board.plug(number, device) }
  fresh.run(2s)
  expect storm.desk.powers() == fresh.powers() and storm.desk.dock.report() == fresh.dock.report()
}

test "however the devices answer, the supply is down to a lower figure within three seconds" (
  seed: u32,
) {
  var storm = Storm.new(seed)
  storm.desk.set_supply(u32.max_value())
  for number in 0..storm.ports.size { storm.desk.board.plug(number, some_device(edit storm.rng)) }
  storm.desk.run(storm.rng.below(200) * 5ms)

  storm.desk.set_supply(storm.supply)
  deadline = storm.desk.board.now + 3s
  chatter = pick(edit storm.rng, [0.0, 0.02, 0.9])
  while storm.desk.dock.supply != storm.supply {
    if storm.rng.chance(chatter) {
      storm.desk.board.change_levels(storm.rng.below(storm.ports.size), some_levels(edit storm.rng))
    }

    storm.poll(5ms)
    expect storm.desk.board.now < deadline
  }
}

// A storm seldom lines up a restart, a change of levels and a lost question, so this does.
test "however a device's levels change around a fault, the dock finds out" (seed: u32) {
  var rng = random.new(seed), desk = Desk.new(100_000, [0]), device = laptop
  device.levels = some_levels(edit rng)
  desk.board.plug(0, device)
  desk.run(1s)

  // The device announces the change if it has power, but answers nothing until it wakes up.
  device.levels = some_levels(edit rng)
  desk.board.change_manner(0, :silent)
  changes_at = rng.below(100)
  fails_at = rng.below(50)
  for poll in 0..100 + rng.below(100) {
    desk.board.set_defect(0, if 0 <= poll - fails_at < 5 { :dead } else { none })
    if poll == changes_at {
      desk.board.change_levels(0, device.levels)
      desk.board.say(0, :levels(device.levels))
    }

    desk.run(20ms, period: 20ms)
  }

  desk.board.change_manner(0, :cooperative)
  desk.run(16s, period: 40ms)
  expected = model.settled_outputs(100_000, [PortConfig { rating: port_rating }], [device])
  expect desk.board.output(0) == expected[0]
}

// How far a change has come, as the board sees it.
type Stage = offered | accepted | moving

// The voltage that port 0 is changing to, if the change has come as far as `stage`.
fn change_at(desk: Desk, stage: Stage) -> Voltage? {
  // A port that's starting again has sent nothing since the change that was cut.
  if desk.status(0).level is none { return none }
  output = try desk.board.output(0)
  match (try Controller.send.calls.last()).args.message {
    :offer(level, _) if stage is :offered => level.voltage
    :accept(level) if stage is :accepted => level.voltage
    :accept(level) if stage is :moving and output.voltage == level.voltage => level.voltage
    else => none
  }
}

test "however changes to some voltages fail, each costs three cuts, and the best other is used" (
  seed: u32,
) {
  var rng = random.new(seed), desk = Desk.new(100_000, [0])
  device = Device { levels: some_levels(edit rng) }
  bad = [Voltage.v9, :v12, :v15, :v20].filter(_ => rng.chance(0.7))
  desk.board.plug(0, device)

  // Each change to a bad voltage fails in a way of its own, and the cut mends the controller.
  var cuts = List<Voltage>(), failing: Voltage? = none, stage = Stage.offered
  for _ in 0..2000 {
    desk.run(10ms, period: 10ms)
    if failing is some(voltage) {
      if desk.status(0).level is not none { continue }
      cuts.push(voltage)
      failing = none
      stage = pick(edit rng, Stage.all)
      desk.board.set_defect(0, none)
    } else if change_at(desk, stage) is some(voltage) and bad.has(voltage) {
      failing = voltage
      desk.board.set_defect(
        0,
        if stage is :offered {
          pick(edit rng, [Defect.deaf, :loses_acknowledgments, :refuses_to_drive])
        } else {
          pick(edit rng, [Defect.dead, :deaf, :loses_acknowledgments, :refuses_to_drive])
        },
      )
    }
  }

  for voltage in cuts { expect cuts.count(other => other == voltage) == 3 }
  expect desk.board.output(0)
    == model.best_level(device, PortConfig { rating: port_rating }, 100_000, except: bad)
}

// A port that has negotiated nothing is on the starting level.
fn power_on(desk: Desk, number: Size) -> Int {
  max(desk.board.contract(number)?.milliwatts() else 0, 2500)
}

test "whatever a device lists and passes up, it takes from its neighbor only between waits" (
  seed: u32,
) {
  var rng = random.new(seed)
  supply = pick(edit rng, [u32(30_000), 65_000, 100_000])
  var desk = Desk.new(supply, [2, 1])
  neighbor = Device { levels: some_levels(edit rng) }
  desk.board.plug(1, neighbor)
  levels = some_levels(edit rng)
  desk.board.plug(0, Device {
    levels,
    manner: pick(edit rng, [Manner.indecisive, :greedy, :modest]),
  })

  chance_of_list = pick(edit rng, [0.0, 0.005, 0.05, 0.3])

  // Port 0 never takes an offer in full, so each offer of more starts a wait.
  var wait = 10s, wait_ends = 0s, last_change = 0s
  for _ in 0..4000 {
    before = (power_on(desk, 0), power_on(desk, 1))
    old_offer = desk.board.offer(0)
    if rng.chance(chance_of_list) { desk.board.say(0, :levels(levels)) }
    desk.run(20ms, period: 20ms)
    now = desk.board.now
    if before != (power_on(desk, 0), power_on(desk, 1)) { last_change = now }
    if power_on(desk, 1) < before.1 { expect now >= wait_ends }

    // The neighbor soon has all that it can use of what port 0 hasn't taken.
    if now == last_change + 2s {
      best = model.best_level(neighbor, PortConfig { rating: port_rating }, supply - before.0)
      expect desk.board.output(1) == best
    }

    if desk.board.offer(0) is some(offer)
        and offer != old_offer
        and offer.level.milliwatts() > before.0 {
      wait_ends = now + wait
      wait = min(wait * 2, 160s)
    }
  }
}

// A dock on which port 0 has all that it can use and has just heard an offer of less, which it
// hasn't answered. Returns that offer too.
fn desk_with_offer_of_less(edit rng: Rng) -> (Desk, Level) {
  var desk = Desk.new(pick(edit rng, [u32(45_000), 60_000, 100_000]), [1, 2])
  desk.board.plug(0, laptop)
  desk.run(1s)
  desk.board.change_manner(0, :indecisive)
  desk.board.plug(1, phone)
  loop {
    desk.run(5ms)
    if desk.board.offer(0) is some(offer) { return (desk, offer.level) }
  }
}

test "whatever list crosses an offer of less, and however late the poll, nobody is cut off" (
  seed: u32,
) {
  var rng = random.new(seed), device = laptop
  (start, offer) = desk_with_offer_of_less(edit rng)
  var desk = take start
  desk.run(rng.below(100) * 5ms)
  if rng.chance(0.7) { device.levels = some_levels(edit rng) }
  for _ in 0..=rng.below(3) { desk.board.change_levels(0, device.levels) }
  if rng.chance(0.5) { desk.board.say(0, :request(offer, offer.milliamps)) }
  desk.board.change_manner(0, :cooperative)

  delay = pick(edit rng, [5ms, 300ms, 600ms, 5s])
  desk.run(delay, period: delay)
  expect desk.board.output(0) is not none and desk.count_cuts(0, 3s) == 0

  ports = [1, 2].map(priority => PortConfig { rating: port_rating, priority })
  expected = model.settled_outputs(desk.dock.supply, ports, [device, phone])
  expect [desk.board.output(0), desk.board.output(1)] == expected
}

test "whatever a device sends, power that's wanted back is free after two offers" (seed: u32) {
  var rng = random.new(seed)
  (start, _) = desk_with_offer_of_less(edit rng)
  var desk = take start, count = 1
  chatter = pick(edit rng, [0.02, 0.2, 0.9])
  deadline = desk.board.now + 1500ms
  while desk.status(0).promised == desk.dock.supply {
    old_offer = desk.board.offer(0)
    if rng.chance(chatter) { desk.board.change_levels(0, some_levels(edit rng)) }
    if old_offer is some(offer) and rng.chance(chatter) {
      desk.board.say(0, :request(offer.level, u16(rng.below(offer.level.milliamps + 2))))
    }

    desk.run(5ms)
    has_all_it_had = desk.status(0).promised == desk.dock.supply
    if has_all_it_had and desk.board.offer(0) is some(offer) and offer != old_offer { count += 1 }
    expect count <= 2 and desk.board.now < deadline
  }
}

test "whatever a port was doing, it's unknown from 50 ms of silence until the next answer" (
  seed: u32,
) {
  var rng = random.new(seed), desk = Desk.new(65_000, [0])
  var is_dead = rng.chance(0.3), first_miss: Duration? = none
  var was_discharged = not is_dead
  if was_discharged { desk.run(10ms) }
  for _ in 0..400 {
    if rng.chance(0.02) { desk.board.plug(0, pick(edit rng, [laptop, phone])) }
    if rng.chance(0.005) { desk.board.unplug(0) }
    if rng.chance(if is_dead { 0.1 } else { 0.02 }) { is_dead = not is_dead }
    desk.board.set_defect(0, if is_dead { :dead } else { none })
    period = pick(edit rng, [1ms, 5ms, 5ms, 10ms, 49ms, 50ms])
    desk.run(period, period)

    first_miss = if is_dead { first_miss else desk.board.now } else { none }
    line = "{desk.status(0)}"
    if first_miss is some(time) and desk.board.now - time >= 50ms {
      held = if was_discharged { desk.dock.promised() } else { 100_000 }
      ending = if held == 0 { "" } else { ", so {F64(held) / 1000.0} W is held for it" }
      expect line == "port 0: unknown: its controller doesn't answer{ending}"
    } else {
      expect not line.contains("unknown")
    }

    // It takes one more reading to see that the socket is discharged.
    if not is_dead and not was_discharged {
      desk.run(5ms)
      was_discharged = true
    }
  }
}
