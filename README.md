# dockpower
A driver for a dock's port controllers. It negotiates voltage and current with everything that's plugged in, divides a limited supply by guarantees and priorities, and takes power back from one device before it promises it to another. Its report says why a device is charging slowly.

The controllers and their protocol are invented. They resemble USB Power Delivery, but don't speak it.

## Using it
Add the package with `stet add PATH/TO/THIS/FOLDER desk/dockpower`. This program charges a laptop on a simulated board:

```stet
import desk/dockpower { Dock, PortConfig }
import desk/dockpower/controller { Controller }
import desk/dockpower/power { Currents, Levels, Rating }
import desk/dockpower/simulator { Board, Device }

fn main() {
  rating = Rating { voltage: :v20, milliamps: 5000 }
  var dock = Dock.new(65_000, [PortConfig { rating, priority: 1 }, PortConfig { rating }])

  var board = Board.new(65_000, 2)
  board.plug(0, Device { levels: Levels { v20: Currents { min: 1500, max: 5000 } } })

  for _ in 0..200 {
    board.advance(5ms)
    now = board.now
    with Controller = edit board { dock.poll(now) }
  }

  Console.print(dock.report())
}
```
```text
65 W of 65 W promised
port 0: 65 W (20 V at 3250 mA), but it can use 100 W: the dock's supply is only 65 W
port 1: empty
```

demo/main.stet goes further, with three devices and a fault. Build it with `stet build demo/main.stet -o tmp/demo`, and run `tmp/demo`.

| Call | What it does |
|-|-|
| `Dock.new(supply, ports, timing)` | Takes the supply in milliwatts, each port's rating, priority and guarantee, and optionally your own `Timing`. It fails if the guarantees total more than the supply. |
| `dock.poll(now)` | Reads each controller once, and takes the next step on each port. Call it every few milliseconds. It never waits. |
| `dock.set_supply(supply)` | Gives a running dock a new supply to share out. It fails, and changes nothing, if the guarantees total more. |
| `dock.supply`, `dock.target_supply` | Hold the milliwatts that the dock relies on now, and the latest figure that it accepted. |
| `dock.status(number)` | Returns a port's level, its floor, the level that its device wants, and the reasons for any gap, as values. |
| `dock.report()` | Returns the same for every port, as text. |
| `dock.promised()` | Returns the milliwatts that are promised now. |

**Leave a margin in the supply.** Power is counted at the nominal voltage, and an output may be 10% high, so the real load can be 10% more than is promised. For a supply that can deliver 100 W, give the dock 90 W or less.

If a controller goes 50 ms without answering a reading, its port's line is `port 1: unknown: its controller doesn't answer, so 100 W is held for it` until the next answer. Its status has `is_known` false and the one reason `:no_answer(milliwatts)`, and describes no device, so check `is_known` before you take a port to be empty.

For real hardware, provide the four operations of `Controller` in controller.stet: `read`, `discharge`, `drive` and `send`. A plug can be pulled between any two calls, so **the controller has to switch its output off by itself on an unplug, and ignore commands for a plug that has gone.**

## Letting every device charge
Without guarantees, a laptop on the highest priority can leave everything else on 2.5 W. This desk keeps some power for a second laptop and a phone:

```stet
rating = Rating { voltage: :v20, milliamps: 5000 }
var dock = Dock.new(100_000, [
  PortConfig { rating, priority: 3, guarantee: 45_000 },  // the owner's laptop
  PortConfig { rating, priority: 2, guarantee: 30_000 },  // a second laptop
  PortConfig { rating, priority: 1, guarantee: 15_000 },  // a phone
])
```

| Plugged in | Port 0 | Port 1 | Port 2 |
|-|-|-|-|
| The owner's laptop | 100 W | | |
| That and the phone | 85 W | | 15 W |
| All three | 55 W | 30 W | 15 W |
| The second laptop and the phone | | 85 W | 15 W |

A guarantee is in milliwatts. It counts as at least 2.5 W, which is the default, and at most the port's rating. Every device first gets its *floor*, which is its most powerful usable level within the guarantee, or else the starting level. A usable level is on its list, fits its port and cable, and isn't at a voltage that was given up. What a device doesn't use of a guarantee is lent to the others.

**Make a guarantee large enough for the device's least level.** A laptop that needs 30 W gets nothing from a guarantee of 20 W. Its line then ends `other ports leave only 2.5 W; it needs at least 30 W`, and its status has the reason `:needs_at_least(level)`.

Ports of equal priority share evenly, so two laptops on 100 W have 50 W each. It's as if the device with the least power, or the lower port in a tie, kept moving up from its floor to its next usable level, for as long as what's left covers that.

## Changing the supply
Call `set_supply` between any two polls. It sends nothing and never waits. From the next poll, devices get to their new shares by ordinary offers. This carries on from the first program:

```stet
fn step(edit dock: Dock, edit board: Board) {
  board.advance(5ms)
  now = board.now
  with Controller = edit board { dock.poll(now) }
}

fn borrow_an_adapter(edit dock: Dock, edit board: Board) {
  // Connect the power first, and then tell the dock.
  board.set_supply(100_000)
  dock.set_supply(100_000)
  for _ in 0..200 { step(edit dock, edit board) }
  Console.print(dock.report())  // 100 W of 100 W promised

  // Tell the dock first, and take the power away once it's no longer relied on.
  dock.set_supply(65_000)
  deadline = board.now + 15s
  while dock.supply > dock.target_supply {
    // A faulty port can hold the supply up for good, and then the power has to stay connected.
    if board.now >= deadline {
      Console.print("The adapter is still needed:\n{dock.report()}")
      return
    }

    step(edit dock, edit board)
  }

  board.set_supply(65_000)
  Console.print(dock.report())  // 65 W of 65 W promised
}
```

**Keep the old power available until `dock.supply` has come down.** A promise can't be taken back without asking. So if the ports hold more than the new figure, `dock.supply` and the report's first line give what they still hold, and fall as they give it back. The dock can't protect an adapter that's pulled without warning. A device that ignores its offer of less is cut off, as usual.

A faulty port can keep the supply above the figure for as long as the fault lasts, since the other devices keep their floors, so give up after a time, as above, and leave the power connected. That goes for a silent port that may still be on from before, even if nothing is promised.

A new dock starts with the figure that it's given, though each port counts as holding its whole rating until it's seen discharged. While the ports hold more than `dock.supply`, it doesn't fall at all. A figure above it always counts at once.

## How it works
| Step | What happens | Deadline | If that's missed |
|-|-|-|-|
| Discharge | At startup, and whenever the plug changes, the socket is drained to 0.8 V. | 650 ms | The port is stuck, and its power goes to nobody else until it drains. |
| Attachment | A plug that has been still for 100 ms gets the starting level, 5 V at 500 mA. The device is asked for its levels. | 500 ms | It stays on that level, and is asked again every 10 s. |
| Offer | Power is set aside, and one level is offered. | 50 ms to deliver it | It's treated as sent, in case it was. |
| Request | The device asks for some or all of the offer. | 500 ms | If the offer was of less than it has, the port is cut off, unless it earns a second offer. Otherwise it keeps what it had, and backs off. |
| Voltage change | The device has 25 ms to cut its draw. Then the voltage moves, and the device is told when it's ready. | 300 ms | The port is cut off, and that voltage is given up for this plug. |

Every device gets its floor, and the rest of the supply goes to each priority in turn. If a faulty or discharging port holds so much that the floors don't all fit, a device that has its floor keeps it, even if a newcomer can't start. The others get 2.5 W, and then as much of their floors as fits, by priority and then port number.

A device can keep every share moving by changing its list. So if a device has waited about 3 s for its floor, or the supply has stayed above a lower figure that long, power is *rationed*. Until that wait is over, no device is offered more than its guarantee, and one that has more is offered its floor. With the default timing, a poll every 5 ms and no faulty port, a newcomer that takes its offers has its floor, and a lower figure is reached, within 10 s.

A port that was cut off is discharged, rests for a second and starts again. A voltage is also given up if three changes to it in a row are cut because the controller didn't respond.

A port that reads above 5.5 V while it's starting, or holding the starting level, is started again only twice. After the third such cut it stays off until the plug changes, and its power goes to the others, guaranteed or not. Its status has the reason `:kept_off`, which reads `it's kept off because the voltage was too high`.

A new list can cross an offer. If it drops a voltage that the port hasn't begun rising to, the rise is abandoned, whatever was requested or accepted, and the device gets a level from the new list. If an offer of less lapses, and a list has been read since it was sent, the device gets one more offer, from its latest list, before it's cut off. An offer of less that's abandoned uses that chance too. The device earns it again only by completing a change, or when its port restarts.

A device that ignores an offer of more, or takes only part of one, backs off for 10 s, however often it lists its levels. Meanwhile it keeps what it has, as far as its priority allows, and is offered more only from power that no other device wants. Each further offer of more that it passes up doubles the wait, up to 160 s. Taking one in full, or a change of plug, ends the wait and the doubling. A guarantee doesn't shorten the wait, and what a device passes up goes to the others even if it's guaranteed.

A port's state is 256 bytes. In bench/main.stet, a poll averaged about 150 ns for 4 ports, under 1 µs for 16 and 50 µs for 1,000, including the simulated controllers. The shares are worked out only when the supply is changed, or on a poll in which a port has, which takes about 5 µs for 16 laptops of one priority, and several times that if they take only part of their offers.

## What's proved
These hold for any number of ports, any readings and messages, and any lost acknowledgments.

**The supply** (dockpower.stet and link.stet)
- A supply is refused, for a new dock or a running one, just when the guarantees total more. A refusal changes nothing, and nor does giving the latest figure again.
- After every poll and every change of supply, the ports' promises total no more than `dock.supply`.
- `dock.supply` never falls to less than the ports hold, and doesn't fall at all while they hold more. It's never below the latest accepted figure, and is above that only as far as the ports hold more. A poll never raises it, and no promise grows while it stays above the figure.
- `set_supply` sends nothing, ends, and doesn't panic or allocate. It leaves each port's level, step, wait and given-up voltages as they were.
- A port that hasn't been seen discharged since startup counts as supplying its whole rating, and nothing is promised unless it fits beside that.
- From then on, its promise covers each offer for as long as the device may request it, each level that the device was granted, and all that its output could deliver, even while a voltage is still falling.

**Each port** (link.stet, and dockpower.stet for the first)
- Each port that `Dock.new` was given has one record, with its own number, rating, priority and guarantee, and the records stay in order of priority. `status` answers for just those numbers.
- An output is set beyond the starting level only when the present plug has requested that voltage, and at least that current, in answer to the offer that was open, and has been told that it's accepted. A request is good for one change, and for none after a rejection, a new offer, a step down or a discharge.
- An output is never set to a higher voltage, beyond 5 V, that's missing from the latest list that the driver has read, unless the controller has already acknowledged that voltage.
- At startup, and once a reading shows that the plug has changed, the port isn't switched on and sends nothing until it has been switched off and measured at 0.8 V or less.
- Each reading above 5.5 V while a port is starting, or holding the starting level, is counted against its plug, and nothing else is. From the third, the port isn't switched on until the plug changes. Which steps count as holding that level is only tested (state.stet).
- No offer is more than the port or the cable is rated for. Each is either the starting level, or is on the latest list that the driver has read from the present plug.
- Once its controller has acknowledged two offers of less than a device has, the device is sent no more of them until it completes a change or is cut off. Any change counts, however little it gives back.

**Sharing** (dockpower.stet, allotment.stet, sharing.stet and state.stet)

These are about the dock's plan for the latest accepted supply. A device's *share* is the level that it's entitled to. Its *target* is the level that the dock means to offer it, which is its share unless it's backing off. Its *aim* is the level to offer now, which is its target unless power is rationed. That every offer is of the aim, and that the device comes to have it, are only tested. Any level under 2.5 W counts as 2.5 W.
- A device that has at least its floor has a target and an aim of at least its floor, whatever happens on other ports.
- Unless a port that's empty, stuck, kept off or newly plugged holds power, the share of every device that hasn't passed up an offer is at least its floor.
- Each device that's being served has a *budget*: the supply, less what those ports hold, the other shares of equal and higher priorities, and what's set aside for the floors of the rest. It's never less than the device's own share.
- If a device hasn't passed up an offer, its share is its most powerful usable level within its budget, and it couldn't have a better one on power that's in nobody's share.
- A device that's backing off has a share of no more than it has. If its target is more, the difference comes from what's left once every port has its share.
- A port that fails to start goes back to a share of 2.5 W.
- Apart from the starting level, an aim that's offered is never at a voltage that has been given up.
- No poll ends with a port that's ready to start, or to offer its aim, while the power for that is free.
- While power is rationed, no promise grows beyond its port's guarantee, and no poll leaves a device idle on more than that, if its controller is answering.

**Deadlines and reasons** (state.stet and status.stet)
- Each command, and each wait for a discharge, a list, a request or a voltage, gets no more than its own time. Nothing that a device sends extends it, and the first reading after its deadline ends it.
- A voltage that has arrived, and isn't being changed, is never treated as wrong while it's within 10%.
- The status of a device that has no power has a reason. If it has power, its reasons account for every more powerful level that it listed. A port that counts as silent gives only the power that's held for it.
- A poll ends, and doesn't panic or allocate, as long as the controller doesn't. This one is proved only for a poll in which all the controllers give the same answers (proved.stet).

### Where the proofs stop
- They don't say how soon power which is wanted back comes back.
- They're about the commands that the driver sends. They take it that readings are true, that an acknowledged command was carried out, and that the controller deals with an unplug as described above. `Evidence` in link.stet says what each call is taken to show.
- A device's message counts from when the driver reads it. So a list that's still in the controller's queue isn't yet the latest, and a request that was made early counts if it's read while the very offer that it names is open.
- Time is the `now` that each poll is given, which mustn't go backward. If it does, as a counter that wraps would, a step waits until the clock catches up. An offer's time runs from the poll that last sent it.
- Power is counted at the nominal voltage. What an earlier driver left on is taken to be within the port's rating.

## What's only tested
- That every poll reads every port, that a device comes to be served, that its list is remembered or asked for again, and that the steps add up to its getting its power. Random storms of plugs, bad devices, faults, lost messages, changes of supply and restarts of the driver have to settle where a plain model says.
- That every offer is of the device's aim, and so that a device which has its floor is never offered less.
- That changes of supply cut off no device that takes its offers, and leave the same levels and report as a dock that was made with the last figure.
- That with no faults, the default timing and a poll every 5 ms, the supply is down to a lower figure within 3 s. That's tried on random devices.
- That whatever lists the devices send, a newcomer has its floor and a lower figure is reached within 10 s, and when rationing starts and ends.
- The total that a refusal names.
- That equal priorities share evenly. The model makes the moves one at a time.
- Who gets how much of a floor when they don't all fit, and that an offer isn't repeated once a new list has put it below a floor that the device has.
- Who gets the power that a device passes up, when that device gets a new offer, and that the dock then settles, even beside a dead controller, or with devices that give nothing back.
- What follows a missed deadline, including who gets a second offer of less, that no step gets too little time, and the pauses for a new plug, after a fault and before a device is asked again.
- That a device which is due to be asked for its levels is asked, however many offers come between.
- That a device whose rise was abandoned stays on, and gets a level from its new list.
- When a port starts and stops counting as silent.
- When a device starts and stops backing off, and for how long.
- That a port is cut off if its voltage is wrong or its controller stops answering, which voltages are then given up, and that the power of a port that's kept off goes to the others.
- That a status gives no reason that's untrue, such as blaming a device for its controller's fault, that it names the least that a device needs, and the report's wording.
- The tables in power.stet that give each voltage its volts and its place in a list, which the claims rely on too.

In all of these, the simulator keeps its own account of the commands, and panics if one breaks a rule about the supply, agreement, discharging, the cable or the device's list. It's the only part of the package that's meant to panic.
