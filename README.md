# dockpower
This package drives the port controllers of a desk dock that charges laptops and phones. It negotiates a voltage and a current with everything that's plugged in, divides a limited supply among the ports, and takes power back from one device before it promises it to another. Its report explains why a device is charging slowly.

The controllers and their protocol are invented. They resemble USB Power Delivery, but don't speak it.

## Running a dock
Add the package with `stet add PATH/TO/THIS/FOLDER desk/dockpower`. Then make a `Dock`, and poll it every few milliseconds. This program charges a laptop on a simulated board:

```stet
import desk/dockpower { Dock, PortConfig }
import desk/dockpower/controller { Controller }
import desk/dockpower/power { Currents, Levels, Rating }
import desk/dockpower/simulator { Board, Device }

fn step(edit dock: Dock, edit board: Board) {
  board.advance(5ms)
  now = board.now
  with Controller = edit board { dock.poll(now) }
}

fn main() {
  rating = Rating { voltage: :v20, milliamps: 5000 }
  var dock = Dock.new(65_000, [PortConfig { rating, priority: 1 }, PortConfig { rating }])

  var board = Board.new(65_000, 2)
  board.plug(0, Device { levels: Levels { v20: Currents { min: 1500, max: 5000 } } })

  for _ in 0..200 { step(edit dock, edit board) }
  Console.print(dock.report())
}
```
```text
65 W of 65 W promised
port 0: 65 W (20 V at 3250 mA), but it can use 100 W: the dock's supply is only 65 W
port 1: empty
```

Power is in milliwatts, and a *level* is a voltage with a current. For three devices and a fault, run `stet run demo/main.stet`.

| Call | What it does |
|-|-|
| `Dock.new(supply, ports, timing)` | It makes a dock, and fails if the ports' guarantees total more than the supply. You can leave out `timing`, whose deadlines are in timing.stet. |
| `dock.poll(now)` | It reads each controller once and takes the next step on each port. It never waits. |
| `dock.set_supply(supply)` | It gives a running dock a new supply. It fails, and changes nothing, if the guarantees total more. |
| `dock.supply`, `dock.target_supply` | These hold the power that the dock relies on now, and the latest figure that it accepted. |
| `dock.status(number)` | It returns a port's level, the level that its device wants, and the reasons for any gap. |
| `dock.report()` | It returns the same for every port, as text. |
| `dock.promised()` | It returns the power that's promised now. |

## Protecting your hardware
For a real board, provide the four operations of `Controller` in controller.stet.

- **The controller has to switch its output off by itself on an unplug,** and ignore commands for a plug that has gone. A plug can be pulled between any two calls.
- **Leave a margin in the supply.** Power is counted at the nominal voltage, and an output may be 10% high. For a supply that can deliver 100 W, give the dock 90 W or less.
- **Connect new power before you tell the dock, and keep old power until `dock.supply` has come down.** Devices have to be asked to give power back, so the dock can't protect an adapter that's pulled without warning.
- **Check `is_known` before you take a port to be empty.** It's false once a controller has gone 50 ms without answering, and that port may still be on.
- **Never let `now` go backward,** as a counter that wraps would. The deadlines would stop until the clock caught up.

A faulty port can keep `dock.supply` above a lower figure for as long as the fault lasts, even if nothing is promised. So give up after a time, and leave the power connected, as this addition to the program does:

```stet
// Returns whether it's now safe to take the rest of the power away.
fn lower_supply(edit dock: Dock, edit board: Board, supply: u32) -> Bool {
  dock.set_supply(supply)
  deadline = board.now + 15s
  while dock.supply > dock.target_supply {
    if board.now >= deadline { return false }
    step(edit dock, edit board)
  }

  true
}
```

## Who gets the power
A device starts on 2.5 W, which is 5 V at 500 mA, and lists the levels that it can use. The dock offers it one level at a time, and it requests some or all of that. A device that ignores an offer of less is cut off, and starts again after a second's rest.

Each device first gets its *floor*, which is its most powerful usable level within its port's `guarantee`, or else 2.5 W. The rest goes to the ports in order of priority, and equal priorities share evenly. Without guarantees, one laptop can leave everything else on 2.5 W. A port such as `PortConfig { rating, priority: 3, guarantee: 45_000 }` keeps some power for its device, and lends what isn't used. This is how a 100 W dock shares its supply among three such ports:

| Plugged in | Priority 3, guaranteed 45 W | Priority 2, guaranteed 30 W | Priority 1, guaranteed 15 W |
|-|-|-|-|
| A laptop | 100 W | | |
| A laptop and a phone | 85 W | | 15 W |
| Two laptops and a phone | 55 W | 30 W | 15 W |

**Make a guarantee large enough for the device's least level.** A laptop that needs 30 W gets nothing from a guarantee of 20 W.

A device *passes up* an offer if it ignores it or takes only part of it, and that power then goes to the others, even if it's guaranteed. If the offer was of more than it had, the device *backs off* for 10 s, which doubles each time up to 160 s. Meanwhile it's offered more only from power that no other device wants.

If a device has been kept from its floor for about 3 s, or the supply has stayed above a lower figure that long, power is *rationed*. Until that's put right, no device is offered more than its guarantee.

A port whose voltage is wrong is cut off, and that voltage is given up until the plug changes. The starting level is tried again, but a port that reads above 5.5 V on it three times is kept off until the plug changes.

## Known limits
- A device that wants under 2.5 W, at a voltage that it can't have, is given no reason in its status.
- Around a short fault of a controller, a status can briefly blame another port or the device.
- One dead controller can leave the whole dock without power, since its port is taken to draw all that it might.
- One stray reading gives up a voltage until the plug changes.
- A device that takes only part of its offers can sit on 2.5 W for minutes, beside unused power.
- Slow devices on a supply that keeps falling can start a ration, with no hostile device.
- A new driver forgets the count of overvoltages, so it starts a port that was kept off three more times.

## What's proved
These hold for any number of ports, any readings and messages, and any lost acknowledgments.

**The supply**
- The promises never total more than `dock.supply`. A port's promise covers each offer that may still be requested, and all that its output could deliver. Until a port has been seen discharged, its whole rating is held for it.
- `dock.supply` never falls to less than the ports hold. It's above the latest figure only as far as they hold more, and no promise grows while it stays there.
- A supply is refused just when the guarantees total more. Giving one sends nothing, and leaves each port's negotiation as it was.

**Each port**
- An output goes beyond the starting level only after the present plug has requested that much from the open offer, and a request is good for one change.
- At startup and after a change of plug, a port stays off and sends nothing until it has been measured at 0.8 V or less.
- No offer is more than the port or the cable can carry. Apart from the starting level, every offer is on the device's latest list, and no rise begins to a voltage that the list leaves out.
- After three readings above 5.5 V on the starting level, this driver doesn't switch the port on until the plug changes. Which steps count as being on that level is only tested.
- No step gets more than its own time, whatever a device sends. Once its controller has acknowledged two offers of less, a device gets no more of them until it completes a change or is cut off.

**The plan**

The dock plans a level for each device, counting any under 2.5 W as 2.5 W. That it offers just that level, and that the device comes to have it, are only tested.
- A device that has its floor is never planned less, even during a ration.
- Outside a ration, a device that hasn't passed up an offer is planned its best usable level within what's left by equal and higher priorities, and by the floors that are set aside for the rest. That's at least its own floor, unless a port that's empty, stuck, kept off or newly plugged holds power.
- A device that's backing off is planned more than it has only from power that's left once the others have been provided for.
- No poll ends with a port that's ready to start, or to offer its planned level, while the power for that is free.
- During a ration, no promise grows beyond its port's guarantee.

**The status and the poll**
- A device that has no power is given a reason. For one that has power, the reasons account for every level on its list that's more powerful than the one it has.
- A poll ends, and doesn't panic or allocate, as long as the controller doesn't. This is proved only for a poll in which all the controllers give the same answers.

The proofs are about the commands that the driver sends. They assume that readings are true, that an acknowledged command was carried out, that an earlier driver left no port above its rating, and that you heed the warnings above. A device's message counts from when the driver reads it.

## What's only tested
The tests run on the simulated board, which panics if a command breaks a rule about the supply, agreement, discharging, the cable or the device's list. They check these things:
- After random storms of plugs, bad devices, faults, lost messages and restarts, the dock ends up where a plain model says, with equal priorities sharing evenly.
- The offers come to an end beside a dead controller, and with devices that take only part of them. Power that's passed up goes to the others.
- With the default timing, a poll every 5 ms and no faulty port, a lower supply is reached, and a newcomer that takes its offers has its floor, within 10 s, whatever lists the other devices send.
- A change of supply cuts off no device that takes its offers.
- Back-offs, rations, repeated questions and rests start and end when they should, and no step gets too little time.
- A port is cut off when its voltage is wrong, its controller stops answering or its device keeps power, and the right voltages are given up.
- Floors that don't all fit go to the right devices.
- A status gives true reasons in the right words, apart from the known limits.
- The tables of voltages in power.stet are right, which the proofs rely on too.

A port's state fits in 256 bytes. In bench/main.stet, a poll of 16 laptops takes about 1 µs, or about 10 µs if the supply changes before each.

NOTES.md has the finer rules.
