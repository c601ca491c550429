# Reviews

## 2027-01-07, of 2e56d0c
Three bugs, all open. None breaks SPEC.md's rules about the supply, agreement or discharging.

I tried these through a caller on the simulated board, and found nothing wrong:
- README's two programs, from another project.
- 30,000 random docks of 2 to 7 ports, with uneven lists, tied and extreme priorities, guarantees, replugs and changes of supply. A third had faults, and a third had devices that take part of their offers. All settled, and those whose devices take their offers in full matched the model and a newly made dock, unless a voltage had been given up.
- 16 and 1,000 laptops, with a change of supply before every poll. Both calls together averaged at most 9 µs and 3 ms.

Below, docks have the default timing and a poll every 5 ms. Ports and cables carry 20 V at 5000 mA, and the laptop and the phone are those of tests/desk.tests.

### Bugs
**1. One device can keep a guaranteed port off, or hold the supply above a lower figure, by changing its list.** It takes lists that are timed to the negotiation, so the device would be hostile, and not just unlucky. Every device here is `:cooperative`, and no port is faulty.

*Input.* A 200 W dock has priorities 1, 0 and 2, and a guarantee of 45 W on port 2. Laptops on ports 0 and 1 have 100 W each. Number the next polls `p` from 0, with `k = p / 9`. Before a poll, port 0 calls `change_levels` with only 20 V, at up to:
- `4999 - k % 2` mA, when `p % 9 == 0`
- `4876 + k % 2` mA, when `p % 9 == 2`

Before poll 200, a laptop is plugged into port 2.

*Right answer.* Port 2 starts, and has at least its 45 W within seconds. NOTES.md says that every device gets its floor first, that a lent guarantee is taken back, and in rule 9 that whatever a device sends, it keeps power that's wanted back through two offers at most. It lets a changing list push a neighbor only as far as its floor.

*What it did.* An hour later it read `port 2: no power: it's waiting for another port to give power back`. Ports 0 and 1 had each had about 80,000 offers, and still had 99.98 W. Nobody was cut off.

*The same with the supply.* Leave out port 2, use `4999 - k` and `1001 + k` mA, and call `set_supply(120_000)` before poll 2. README said that the supply is down within 3 s, however the devices answer. After 3 s the report began `197.36 W of 197.36 W promised`, and it took 90 s and 2,000 offers to each port to reach 120 W. With a device that takes 400 ms over each request, and paces its lists to match, it took 15 minutes. That's a hot dock that can't cool down.

**2. A device is never asked for its levels again while the supply changes every 10 s or faster,** as it might under thermal control.

*Input.* A laptop has 65 W, alone on a 65 W dock. Its controller is dead for 100 ms. While the port is cut off, the device's list becomes the phone's, and it misses the one question after the restart. From then on it answers every question, and requests in full any offer that's on its list. The supply alternates between 60 W and 65 W every 5 s.

*Right answer.* It's asked within about 10 s, and gets 27 W, as it does on a steady supply. NOTES.md says that a device that doesn't list its levels after a fault, or that ignores an offer of more, is asked every 10 s until it lists them.

*What it did.* In ten minutes it sent 120 offers from the old list, and no question. The line read `port 0: 2.5 W (5 V at 500 mA), but it can use 100 W: the dock's supply is only 65 W; the device didn't take up an offer`. A change every 10 s does the same.

*A shorter case.* An `:indecisive` laptop on that dock is asked 58 times in ten minutes if the supply is steady, and only at attachment if it alternates.

**3. A small device that's left on a voltage which it can't use gets no reason.**

*Input.* A device that lists only 12 V at up to 200 mA is alone on a 100 W dock. Either its cable carries only 5 V, or its port has `:sags(9000)`, so that 12 V is given up.

*Right answer.* Its line names the cable or the failed voltage, by rule 7. It has none of its levels, and `Status.reasons` is meant to be empty only if the device has all that it wants.

*What it did.* Both read `port 0: 2.5 W (5 V at 500 mA)`, as if all were well.

### For the owner to decide
I saw each of these. They follow README.md or NOTES.md, but could hurt a user.
- **`dock.supply` can say that it's safe to take power away when it isn't.** A controller died with its output at 100 W, the driver restarted, and the supply was lowered from 200 W to 65 W. When the other laptop was unplugged, the report went from `2.5 W of 102.5 W promised` to `0 W of 65 W promised`, with that output still on.
- **A faulty port holds the supply up for good.** Without the restart, that dock was still at 102.5 W after ten minutes. README's loop `while dock.supply > dock.target_supply` has no time limit, and callers will copy it.
- **Changes of supply use up the 32 tries.** A lone laptop that requests at most 2250 mA had 40 changes, a second apart, between 95 W and 100 W. The supply then dipped to 25 W for a second, and came back to 90 W. It sat on 2.5 W for 150 s, with the rest unused, and its line blamed the device.
- **A used second chance never expires.** A laptop missed an offer of less that crossed its list, and the supply went back up. An hour later one more crossing cut it off, with no second offer.
- **Unplugging one laptop while lowering the supply interrupts the other.** Two had 100 W each on 200 W. One left as the supply went to 100 W, and the other was sent down to 2.5 W while the empty port drained, and then back to 100 W.
- **A clock that goes back suspends the deadlines.** With `now` set back an hour during an offer of less, a `:stubborn` laptop still had its 100 W ten minutes later.
- **Three that the owner has settled still apply.** A request that was queued before its offer raised a port to 20 V. One controller that's dead at startup kept a 100 W dock off. A port that read 22 V kept its 5000 mA, which is 110 W of a 100 W supply.

### What's called proved
- **The claims about which level is offered don't cover every way to make an offer.** In a copy, I had `receive_levels` offer the starting level to any steady device that has more. That takes a device below its floor, and `stet prove` still passed. So "no new offer of less than its floor", "the most powerful level" and "no offer at a voltage that has been given up" are proved only of the level that the dock chooses.
- "No poll ends with a port that's ready … unless the device has passed that offer up" said too much. The laptop that had used its 32 tries had never passed up 90 W.
- The limit of two offers starts again after any completed change, however small, and waiting for another port's power has no deadline. Bug 1 breaks no claim.

## 2027-01-07, of 20c2343
Three more bugs, all open, and numbered on from those above. None breaks SPEC.md's rules about the supply, agreement or discharging.

The last review tried faults, and devices that take part of their offers, apart. I tried them together, through a caller with its own `Controller` around the simulated board:
- Over a million random docks of 2 to 5 ports, with and without a dead controller. Their devices took up to 400 ms to answer, and rounded, capped or halved their requests. Apart from bugs 4 and 5, they settled, and no healthy port was cut off.
- Stray readings, and the report at each poll during a short fault. That found bug 6.
- A negative clock, a clock at 200 years, tiny and huge timings, and a dock with no ports. Nothing was wrong.

The docks, the laptop and the phone below are as in the last review. All ports have equal priority unless it says otherwise.

### Bugs
**4. With one dead controller, a dock may never settle, and switches a phone between 9 V and 5 V 18 times a second.** No device here is hostile. Two of them just draw less than they list.

*Input.* A 145 W dock has three ports, with guarantees of 60 W on port 1 and 15 W on port 2. These happen a second apart, and then nothing changes:
1. A laptop is plugged into port 0, and gets 100 W.
2. Port 0's controller goes `:dead`.
3. A laptop with `request_limit: 1500` is plugged into port 1.
4. A phone with `request_limit: 2500` is plugged into port 2.

*Right answer.* The offers stop, as they do after 24 s if step 2 is left out. Rule 12 in NOTES.md and the ticket say that every dock settles, and unlike rules 11 and 13, they make no exception for a fault.

*What it did.* The phone had 22.5 W until 23 s. From then on it got an offer every 55 ms, of 5 V at 3000 mA and 9 V at 2500 mA in turn, and its output followed each one. That was 65,090 offers in an hour, and it stopped only when the controller was mended. Port 1 got no offer in that time, so nobody gained by it.

*A slower case.* A 165 W dock has guarantees of 60, 60, 15 and 15 W. A laptop on port 2 has 100 W, and at 3 s a phone with `request_limit: 2750` is plugged into port 3. At 15 s port 2 goes `:dead`. At 27 s port 0 gets a device that lists only 20 V at up to 5000 mA, with `request_limit: 1750`. Two hours later there were still six offers every 160 s, which took the phone from 24.75 W down to 5 W and back. Without the fault, the last offer is at 27.3 s.

**5. After a change of supply, a waiting device is sent the same offer hundreds of times.** No port is faulty.

*Input.* An 80 W dock has guarantees of 15 W and 60 W. A `:modest` laptop is plugged into port 0, and 3 s later a cooperative one into port 1. At 6 s they have 1.25 W and 77.5 W, and the supply is changed to 90 W.

*Right answer.* Port 0 gets no offer until its wait ends. It has already answered an offer of the starting level, and it's left the same 2.5 W before and after the change. NOTES.md says that a device that requests less than it's offered keeps that, and gets a new offer when its share changes or it lists its levels again. Even if offers were due, rule 12 stops them after 32 are taken in part.

*What it did.* It offered port 0 `5 V at 500 mA` every 45 ms, 381 times in 17 s, until the wait ended. The laptop took 250 mA each time, and its line ended `a new level is being negotiated`. In random docks with longer waits, this went on for up to 157 s.

**6. Around a short fault of a controller, the status briefly blames something else.** README.md says that a status gives no reason that's untrue. Both cases are slight, and start with a laptop that has 65 W on a 65 W dock of one port.

*Input.* The supply goes to 100 W just as the controller goes `:dead`.

*Right answer.* Until the port counts as silent, its line says that a level is being negotiated, or names the controller. There's no other port, and the power is free.

*What it did.* At 5 ms, and still at 40 ms, the line ended `it's waiting for another port to give power back`.

*Another case.* The controller is `:deaf` for 200 ms instead, so the laptop never hears the offer of 100 W. NOTES.md says that the status then blames the controller, and not the device. It did so for 10 s. But once the device was asked for its levels, the line read `the device didn't take up an offer` until the list came. That's one poll on the simulated board, and 400 ms for a device that takes that long.

### For the owner to decide
I saw each of these. They follow README.md or NOTES.md, or neither rules them out, but they could hurt a user.
- **A port that puts 20 V on a phone is switched on again without end.** Its socket read 20 V whenever it was set to the starting level. It was cut off each time, and switched on 592 times in ten minutes, since the starting level is always tried again.
- **One stray reading costs a voltage until the plug is pulled.** A single reading of 0 mV left a laptop on 45 W an hour later. A second one then left it on 2.5 W.
- **Rounding a request down counts as passing up the offer.** On a 65 W dock, a laptop with the top priority and a 45 W guarantee rounded its requests down to 50 mA, and listed its levels every 5 s. That kept it in a wait of 160 s. After its controller was out for 100 ms, it sat on 2.5 W for over 150 s, while a laptop of lower priority had 62.5 W.
- **The discharge has no margin for noise.** A phone replaced a laptop, and just after the socket had drained to 800 mV, one reading was 801 mV. The phone started a second late, and read `it was cut off because the voltage was wrong`, though it had never had power.
