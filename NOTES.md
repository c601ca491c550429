# Notes

## Rules that must always hold
1. The dock never promises more milliwatts than its supply provides, even while it renegotiates. Power is taken back from one device before it's offered to another. That counts an offer that may still be requested, and what a port may be supplying from before the driver started.
2. A port rises above 5 V only after the device that's plugged into it now has agreed to that voltage, by requesting the offer that's open. A request is good for one change.
3. An unplugged port is discharged before it makes another offer.
4. No device is offered more than its port or its cable can carry, or a voltage that isn't on its latest list, apart from the starting level.
5. No device or controller can keep the dock waiting: every step has a deadline.
6. Once things settle, and no device is waiting after an offer that it passed up, each device has the most that it can use of what's left by the shares of equal and higher priorities and the floors of the rest. So no device that takes its offers in full could move up a level on power that's unused.
7. When a device is charging slowly, the status report says why.
8. A port never starts rising to a voltage that its device's latest list leaves out, apart from the starting level.
9. Whatever a device sends, it keeps power that's wanted back through two offers at most.
10. A device that has at least its floor is never offered less than its floor, whatever happens on other ports.
11. Once things settle, with no faulty port, every device that takes its offers in full has at least its floor.
12. Every dock settles, faults or not. To that end, a device that has taken part of 32 offers in one wait, not counting the one that began it, gets no further offer of more until the wait ends or it lists its levels.
13. Once things settle, a dock with no faults, whose devices take their offers in full, has the same levels and report as one that was made with the latest figure that it accepted for its supply.
14. A change of supply never cuts off a device that takes its offers.
15. A port that has been cut three times for too high a starting voltage isn't switched on again for that plug.
16. The supply never falls to less than the ports hold, even if nothing is promised. It comes down to a lower figure only as power is given back.
17. No device can keep another from its floor. With the default timing, a poll every 5 ms and no faulty port, a newcomer that takes its offers has its floor, and a lower figure is reached, within 10 s, whatever the other devices send.
18. A device that's due to be asked for its levels every 10 s is asked, however many offers come between. Only a negotiation that's under way may delay the question.

## Other rules
- A running dock can be given a new figure for its supply between any two polls. One below the guarantees' total is refused, naming that total, and changes nothing. The latest that was accepted counts, and giving it again changes nothing.
- Giving a figure sends nothing and never waits. From the next poll, devices get to their shares of it by ordinary offers, and one that has its share gets none. An offer that's already open runs its course.
- The supply that a program reads, and that heads the report, is the latest figure at once if that covers what the ports hold, or is above the present supply. Otherwise it falls with what they still hold, and no promise grows until it's down to the figure. A new dock starts with the figure that it's given, and while the ports hold more than the supply, it doesn't fall at all.
- Devices keep their floors even if a faulty port then holds the supply above the figure, for as long as the fault lasts.
- A status gives its reasons by the latest figure at once. Until the next poll, a device that's about to get an offer reads as negotiating, and one that's about to start as connecting.
- A change of supply doesn't shorten a wait, renew the 32 tries, or bring back a voltage that was given up. A waiting device can still be offered what nobody else wants of the new supply.
- A port's guarantee counts as at least 2.5 W, which is the default, and at most its rating. A dock whose guarantees total more than its supply is refused, naming that total.
- A device's floor is its most powerful usable level within its port's guarantee, or else the starting level. A usable level is on its latest list, fits its port and cable, and isn't at a voltage that was given up.
- Every device gets its floor first. The rest of a guarantee, and all of an empty port's, is lent to the others, and is taken back by ordinary offers.
- Beyond the floors, priority is strict, and belongs to the port. So a laptop that can use the whole supply leaves a phone of lower priority on its floor.
- Within one priority, the outcome is as if the device with the least power, or the lower port in a tie, kept moving up to its next usable level. One whose move isn't covered stays where it is, and the others go on. Only the outcome is offered.
- If faulty or discharging ports hold so much that the floors don't all fit, a device that has its floor keeps it, even if a newcomer can't start. The others get 2.5 W, and then their best level within their floor that fits, by priority and then port number.
- Power that a device passes up goes to the others, even if it's guaranteed, and the dock then settles. A guarantee doesn't shorten a wait.
- Power is rationed once a device has waited 2.95 s for the power to start or to have its floor, or the supply has been above one figure for that long. It ends when that device has been offered its floor, or the supply is down to the latest figure.
- Those 2.95 s are twice the deadlines for a request, easing, a voltage change and a discharge. A gap between polls counts for at most a 64th of them, and no time counts while stuck ports leave too little for every device that's served.
- While power is rationed, a device whose share is beyond its guarantee is offered its floor, whatever its priority, and then reads as waiting for another port. That's an ordinary offer, so ignoring it can mean a cut, but taking part of it doesn't pass up the share.
- Changing a list starts no wait, so a device that keeps doing so can step a neighbor down to its floor each time. A device whose new list crosses an offer of more, and that doesn't request it, does wait.
- "Other ports leave only" gives the latest figure for the supply, less the shares of the other devices of equal or higher priority, the floors of the rest, and what faulty or discharging ports hold. If a device has usable levels but none fits that, the reasons about the supply are followed by the least that it needs.
- A port's state is at most 256 bytes. A poll doesn't allocate, and with 16 laptops it averages under 20 µs, however large the supply.
- A device that has started keeps its 2.5 W from a newcomer, whatever their priorities.
- A silent controller is taken to draw all that it might, even if that leaves the dock off. That's its promise, or its whole rating if it hasn't been seen discharged since the driver started.
- Messages count from when they're read, one on each poll, and have no sequence numbers. So a request that was queued before an offer went out, and names exactly that offer, is taken as its answer.
- Power is counted at the nominal voltage.
- A device that requests less than it's offered keeps that, and the rest goes to other ports. It gets a new offer of more when its share changes or it lists its levels again, as far as its wait allows. What devices of equal or lower priority pass up doesn't count as such a change, and if it has to give way meanwhile, it later gets back no more than it had kept.
- From its third cut for keeping power since the plug changed, a device that took part of an offer is held to that part through such a cut. Listing the same levels when it's asked earns it no new offer, but a changed or unasked list does.
- While the floors don't all fit, a device that has had its floor isn't given another try just because a request, its own or a neighbor's, took it above or below that floor.
- A device that ignores an offer of more is asked for its levels every 10 s until it lists them, even if it takes a later offer. The 10 s count from the first offer that lapsed, or the latest question that did. A list that was read while the offer was open counts. Each list earns it another offer, so one that always answers the question, and never the offer, goes on getting them.
- While a device waits after passing up an offer of more, its status says how it passed the offer up. An offer of power that nobody else wants counts like any other, so passing it up starts the wait again, doubled. A cut doesn't end the wait, and it doesn't run out while an offer is open.
- An offer counts as taken, in full or in part, when the request is read, even if the change then fails or is abandoned.
- A device that's waiting and drops its voltage from its list is offered its best level within the power that it has.
- Power that nobody else wants goes to the waiting devices by priority and then port number.
- In "other ports leave only", a floor counts for only as much of it as fits and hasn't been passed up.
- The list that earns a second offer of less may be any that's read after the first went out, even a repeat. If the power is no longer wanted by then, no offer is made, but the chance has been used.
- A request for no current, or for more than the offer, is rejected, and the offer stays open. A request for any other offer is ignored, and so is one that's read before its offer is sent.
- If a new list drops an offer that's open, or puts it below a floor that the device has, the offer isn't repeated, but it can still be requested until it lapses, and ignoring it counts as ignoring any other offer.
- A rise is abandoned if its voltage isn't on the latest list when the output is due to move. The device is told that it may draw what it had, and is then offered a level from its new list, with no wait. A fall, or a change of current alone, goes ahead.
- A rise has begun once the controller has acknowledged it. If the voltage is dropped while that command is unacknowledged, the port goes down to the starting level, without being cut off, and negotiates from there.
- A device is cut off if its second offer of less is abandoned, just as if that had lapsed.
- A device with no level that fits is left on the starting level, or is offered it.
- Of two levels that are equally powerful, the lower voltage is offered.
- A powered port is always promised at least 2.5 W, even if its device takes less.
- A voltage has arrived once it's within 5%, and needn't do so again for a change of current alone. One reading that's more than 10% off cuts the port, and that voltage isn't offered again until the plug changes. The starting level is tried again, unless rule 15 keeps the port off.
- A cut counts toward rule 15 if it's for a reading above 5.5 V while the port is starting or holding the starting level, and not while its output is moving to or from another level. Only a change of plug, or a new driver, clears the count. Once the port is discharged, its power goes to the others, guaranteed or not.
- A port is cut off if its controller goes 50 ms without answering a reading, or without acknowledging a change of output or the messages that go with one.
- If three changes in a row to one voltage each end in such a cut, that voltage is given up until the plug changes, and the status names it as a voltage that the port failed to hold. Each voltage has its own count, which only a completed change to it clears. A change runs from the device's request until it has been told that the level is ready, and a change of current alone is one too.
- A controller's silence counts from the first reading that it misses. Until 50 ms have passed, its port is described by the last reading, or as empty if there has been none.
- A port that's cut off keeps its share while it rests. If it then fails to start, all but 2.5 W goes to the other ports until it does.
- A device that doesn't list its levels after a fault is served by its old list, and is asked every 10 s until it does.
- A new driver switches every port off, so devices lose power for a moment when it restarts.
- An answer that's the next message when a late poll arrives still counts, even if its deadline has passed.
- If a controller didn't acknowledge the latest question or offer, the status blames it and not the device for the missing answer. The deadline has the same effect either way, including the wait.
- A status names every limit that rules out a level that's faster than the port can offer, and not only the tightest.
