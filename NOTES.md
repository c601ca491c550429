# Notes

## Rules that must always hold
1. The dock never promises more than its supply provides, and the supply never falls to less than the ports hold. Power is taken back from one device before it's offered to another. That counts an offer that may still be requested, and what a port may be supplying from before the driver started.
2. A port rises above 5 V only after the device that's plugged into it now has requested the offer that's open. A request is good for one change.
3. An unplugged port is discharged before it makes another offer.
4. No device is offered more than its port or its cable can carry. Apart from the starting level, it's offered only what's on its latest list, and its port never starts rising to a voltage which that list leaves out.
5. No device or controller can keep the dock waiting. Every step has a deadline, and a device keeps power that's wanted back through two offers at most.
6. A device that has its floor is never offered less. With no faulty port, one that takes its offers in full comes to have its floor, whatever the others send. With the default timing and a poll every 5 ms, a newcomer has it, and a lower figure for the supply is reached, within 10 s.
7. Every dock settles, faults or not. If no device is then backing off, each that takes its offers in full has the most that it can use of what's left by the shares of equal and higher priorities and the floors of the rest.
8. A change of supply never cuts off a device that takes its offers. A dock with no faults, whose devices take their offers in full, settles on the same levels and report as one that was made with its latest figure.
9. A port that has been cut three times for too high a starting voltage isn't switched on again for that plug by the same driver.
10. A device that's due to be asked for its levels is asked, however many offers come between. Only a negotiation that's under way may delay the question.
11. When a device is charging slowly, the status says why, apart from README.md's known limits.
12. A port's state is at most 256 bytes. A poll doesn't allocate, and with 16 laptops it averages under 20 µs, however large the supply.

## Other rules
Times are those of the default `Timing`.

### The supply
- A guarantee counts as at least 2.5 W, which is the default, and at most its port's rating. A refused supply names the guarantees' total.
- Only the latest figure counts, and giving it again changes nothing. It counts at once if it covers what the ports hold, or is above the present supply. A new dock starts with its figure, and the supply doesn't fall at all while the ports hold more than it.
- After a change of supply, an open offer runs its course, and a device that has its share gets no new one. Devices keep their floors even if a faulty port then holds the supply up.
- A powered port is promised at least 2.5 W, even if its device takes less. A silent port holds its promise, or its whole rating if it hasn't been seen discharged.

### Sharing
- A usable level is on the device's latest list, fits its port and cable, and isn't at a voltage that was given up. Of two that are equally powerful, the lower voltage is offered. A device with none that fits gets the starting level.
- Within one priority, it's as if the device with the least power, or the lower port in a tie, kept moving up from its floor to its next usable level. One whose move isn't covered stays where it is, and the others go on. Only the outcome is offered.
- If faulty or discharging ports hold so much that the floors don't all fit, a device keeps its floor or its 2.5 W if it has that, even if a newcomer of higher priority can't start. The others get 2.5 W, and then their best level within their floor that fits, by priority and then port number.
- A port that's cut off keeps its share while it rests. If it then fails to start, all but 2.5 W goes to the others until it does, and all of it if the port is kept off.
- A ration starts once a device has lacked the power to start or for its floor, or the supply has been above one figure, for 2.95 s, which is twice the deadlines for a request, easing, a voltage change and a discharge. A gap between polls counts for at most a 64th of that, and no time counts while stuck ports leave too little for every floor. It ends when that floor has been offered, or the supply is down to the latest figure.
- During a ration, a device whose share is beyond its guarantee is offered its floor, whatever its priority. Ignoring that can mean a cut, but taking part of it doesn't pass up the share.

### Offers and lists
- A request for no current, or for more than the offer, is rejected, and the offer stays open. One for any other offer, or that's read before its offer is sent, is ignored.
- One message is read on each poll, and messages have no sequence numbers. So a request that was queued early answers the offer that it names, and an answer that's next when a late poll arrives is in time.
- An offer that can't be delivered in 50 ms is treated as sent. If a new list drops an open offer, or puts it below a floor that the device has, it isn't repeated, but it can still be requested or ignored until it lapses.
- If an offer of less lapses, and any list has been read since it was sent, the device gets a second offer before it's cut off. An offer of less that's abandoned counts as one that lapsed so. The chance is used even if the power is no longer wanted, and is earned again only by a completed change or a restart.
- A rise is abandoned if its voltage is no longer listed when the output is due to move. The device may draw what it had, and is offered a level from its new list without backing off. If the command to rise was sent and not acknowledged, the port goes down to the starting level first. A fall, or a change of current alone, goes ahead.
- A device that doesn't list its levels when its port starts, or that ignores an offer of more with no list crossing it, is asked every 10 s until it lists them. The 10 s count from the first offer or the latest question that lapsed. After a fault, it's served by its old list meanwhile.

### Passing up an offer
- A device that passes up an offer gets another of more when its share changes or it lists its levels, as far as its back-off allows. So one that answers every question, and no offer, goes on getting them. If it has to give way meanwhile, it gets back no more than it had kept.
- Its share doesn't count as changed by what equal or lower priorities pass up, or by a request that moves a device across a floor that it has had while the floors don't all fit.
- An offer counts as taken, in full or in part, when the request is read, even if the change then fails.
- Taking an offer of more in full, or a change of plug, ends a back-off and its doubling. A list, a cut, a guarantee or a change of supply doesn't, and it doesn't run out while an offer is open. Changing a list starts none, so a device that keeps doing so can step a neighbor down to its floor each time.
- A device that's backing off keeps what it has, as far as its priority allows. If it drops its voltage from its list, it's offered its best level within that power.
- Power that nobody else wants goes to the devices that are backing off by priority and then port number, and passing it up starts the back-off again, doubled. After 32 offers that it took part of in one back-off, not counting the first, a device gets no more until that ends or it lists its levels.
- From its third cut for keeping power since the plug changed, a device that took part of an offer is held to that part through such a cut. Listing the same levels when it's asked then earns it no new offer, but a changed or unasked list does.

### Faults
- A new plug has to be still for 100 ms before it gets power. A port that doesn't drain in 650 ms is stuck, and its power goes to nobody else until it drains. A new driver switches every port off.
- A voltage has arrived once it's within 5%, and needn't do so again for a change of current alone. It's wrong if it hasn't arrived in 300 ms, or if one reading is more than 10% off, or above 0.8 V on a port that has drained.
- A high reading counts toward keeping a port off while it's starting or holding the starting level, and not while its output is moving to or from another.
- A port is cut off if its controller goes 50 ms without answering a reading, or without acknowledging a change of output or the messages that go with one.
- A voltage is given up if three changes to it in a row end in such a cut. Each voltage has its own count, which a completed change to it clears. A change runs from the request until the device is told that it's ready, and may be of the current alone.

### The status
- A status names every limit that rules out a faster level, and not only the tightest. If none of a device's usable levels fits, the reasons about the supply are followed by the least that it needs.
- "Other ports leave only" gives the latest figure, less the other shares of equal or higher priority, what faulty or discharging ports hold, and as much of the lower floors as fits and hasn't been passed up.
- The reasons go by a new figure at once. Until the next poll, a device that's about to get an offer reads as negotiating, and one that's about to start as connecting. One that a ration holds back reads as waiting for another port.
- While a device is backing off, its status says how it passed the offer up. If the latest question or offer wasn't acknowledged, it blames the controller, though the deadline has the same effect.
- A controller's 50 ms of silence count from the first reading that it misses. Until then, its port is described by the last reading, or as empty if there has been none. After that, its status describes no device, and its one reason gives the power that's held for it.
