# Notes

## Open questions
- **Is priority strict?** SPEC.md doesn't say whether a device of low priority is owed a fair part. Here it's owed only the starting level (5 V at 500 mA), so a laptop that can use the whole supply leaves a phone on 2.5 W. Give the phone's port the higher priority, or the laptop's a lower rating, to avoid that.
- **Whose priority is it?** Here it belongs to the port, and the dock's owner sets it, so that a device can't promote itself.
- **What is a port drawing when its controller doesn't answer?** Here it's assumed to draw all that it was promised, or its whole rating if it hasn't been seen discharged since the driver started. So one dead controller can leave the other ports without power, which seemed better than overloading the supply.

## Rules that must always hold
1. The dock never promises more milliwatts than its supply provides, even while it renegotiates. Power is taken back from one device before it's offered to another.
2. A port rises above 5 V only after the device that's plugged into it now has agreed to that voltage.
3. An unplugged port is discharged before it makes another offer.
4. No device is offered more than its port or its cable can carry, or a voltage that it didn't list.
5. No device or controller can keep the dock waiting: every step has a deadline.
6. Once things settle, each device has the most that it can use of what higher priorities have left.
7. When a device is charging slowly, the status report says why.
