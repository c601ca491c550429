# dockpower
A driver for a dock's port controllers. It negotiates voltage and current with everything that's plugged in, and takes power back from one device before it promises it to another.
