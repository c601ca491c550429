// Negotiates voltage and current with everything that's plugged into a dock.

pub module
