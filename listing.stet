// The levels that a device has listed, and when it's asked for them again.
import ./power { Levels, Voltage }

pub data Listing {
  // A device owes a list once its port has started, or it has ignored an offer. It's then asked at
  // this time, which no offer puts off.
  ask_at: Duration = 0s,
  is_owed: Bool = true,
  levels: Levels? = none,

  // Whether a question has gone unanswered, with no list or cut since.
  has_missed_question: Bool = false,
  has_listed_since_offer: Bool = false,
}

// Whether the latest list has any current at this voltage.
pub fn Listing.has_voltage(self, voltage: Voltage) -> Bool {
  currents = (@levels else return false).at(voltage)
  currents.max > 0 and currents.min <= currents.max
}

pub fn Listing.is_due_a_question(self, now: Duration) -> Bool { @is_owed and now >= @ask_at }

// Whether these levels answer a question, and are the same as before.
pub fn Listing.is_repeated_answer(self, levels: Levels) -> Bool { @is_owed and @levels == levels }

pub fn Listing.receive(edit self, levels: Levels) {
  @levels = levels
  @is_owed = false
  @has_missed_question = false
  @has_listed_since_offer = true
}

pub fn Listing.miss_question(edit self, ask_again_at: Duration) {
  @has_missed_question = true
  @ask_at = ask_again_at
}

// Has the device asked at this time, unless it owes a list already.
pub fn Listing.schedule_question(edit self, time: Duration) {
  if not @is_owed { @ask_at = time }
  @is_owed = true
}
