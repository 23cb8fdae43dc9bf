// Who has had the shared rite since the account began, and so who is next for it.
import ./lunar { Day }

// For each household, the days on which it has had the shared rite.
pub type SharedHistory { pub readonly days: List<List<Day>> }

pub fn SharedHistory.new(households: Size) -> SharedHistory {
  SharedHistory { days: List.filled(households, []) }
}

pub fn SharedHistory.record(edit self, place: Size, day: Day) {
  proved require place < @days.size

  @days[place].push(day)
}

// Returns the household whose last shared rite is longest ago. A tie goes to the earlier in `free`.
pub fn SharedHistory.next_among(self, free: [Size]) -> Size? {
  proved require every place in free { place < @days.size }
  claim never panics
  claim if result is some(place) { free.has(place) } else { free.size == 0 }

  free.min_by(place => recency(@days[place].last()))
}

// Never is longer ago than any day.
pub fn recency(day: Day?) -> Int { day else Int.min_value() }
