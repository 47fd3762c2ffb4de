// Calendar days, and unbroken runs of them.
import time

// Counted from 1970-01-01. These are all the days that can be written, from the year 0000 to 9999.
pub type Day = distinct Int where -719_528 <= it <= 2_932_896

pub const earliest: Day = -719_528
pub const latest: Day = 2_932_896

pub Day is Shown {
  fn text(self) -> Text { "{time.Date.from_day_number(Int(self))}" }
}

pub Day is FromText {
  misfit = "must be a real day, written YYYY-MM-DD"

  fn read(text: Str) -> Day? { Day((try time.Date.parse(text)).day_number()) }
}

// Both ends count.
pub data Span { first: Day = earliest, last: Day = latest } where first <= last

pub fn Span.has(self, day: Day) -> Bool { @first <= day <= @last }

pub fn Span.overlap(self, other: Span) -> Span? {
  (first, last) = (max(@first, other.first), min(@last, other.last))
  if first <= last { Span { first, last } } else { none }
}

// A day of it to name in a message: one that the file gave, or the one next to that.
pub fn Span.sample(self) -> Day {
  claim @has(result)

  if @first == earliest { @last } else { @first }
}

// Writes `words` and then the days, as a heading has them. A span of all days adds nothing.
pub fn Span.appended_to(self, words: Str) -> Text {
  from = if @first == earliest { "" } else { " from {@first}" }
  until = if @last == latest { "" } else { " until {@last}" }
  "{words}{from}{until}"
}

// Reads "from DAY", "until DAY" or both, in that order.
pub fn Span.read(text: Str) -> Span? {
  (first, last) = match text.words().list() {
    ["from", start] => (try Day.read(start), latest)
    ["until", end] => (earliest, try Day.read(end))
    ["from", start, "until", end] => (try Day.read(start), try Day.read(end))
    else => return none
  }

  if first <= last { Span { first, last } } else { none }
}

// Ends a reason that depends on the day.
pub fn note(day: Day?) -> Text {
  if day is some(known) { " (on {known})" } else { " (no YYYY-MM-DD date)" }
}
