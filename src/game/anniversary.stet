// When the anniversaries fall.
import /share/limits { max_interval, max_years, min_interval }
import ./bracelet { Bracelet }

pub type Interval = Int where min_interval <= it <= max_interval, "Choose from 3 to 10 years."

// Whether the next year would be an anniversary, if it were begun now.
pub fn is_due(bracelet: Bracelet) -> Bool {
  bracelet.anniversary_interval is some(interval) and (bracelet.past_years.size + 1) % interval == 0
}

// The first anniversary among the years that haven't begun, unless the bracelet is full by then.
pub fn next_due(bracelet: Bracelet) -> Int? {
  interval = try bracelet.anniversary_interval
  begun = bracelet.past_years.size + if bracelet.this_year is none { 0 } else { 1 }
  due = (begun / interval + 1) * interval
  if due <= max_years { due } else { none }
}
