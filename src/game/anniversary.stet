// When the anniversaries fall.
import /share/limits { max_interval, max_years, min_interval }
import ./bracelet { Bracelet }

pub type Interval = Int where min_interval <= it <= max_interval, "Choose from 3 to 10 years."

// Whether the next year would be an anniversary, if it were begun now.
pub fn is_due(bracelet: Bracelet) -> Bool {
  bracelet.anniversary_interval is some(interval) and (bracelet.past_years.size + 1) % interval == 0
}

// The first anniversary among the years that haven't begun, unless the bracelet is full by then.
pub fn next_due(bracelet: Bracelet) -> Int? {
  spec open_years = if bracelet.this_year is none { 0 } else { 1 }
  spec first = bracelet.past_years.size + open_years + 1
  claim if result is some(due) {
    bracelet.anniversary_interval is some(years)
      and due % years == 0
      and first <= due < first + years
      and due <= 100
  }

  claim if result is none and bracelet.anniversary_interval is some(years) {
    every number in first..=100 { number % years != 0 }
  }

  interval = try bracelet.anniversary_interval
  begun = bracelet.past_years.size + if bracelet.this_year is none { 0 } else { 1 }
  due = (begun / interval + 1) * interval
  if due <= max_years { due } else { none }
}
