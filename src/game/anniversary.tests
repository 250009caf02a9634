import ./year
import ../helpers/samples { sample_bracelet }

test "the next anniversary is the first multiple that hasn't begun, up to year 100" {
  (interval, finished, due) = each(
    (Interval(5), 0, some(5)),
    (5, 4, 5),
    (5, 5, 10),
    (3, 7, 9),
    (10, 99, 100),
    (10, 100, none),
    (7, 98, none),
  )
  var ours = sample_bracelet(years: finished)
  expect next_due(ours) is none
  ours.anniversary_interval = interval
  expect next_due(ours) == due
}

test "it's never the year that's open" {
  var ours = sample_bracelet(years: 4)
  _ = year.deal(edit ours, "seed", Moment.epoch())
  ours.anniversary_interval = 5
  expect next_due(ours) == 10
}
