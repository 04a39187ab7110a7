import time { Date }
import ./helpers { book_of, challenge, confirm, hold, in_march, release }
import ./histories { Trial }
import ./model { all_days }
import ./days { Days }

test "a commitment isn't said to be challenging for days that it has already lost or won" {
  book = book_of([
    hold("a", "A", [1, 2, 3]),
    hold("both", "A B", [1, 2, 3]),
    hold("c", "B", [1, 2, 3]),
    challenge("c"),
    confirm("both"),
    confirm("a", [1]),
    release("a", [2]),
  ])
  expect challenge_line(book.challenges[1])
    == "both is challenging for 2027-03-03, and has committed to any day that it wins"
}

test "a hold's commitments are reported for just the days that the model has as undecided" {
  set_time_limit(120s)
  var trial = Trial(each(0..1000), cancellations: each(false, true))
  for _ in 0..60 {
    trial.take_random_step()
    model = trial.model
    for name, _ in model.needs {
      undecided = all_days.filter(day => {
        model.promised.has((name, day)) and not model.booked.has((name, day))
      })

      own = trial.book.challenges.filter(one => one.hold == name and one.kind is :passed_on)
      expect own.flat_map(printed_days).sorted() == in_march(undecided).dates
      expect own.flat_map(running => running.remaining.dates).sorted() == in_march(undecided).dates
    }
  }
}

fn printed_days(running: Challenge) -> List<Date> {
  line = challenge_line(running)
  (text, _) = line.trim_prefix("{running.hold} is challenging for ").cut_text(", and ")
  days = Days.read(text) else panic("the line has no days")
  copy days.dates
}
