// Who owes an answer, and what each answer would lead to. An answer is tried on a copy of the book,
// so a forecast follows the same rules as the real thing.
import time { Date }
import ./book { Book }
import ./challenge { Verdict }
import ./days { Days, WallTime }
import ./events { Action, Refusal }
import ./line { Line, Status }
import ./studio { Name }

// `hold` has to confirm or release `days` by `due`.
pub data Deadline { hold: Name, days: Days, due: WallTime, challenger: Name }

pub type Outcome = accepted(Effects) | refused(Refusal)

pub data Effects { changes: List<Change>, verdicts: List<Verdict>, new_deadlines: List<Deadline> }

// Where a hold would stand on some days. With no standing, it would be out of the line.
pub data Change { hold: Name, days: Days, standing: Standing? }

// The first hold has rank 1. A hold on several stages has the worst of its ranks on them.
pub data Standing { status: Status, rank: Int }

// The running deadlines, soonest first. If several challenges ask a hold for the same day, that day
// is only listed under the soonest.
pub fn deadlines(book: Book) -> List<Deadline> {
  var found = List<Deadline>(), listed = Set<(Name, Date)>()
  for challenge in book.challenges.sorted_by(running => running.deadline) {
    var owed = Map<Name, List<Date>>()
    for day in challenge.remaining.dates {
      for hold in book.calendar.on(day).undecided_ahead_of(challenge.hold) {
        if listed.add((hold, day)) { owed.get_or_insert(hold, []).push(day) }
      }
    }

    for hold, dates in owed {
      days = Days.of(dates)
      found.push(Deadline { hold, days, due: challenge.deadline, challenger: challenge.hold })
    }
  }

  found
}

// What would happen if this action were taken now.
pub fn of_action(book: Book, action: Action) -> Outcome {
  var after = copy book
  after.apply(action) catch refusal { return :refused(refusal) }
  :accepted(effects(book, after))
}

// What would happen if this deadline passed with no word from anybody.
pub fn of_silence(book: Book, deadline: Deadline) -> Effects {
  just_late = deadline.due.date.at(deadline.due.time) + 1ms
  var after = copy book
  after.advance_to(WallTime { date: time.date(just_late), time: time.time_of_day(just_late) })
  effects(book, after)
}

fn effects(before: Book, after: Book) -> Effects {
  Effects {
    changes: changes(before, after),
    verdicts: copy after.verdicts[before.verdicts.size..],
    new_deadlines: new_deadlines(before, after),
  }
}

// This goes day by day, since a challenger that leaves can regroup days that were already owed.
fn new_deadlines(before: Book, after: Book) -> List<Deadline> {
  var known = Map<(Name, Date), WallTime>()
  for deadline in deadlines(before) {
    for day in deadline.days.dates { known[(deadline.hold, day)] = deadline.due }
  }

  deadlines(after).filter_map(deadline => {
    days = deadline.days.filter(day => known.get((deadline.hold, day)) != deadline.due)
    if days.is_empty() { none } else { Deadline { ..deadline, days } }
  })
}

fn changes(before: Book, after: Book) -> List<Change> {
  var changed = Map<(Name, Standing?), List<Date>>()
  for day in Days.of(before.calendar.days().dates + after.calendar.days().dates).dates {
    was = before.calendar.on(day)
    now = after.calendar.on(day)
    if was.places == now.places { continue }
    for name in Set.of((was.places + now.places).map(place => place.hold.name)) {
      new_standing = standing_in(now, name)
      if new_standing != standing_in(was, name) {
        changed.get_or_insert((name, new_standing), []).push(day)
      }
    }
  }

  changed.map(((hold, standing), dates) => Change { hold, days: Days.of(dates), standing })
}

fn standing_in(line: Line, name: Name) -> Standing? {
  at = try line.position(name)
  ahead = line.places[at].hold.stages.map(stage => {
    line.places[..at].count(place => place.hold.stages.has(stage))
  })

  rank = 1 + (ahead.max() else panic("a hold has a stage"))
  Standing { status: line.places[at].status, rank }
}
