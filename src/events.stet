// What a production can do, and why the studio may refuse it.
import format
import json { Json }
import time { Date }
import ./days { Days, WallTime }
import ./studio { Name }

// One line of a history, as in {"at": "2027-02-01T09:00", "do": "challenge", "hold": "pilot"}.
pub data Event { at: WallTime, action: format.Flat<Action> }

pub Event is Json
pub Action is Json { tag = :member("do") }

pub fn Event.new(at: WallTime, take action: Action) -> Event {
  Event { at, action: format.Flat(action) }
}

pub type Action =
  | hold(NewHold)         // Lines up for some days.
  | extend(NewDates)      // Lines up for more days.
  | shift(NewDates)       // Swaps the hold's days, from today on, for these.
  | confirm(Selection)    // Takes the days.
  | release(Selection)    // Gives them up.
  | challenge(Selection)  // Makes those ahead confirm or release them.
  | cancel(Selection)     // Gives up days that it has confirmed.
  | grant(Grant)          // Gives those whom it has challenged more time to answer.

pub data NewHold { hold: Name, production: Name, stages: Stages, days: Days }
pub data NewDates { hold: Name, days: Days }
pub data Grant { hold: Name, until: WallTime }

// With no `days`, this means each day from today on that the hold has yet to confirm. But once it
// has owed an answer, a confirmation or a release means just the days that it owes. Until then a
// release means its days on standby too. A cancellation means those that it has confirmed.
pub data Selection { hold: Name, days: Days? = none }

pub type Stages = List<Name> where not it.is_empty(), "needs a stage"

pub type Refusal =
  | name_in_use
  | unknown_hold
  | unknown_stage(Name)
  | no_days
  | past(Date)
  | too_far(Date)
  | taken(Date)
  | full(Name, Date)
  | held_twice(Name, Date)
  | not_held(Date)
  | not_first(Date)
  | binding(Date)
  | nobody_ahead
  | too_late(Date)
  | owes_answer(Date)
  | challenging(Date)
  | no_cancellations
  | not_confirmed(Date)
  | bound(Date)
  | nobody_owes
  | no_more_time
  | due_by_start(Date)
  | needs_days
  | waiting_behind(Name)
  | excerpt_needs_days

pub Refusal is Json

pub Refusal is Shown {
  fn text(self) -> Text {
    match self {
      :name_in_use => "there's already a hold of that name"
      :unknown_hold => "there's no hold of that name"
      :unknown_stage(stage) => "the studio has no stage {stage}"
      :no_days => "there are no days to act on"
      :past(day) => "{day} has passed"
      :too_far(day) => "{day} is too far ahead"
      :taken(day) => "another hold has confirmed {day}"
      :full(stage, day) => "stage {stage} has no room for another hold on {day}"
      :held_twice(stage, day) => "the production already holds stage {stage} on {day}"
      :not_held(day) => "it doesn't hold {day}"
      :not_first(day) => "it isn't first on {day}, so it has to challenge"
      :binding(day) => "it has confirmed {day}, which is final"
      :nobody_ahead => "there's nobody ahead of it to challenge"
      :too_late(day) => "those ahead of it wouldn't have time to answer before {day}"
      :owes_answer(day) => "it has been challenged for {day}, and has to confirm or release"
      :challenging(day) => "its own challenge for {day} is still running"
      :no_cancellations => "the studio allows no cancellations"
      :not_confirmed(day) => "it hasn't confirmed {day}"
      :bound(day) => "it's bound to take {day}"
      :nobody_owes => "nobody owes it an answer"
      :no_more_time => "that would give no more time"
      :due_by_start(day) => "answers are due by the start of {day}"
      :needs_days => "it owes no answer, so it has to name its days"
      :waiting_behind(hold) => "{hold} is waiting behind it, and has to grant the time first"
      :excerpt_needs_days => "an excerpt needs the days to be named"
    }
  }
}
