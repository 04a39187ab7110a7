// Where holds stand after something has moved them.
import json { Json }
import time { Date }
import ./calendar { Calendar }
import ./days { Days }
import ./line { Line, Status }
import ./studio { Name }

// Where a hold stands on some days. With no standing, it's on standby or else out.
pub data Change { hold: Name, days: Days, standing: Standing?, standby: Bool = false }

pub Change is Json { omits_defaults = true }

// The first hold has rank 1. A hold on several stages has the worst of its ranks on them.
pub data Standing { status: Status, rank: Int }

// Says where each of these holds now stands on its day. A hold's days go together if they're alike,
// and the changes are in the order that they first come up.
pub fn gather(calendar: Calendar, moved: [(Name, Date)]) -> List<Change> {
  var changed = Map<(Name, Standing?, Bool), List<Date>>()
  for (name, day) in moved {
    line = calendar.on(day)
    changed.get_or_insert((name, standing_in(line, name), line.is_on_standby(name)), []).push(day)
  }

  changed.map(((hold, standing, standby), dates) => {
    Change { hold, days: Days.of(dates), standing, standby }
  })
}

pub fn standing_in(line: Line, name: Name) -> Standing? {
  at = try line.position(name)
  ahead = line.places[at].hold.stages.map(stage => {
    line.places[..at].count(place => place.hold.stages.has(stage))
  })

  rank = 1 + (ahead.max() else panic("a hold has a stage"))
  Standing { status: line.places[at].status, rank }
}
