// Where holds stand after something has moved them.
import json { Json }
import time { Date }
import ./days { Days }
import ./line { Line, Status }
import ./studio { Name }

// Where a hold stands on some days. With no standing, it's on standby or else out.
pub data Change { hold: Name, days: Days, standing: Standing?, standby: Bool = false }

pub Change is Json { omits_defaults = true }

// The first hold has rank 1. A hold on several stages has the worst of its ranks on them.
pub data Standing { status: Status, rank: Int }

// The same for one day.
pub data Position { hold: Name, standing: Standing?, standby: Bool }

pub fn position_in(line: Line, name: Name) -> Position {
  Position { hold: name, standing: standing_in(line, name), standby: line.is_on_standby(name) }
}

// Makes one change of the days that have the same position, in the order that the map has them.
pub fn gather(moved: Map<Position, List<Date>>) -> List<Change> {
  moved.map((now, dates) => {
    Change { hold: now.hold, days: Days.of(dates), standing: now.standing, standby: now.standby }
  })
}

fn standing_in(line: Line, name: Name) -> Standing? {
  at = try line.position(name)
  ahead = line.places[at].hold.stages.map(stage => {
    line.places[..at].count(place => place.hold.stages.has(stage))
  })

  rank = 1 + (ahead.max() else panic("a hold has a stage"))
  Standing { status: line.places[at].status, rank }
}
