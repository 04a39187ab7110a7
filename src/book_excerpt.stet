// The part of the book that an answer can affect, so that a forecast needn't rework the rest.
part of book

// A book of just what's linked to this hold on these days. Confirming or releasing them has the
// same effects there as in this one, and so has time, on what it keeps. It's only for trying those,
// since the days and holds that it leaves out look free. An answer there has to name its days.
pub fn Book.excerpt(self, name: Name, days: Days) -> Book {
  calendar = @calendar.only(@reach(name, days))
  var holds = Map<Name, Entry>()
  if @holds.get(name) is some(own) { holds[name] = own }  // It may have none of these days.
  reached = calendar.days().dates
  for at, day in reached {
    invariant every known, entry in holds { identical(@holds.get(known), some(entry)) }
    invariant every done in reached[..at] {
      (every place in calendar.on(done).places { holds.has(place.hold.name) })
        and every place in calendar.on(done).standby { holds.has(place.hold.name) }
    }

    spec so_far = holds
    places = calendar.on(day).places + calendar.on(day).standby
    for place_at, place in places {
      invariant every known, entry in holds { identical(@holds.get(known), some(entry)) }
      invariant every known, _ in so_far { holds.has(known) }
      invariant every done in places[..place_at] { holds.has(done.hold.name) }

      holds[place.hold.name] = @holds[place.hold.name]
    }
  }

  challenges = @challenges.filter(running => {
    running.remaining.dates.any(day => calendar.on(day).has(running.hold))
  })

  Book { rules: @rules, now: @now, calendar, challenges, holds, is_excerpt: true }
}

// The holds that an answer can affect on each day. A change to one reaches its rivals on that day,
// and the other days of its challenge, which a win would bind it to. Each link goes both ways.
fn Book.reach(self, name: Name, days: Days) -> Map<Date, Set<Name>> {
  var reached = Map<Date, Set<Name>>(), followed = Set<Int>()
  var pending = days.dates.map(day => (copy name, day))
  while pending.pop() is some((hold, day)) {
    if not reached.get_or_insert(day, Set()).add(hold) { continue }
    for rival in @calendar.on(day).rivals_of(hold) { pending.push((rival, day)) }
    for at, running in @challenges {
      if running.hold == hold and running.remaining.has(day) and followed.add(at) {
        for other in running.remaining.dates { pending.push((hold, other)) }
      }
    }
  }

  reached
}
