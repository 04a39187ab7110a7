// The holds that have lined up for one day, and those that are on standby for it.
//
// A day has one line for the whole studio, and a stage's order is the part of it that needs that
// stage. So two holds that share several stages are in the same order on all of them, and can never
// each be ahead of the other.
import ./studio { Name, Positive }

// A production's request for some stages, which it needs together.
pub data Hold { name: Name, production: Name, stages: List<Name> }

pub type Status =
  | tentative
  | committed  // Has promised to take the day, as soon as nobody is ahead of it.
  | confirmed
  | standby  // Isn't in line, but may come back after a cancellation.

pub data Place {
  hold: Frozen<Hold>,
  status: Status,
  turn: u32,               // Counts the day's arrivals. An Int would make each place larger.
  is_final: Bool = false,  // It has promised to take the day, and can never cancel.
}

pub fn are_rivals(a: Hold, b: Hold) -> Bool {
  claim result == any stage: Name { a.stages.has(stage) and b.stages.has(stage) }

  a.stages.any(stage => b.stages.has(stage))
}

// In both lists, the earliest turn comes first.
pub type Line {
  pub readonly places: List<Place> = [],
  pub readonly standby: List<Place> = [],
  next_turn: u32 = 0,
}
  // A hold has one place, and one that's confirmed has all of its stages to itself.
  claim every i, a in @places {
    every j, b in @places { i == j or can_coexist(a, b) }
  }
  // A commitment can never be canceled.
  claim every place in @places {
    place.status is not :standby
      and (place.status is :confirmed or place.is_final == (place.status is :committed))
  }
  // A hold is only on standby while one of its stages is taken, and none of them for good.
  claim every place in @standby {
    place.status is :standby and may_be_on_standby(@places, place.hold)
  }
  // It's there once, and in its turn.
  claim every i, a in @standby {
    every j, b in @standby { i == j or a.hold.name != b.hold.name }
  }
  claim every j in 0..@standby.size {
    every i in 0..j { @standby[i].turn <= @standby[j].turn }
  }
  claim (every place in @places { place.turn < @next_turn })
    and every place in @standby { place.turn < @next_turn }

spec fn may_be_on_standby(places: [Place], hold: Hold) -> Bool {
  (any place in places { place.status is :confirmed and are_rivals(place.hold, hold) })
    and every place in places {
      place.hold.name != hold.name
        and not (place.status is :confirmed and place.is_final and are_rivals(place.hold, hold))
    }
}

spec fn can_coexist(a: Place, b: Place) -> Bool {
  a.hold.name != b.hold.name and not (a.status is :confirmed and are_rivals(a.hold, b.hold))
}

pub spec fn Line.is_confirmed(self, name: Name) -> Bool {
  any place in @places { place.hold.name == name and place.status is :confirmed }
}

pub spec fn Line.is_tentative(self, name: Name) -> Bool {
  any place in @places { place.hold.name == name and place.status is :tentative }
}

// Whether both holds are in line, and `a` comes before `b`.
pub spec fn Line.is_before(self, a: Name, b: Name) -> Bool {
  any j in 0..@places.size {
    @places[j].hold.name == b and any i in 0..j { @places[i].hold.name == a }
  }
}

// Whether a challenge from `challenger` would call for this hold's answer.
pub spec fn Line.is_undecided_ahead(self, name: Name, challenger: Name) -> Bool {
  @is_tentative(name) and @is_ahead_spec(name, challenger)
}

pub spec fn Line.has_hold(self, hold: Hold) -> Bool {
  any place in @places { place.hold == hold }
}

// Whether a hold is in line or on standby.
pub spec fn Line.knows(self, hold: Hold) -> Bool {
  @has_hold(hold) or any place in @standby { place.hold == hold }
}

// Whether both holds are on standby, and `a` has the earlier turn.
pub spec fn Line.is_before_on_standby(self, a: Name, b: Name) -> Bool {
  any j in 0..@standby.size {
    @standby[j].hold.name == b and any i in 0..j { @standby[i].hold.name == a }
  }
}

// Whether a hold has committed to the day, or confirmed it.
pub spec fn Line.is_promised(self, name: Name) -> Bool {
  any place in @places { place.hold.name == name and place.status is not :tentative }
}

// Whether a hold that was ahead of this one has confirmed the day.
pub spec fn Line.has_beaten(self, was: Line, name: Name) -> Bool {
  any winner: Name { was.is_ahead_spec(winner, name) and @is_confirmed(winner) }
}

// Whether a hold has left the line for any other reason.
pub spec fn Line.has_dropped(self, was: Line, name: Name) -> Bool {
  was.has(name) and not @has(name) and not @has_beaten(was, name)
}

pub spec fn Line.has_new_promise(self, was: Line, name: Name) -> Bool {
  @is_promised(name) and not was.is_promised(name)
}

// Nobody has got ahead of a hold that was in line.
pub spec fn Line.keeps_ranks_of(self, was: Line) -> Bool {
  every a: Name {
    every b: Name {
      if was.has(b) {
        (not @is_before(a, b) or was.is_before(a, b))
          and (not @is_ahead_spec(a, b) or was.is_ahead_spec(a, b))
      }
    }
  }
}

// Nobody has come back from standby ahead of an earlier turn.
pub spec fn Line.keeps_turns_of(self, was: Line) -> Bool {
  every a: Name {
    every b: Name { not (was.is_before_on_standby(a, b) and @is_before(b, a)) }
  }
}

// Whether a confirmed hold has left the line, and its confirmation wasn't final.
pub spec fn Line.has_canceled(self, was: Line, name: Name) -> Bool {
  was.is_confirmed(name) and not was.is_final(name) and not @has(name)
}

// No confirmed hold has lost the day, and a commitment stands unless a hold ahead has confirmed.
// The one exception is a cancellation. What was final stays so.
pub spec fn Line.keeps_promises_of(self, was: Line) -> Bool {
  every name: Name {
    @has_canceled(was, name)
      or ((not was.is_confirmed(name) or @is_confirmed(name))
        and (not was.is_promised(name) or @is_promised(name) or @has_beaten(was, name))
        and (not was.is_final(name) or @is_final(name) or not @has(name)))
  }
}

pub spec fn Line.is_fair_after(self, was: Line) -> Bool {
  @keeps_ranks_of(was)
    and @keeps_turns_of(was)
    and @keeps_promises_of(was)
    and every place in @places { was.has_hold(place.hold) or not was.has(place.hold.name) }
}

// The same, and nobody has joined or canceled either. Unlike `is_fair_after`, this carries over
// several changes.
pub spec fn Line.is_thinned_from(self, was: Line) -> Bool {
  @is_fair_after(was)
    and (every place in @places { was.has_hold(place.hold) })
    and (every place in @standby { was.knows(place.hold) })
    and every name: Name { not was.is_confirmed(name) or @is_confirmed(name) }
}

// Whether each hold that's in line or on standby was one or the other in `was`.
pub spec fn Line.adds_nobody(self, was: Line) -> Bool {
  (every place in @places { was.knows(place.hold) })
    and every place in @standby { was.knows(place.hold) }
}

// Nobody is confirmed over the head of another hold: all that were ahead of it have left the line.
pub proof fn only_the_first_is_confirmed(was: Line, now: Line, name: Name, other: Name) {
  require now.is_fair_after(was)
  claim if now.is_confirmed(name) and was.is_ahead_spec(other, name) {
    not now.has(other) and not was.is_ahead_spec(name, other)
  }
}

pub fn Line.new() -> Line { Line {} }

pub fn Line.status(self, name: Name) -> Status? { @places[try @position(name)].status }

pub fn Line.has(self, name: Name) -> Bool { @places.any(place => place.hold.name == name) }

pub fn Line.is_on_standby(self, name: Name) -> Bool {
  @standby.any(place => place.hold.name == name)
}

pub fn Line.has_turn(self, name: Name) -> Bool { @has(name) or @is_on_standby(name) }

pub fn Line.is_final(self, name: Name) -> Bool {
  @places.any(place => place.hold.name == name and place.is_final)
}

pub fn Line.order(self, stage: Name) -> List<Place> {
  // A confirmed hold is alone on its stage.
  claim every place in result { place.status is not :confirmed or result.size == 1 }

  // A hold that's in line is in the order of each of its stages, with the same status.
  claim every place in @places { result.has(place) == place.hold.stages.has(stage) }

  @places.filter(place => place.hold.stages.has(stage))
}

// The tentative holds ahead of this one on any of its stages. If it isn't in line, there are none.
pub fn Line.undecided_ahead_of(self, name: Name) -> List<Name> {
  claim every other: Name { result.has(other) == @is_undecided_ahead(other, name) }

  at = @position(name) else return []
  @places[..at]
    .filter(place => place.status is :tentative and are_rivals(place.hold, @places[at].hold))
    .map(place => place.hold.name)
}

// Whether both holds are in line, `a` comes before `b`, and they need one of the same stages.
pub fn Line.is_ahead(self, a: Name, b: Name) -> Bool {
  claim result == @is_ahead_spec(a, b)

  at = @position(b) else return false
  @places[..at].any(place => place.hold.name == a and are_rivals(place.hold, @places[at].hold))
}

pub spec fn Line.is_ahead_spec(self, a: Name, b: Name) -> Bool {
  any j in 0..@places.size {
    @places[j].hold.name == b and any i in 0..j {
      @places[i].hold.name == a and are_rivals(@places[i].hold, @places[j].hold)
    }
  }
}

// The holds in line that need any of this one's stages, whether it's ahead, behind or on standby.
pub fn Line.rivals_of(self, name: Name) -> List<Name> {
  own = @places.first_where(place => place.hold.name == name)
    else @standby.first_where(place => place.hold.name == name)
    else return []
  @places
    .filter(place => place.hold.name != name and are_rivals(place.hold, own.hold))
    .map(place => place.hold.name)
}

// The line with just these holds in it, or on standby for one of them.
pub fn Line.only(self, names: Set<Name>) -> Line {
  claim every place in result.places { @places.has(place) }
  claim every place in result.standby { @standby.has(place) }

  kept = Line { places: @places.filter(place => names.has(place.hold.name)), next_turn: @next_turn }
  standby = @standby.filter(place => names.has(place.hold.name) and kept.is_taken_from(place.hold))
  Line { ..kept, standby }
}

// Whether a hold is in line, with nobody ahead of it on any of its stages.
pub fn Line.is_first(self, name: Name) -> Bool {
  claim result == any index, place in @places {
    place.hold.name == name and every earlier in @places[..index] {
      every stage in earlier.hold.stages { not place.hold.stages.has(stage) }
    }
  }

  @position(name) is some(at) and @is_clear(at)
}

// Whether another hold has confirmed one of this hold's stages.
pub fn Line.is_taken_from(self, hold: Hold) -> Bool {
  @places.any(place => place.status is :confirmed and are_rivals(place.hold, hold))
    and not @has(hold.name)
}

// The same, and that confirmation is final, so there's no standby.
pub fn Line.is_closed_to(self, hold: Hold) -> Bool {
  @places.any(
    place => place.status is :confirmed and place.is_final and are_rivals(place.hold, hold)
  ) and not @has_turn(hold.name)
}

pub fn Line.is_held_by(self, production: Name, stage: Name) -> Bool {
  @places.any(place => place.hold.production == production and place.hold.stages.has(stage))
}

pub fn Line.is_full(self, stage: Name, max_holds: Positive?) -> Bool {
  max_holds is some(limit) and @places.count(place => place.hold.stages.has(stage)) >= limit
}

// Puts a hold at the back, or on standby if the day is taken. One that has a turn already keeps it.
pub fn Line.join(edit self, hold: Frozen<Hold>) {
  proved require not @is_closed_to(hold)
  claim @is_fair_after(old self) and @has_turn(hold.name)
  claim if not (old self).has_turn(hold.name) and not (old self).is_taken_from(hold) {
    @has(hold.name)
  }

  claim every place in @standby { place.hold == hold or (old self).knows(place.hold) }
  claim every place in @places { place.hold == hold or (old self).has_hold(place.hold) }
  claim every name: Name { @has(name) or not (old self).has(name) }
  claim every name: Name { not @has_new_promise(old self, name) }
  claim if (old self).has_turn(hold.name) { identical(self, old self) }

  if @has_turn(hold.name) { return }
  if @is_taken_from(hold) {
    @standby.push(Place { hold, status: :standby, turn: @next_turn })
  } else {
    @places.push(Place { hold, status: :tentative, turn: @next_turn })
  }

  @next_turn += 1
}

// Takes a tentative hold out of the line, or takes a hold off standby.
pub fn Line.leave(edit self, name: Name) {
  claim @is_thinned_from(old self)
  claim every other: Name { not @has_new_promise(old self, other) }
  claim every other: Name { other == name or not @has_dropped(old self, other) }

  @places.retain(place => place.hold.name != name or place.status is not :tentative)
  @standby.retain(place => place.hold.name != name)
  @honor_commitments()
}

// Takes out every tentative hold that's ahead of this one.
pub fn Line.clear_the_way(edit self, name: Name) {
  claim @is_thinned_from(old self)
  claim every other: Name { not @has_new_promise(old self, other) }
  claim every other: Name {
    (old self).is_undecided_ahead(other, name) or not @has_dropped(old self, other)
  }

  silent = @undecided_ahead_of(name)
  @places.retain(place => not silent.has(place.hold.name))
  @honor_commitments()
}

// Commits a hold to the day, which confirms it at once if it's first. If it isn't, that's always
// final, since it forces those ahead to answer.
pub fn Line.commit(edit self, name: Name, is_final: Bool) {
  claim @is_thinned_from(old self)
  claim if (old self).is_first(name) { @is_confirmed(name) and (not is_final or @is_final(name)) }
  claim every other: Name { other == name or not @has_new_promise(old self, other) }
  claim every other: Name { not @has_dropped(old self, other) }

  at = @position(name) else return
  if @is_clear(at) {
    @confirm(at, is_final or @places[at].is_final)
    @honor_commitments()
  } else {
    @places[at].status = :committed
    @places[at].is_final = true
  }
}

// Takes a confirmed hold out of the line, unless that's final. Each hold on standby whose stages
// are then free comes back in its turn, or is out if it can't line up.
pub fn Line.cancel(edit self, name: Name, max_holds: Positive?) {
  proved require @is_confirmed(name)
  claim @is_fair_after(old self) and @adds_nobody(old self)
  claim every other: Name { not @has_new_promise(old self, other) }
  claim every other: Name { other == name or not @has_dropped(old self, other) }

  was_on_standby = replace(edit @standby, [])
  @places.retain(place => place.hold.name != name or place.is_final)
  spec stayed = @places
  for at, place in was_on_standby {
    invariant stayed.is_prefix_of(@places)
    invariant every back in @places[stayed.size..] {
      back.status is :tentative and any done in was_on_standby[..at] { done.hold == back.hold }
    }

    invariant every still in @standby { was_on_standby[..at].has(still) }
    invariant @keeps_turns_of(old self)

    prove not @has_turn(place.hold.name)
    if @is_taken_from(place.hold) {
      @standby.push(place)
    } else if @has_room_for(place.hold, max_holds) {
      @join(place.hold)
    }
  }
}

fn Line.has_room_for(self, hold: Hold, max_holds: Positive?) -> Bool {
  not hold.stages.any(stage => @is_held_by(hold.production, stage) or @is_full(stage, max_holds))
}

// Confirms each committed hold that's first. Its rivals leave, which may clear the way for another.
fn Line.honor_commitments(edit self) {
  claim @is_thinned_from(old self)
  claim every name: Name {
    not @has_dropped(old self, name) and not @has_new_promise(old self, name)
  }

  while @next_to_confirm() is some(at) { @confirm(at, is_final: true) }
}

fn Line.confirm(edit self, at: Int, is_final: Bool) {
  require 0 <= at < @places.size
  proved require @is_clear(at) and (is_final or not @places[at].is_final)
  claim not is_final or @is_final((old @places)[at].hold.name)
  claim @is_thinned_from(old self) and @is_confirmed((old @places)[at].hold.name)
  claim every name: Name {
    name == (old @places)[at].hold.name or not @has_new_promise(old self, name)
  }

  claim every name: Name { not @has_dropped(old self, name) }

  winner = copy @places[at].hold
  @places[at].status = :confirmed
  @places[at].is_final = is_final
  if is_final {
    @standby.retain(place => not are_rivals(winner, place.hold))
  } else {
    beaten = @places.filter(place => beats(winner, place.hold))
    @standby.append(beaten.map(place => Place { ..place, status: :standby, is_final: false }))
    @standby.sort_by(place => place.turn)
  }

  @places.retain(place => not beats(winner, place.hold))
}

fn beats(winner: Hold, other: Hold) -> Bool {
  other.name != winner.name and are_rivals(winner, other)
}

fn Line.next_to_confirm(self) -> Int? {
  for at, place in @places {
    if place.status is :committed and @is_clear(at) { return at }
  }

  none
}

pub fn Line.position(self, name: Name) -> Int? {
  @places.find_where(place => place.hold.name == name)
}

fn Line.is_clear(self, at: Int) -> Bool {
  not @places[..at].any(place => are_rivals(place.hold, @places[at].hold))
}
