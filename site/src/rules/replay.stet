// What a meal's events say has happened, for proofs only. The page moves the dough's creases and
// edge by these same events, so a meal that agrees with them has lumps that move with the dough.
import ./dough { Lump }
import ./meal { Event, Meal }
import ./vector

// Whether `events` are the whole story of how the lumps, the rhythm and the counts of strokes and
// checks got from `before` to `after`.
pub spec fn is_explained(before: Meal, after: Meal, events: [Event]) -> Bool {
  after.pace.rhythm == rhythm_after(before.pace.rhythm, events)
    and after.tally.strokes == before.tally.strokes + events.count(event => event is :landed(_, _))
    and after.tally.checks == before.tally.checks + events.count(event => event is :checked)
    and after.dough.lumps.size == before.dough.lumps.size
    and every i, lump in before.dough.lumps {
      identical(after.dough.lumps[i], lump_after(lump, before.pace.rhythm, events))
    }
}

pub spec fn rhythm_after(rhythm: Int, events: [Event]) -> Int {
  last = events.last() else return rhythm
  so_far = rhythm_after(rhythm, events[..events.size - 1])
  match last {
    :landed(some(:clean), _) => so_far + 1
    :checked => 0
    else => so_far
  }
}

pub spec fn lump_after(lump: Lump, rhythm: Int, events: [Event]) -> Lump {
  last = events.last() else return lump
  earlier = events[..events.size - 1]
  so_far = lump_after(lump, rhythm, earlier)
  match last {
    :flowed(:fold(at, by)) => so_far.folded(at, by)
    :flowed(:blow) => so_far.struck(min(2 + max(rhythm_after(rhythm, earlier), 0), 6))
    else => so_far
  }
}

pub spec fn is_quiet(events: [Event]) -> Bool {
  every event in events { event is not (:flowed(_) | :landed(_, _) | :checked) }
}

pub proof fn quiet_explains_itself(meal: Meal, events: [Event]) {
  require is_quiet(events)
  claim is_explained(meal, meal, events)
}

proof fn replays_in_parts(lump: Lump, rhythm: Int, first: [Event], second: [Event]) {
  spec midway = rhythm_after(rhythm, first)
  claim rhythm_after(rhythm, first + second) == rhythm_after(midway, second)
  claim identical(
    lump_after(lump, rhythm, first + second),
    lump_after(lump_after(lump, rhythm, first), midway, second),
  )

  if second.size > 0 {
    replays_in_parts(lump, rhythm, first, second[..second.size - 1])
  }
}

pub proof fn explanations_join(
  start: Meal,
  midway: Meal,
  end: Meal,
  first: [Event],
  second: [Event],
) {
  require is_explained(start, midway, first) and is_explained(midway, end, second)
  claim is_explained(start, end, first + second)

  replays_in_parts(Lump { at: vector.Vector {}, size: 0 }, start.pace.rhythm, first, second)
  prove every lump in start.dough.lumps {
    identical(
      lump_after(lump, start.pace.rhythm, first + second),
      lump_after(lump_after(lump, start.pace.rhythm, first), midway.pace.rhythm, second),
    )
  } by {
    replays_in_parts(lump, start.pace.rhythm, first, second)
  }
}
