// The limits on a night's raids: three, and one to each rival. A raid counts toward its sender's
// while it's due in the next 24 hours.
import error
import ./state { State }

const raids_a_night = 3

// Fails with a 409 if the limits leave no room for a raid on the rival.
pub fn check(state: State, raider: Str, rival: Str, now: Moment) {
  claim fails == (is_raiding(state, raider, rival, now) or has_sent_three(state, raider, now))

  rivals = counted_rivals(state, raider, now)
  if rivals.has(rival) {
    fail error.conflict("your snails are already at that gate", code: "already_raiding")
  }

  if rivals.size >= raids_a_night {
    fail error.conflict("you can send {raids_a_night} raids a night", code: "too_many_raids")
  }
}

// Returns the defender of each raid that counts.
fn counted_rivals(state: State, raider: Str, now: Moment) -> List<Text> {
  claim every rival: Text { result.has(rival) == is_raiding(state, raider, rival, now) }
  claim (result.size >= 3) == has_sent_three(state, raider, now)

  ids = ids_due_within_a_day(state, raider, now).keys()
  rivals = ids.map(
    id => state.raids.read(id, it => it.orders.defender) else panic("the index just gave it")
  )

  // These name the raids that the claims say exist: one for each rival, and three that differ.
  prove every at, id in ids {
    defender_if_counted(state, raider, now, id) == some(rivals[at])
  }

  prove if ids.size >= 3 {
    are_three_counted(state, raider, now, ids[0], ids[1], ids[2])
  }

  rivals
}

// Returns the raider's raids that are due in the next 24 hours. If the clock has been set back, one
// of those may be settled already, and others may be due much later. It's a Set because a proof
// doesn't know that the index gives each raid once.
fn ids_due_within_a_day(state: State, raider: Str, now: Moment) -> Set<Text> {
  claim every id: Text {
    result.has(id) == (defender_if_counted(state, raider, now, id) is not none)
  }

  ids = state.raids
    .all_by(it => it.sent_for)
    .after((raider, now))
    .through((raider, now + 24h))
    .keys()

  // The range misses no raid that the index has under one of its nights. The prover doesn't get
  // from a range of keys to a single key by itself.
  prove every id: Text, night: Moment {
    if state.raids.rows_with(it => it.sent_for, (raider, night)).get(id) is not none
        and now < night <= now + 24h {
      ids.has(id)
    }
  }

  // The index has each raid that counts, under its `due_at`. This names the night to look at.
  prove every id: Text {
    if defender_if_counted(state, raider, now, id) is not none { ids.has(id) }
  } by {
    if state.raids.row(id) is some(raid) {
      prove state.raids.rows_with(it => it.sent_for, (raider, raid.orders.due_at)).get(id)
        is not none
    }
  }

  Set.of(ids)
}

// The limits on the next 24 hours keep each night in them to the rules in rules/raids.stet.
pub proof fn night_has_room(state: State, raider: Str, rival: Str, now: Moment, due_at: Moment) {
  require not is_raiding(state, raider, rival, now), not has_sent_three(state, raider, now)
  claim if now < due_at <= now + 24h {
    state.raids.rows_with(it => it.sent_for, (raider, due_at)).size() < 3
  }

  claim every id: Text {
    if state.raids.row(id) is some(raid)
        and raid.orders.raider == raider
        and now < raid.orders.due_at <= now + 24h {
      raid.orders.defender != rival
    }
  } by {
    prove defender_if_counted(state, raider, now, id) != some(rival)
  }

  ids = state.raids.rows_with(it => it.sent_for, (raider, due_at)).keys()
  if now < due_at <= now + 24h and ids.size >= 3 {
    prove are_three_counted(state, raider, now, ids[0], ids[1], ids[2])
  }
}

pub spec fn is_raiding(state: State, raider: Str, rival: Str, now: Moment) -> Bool {
  any id: Text {
    defender_if_counted(state, raider, now, id) is some(raided) and raided == rival
  }
}

pub spec fn has_sent_three(state: State, raider: Str, now: Moment) -> Bool {
  any a: Text, b: Text, c: Text { are_three_counted(state, raider, now, a, b, c) }
}

spec fn are_three_counted(state: State, raider: Str, now: Moment, a: Str, b: Str, c: Str) -> Bool {
  a != b
    and a != c
    and b != c
    and defender_if_counted(state, raider, now, a) is not none
    and defender_if_counted(state, raider, now, b) is not none
    and defender_if_counted(state, raider, now, c) is not none
}

// Returns the raid's defender, if it's the raider's and is due in the next 24 hours.
spec fn defender_if_counted(state: State, raider: Str, now: Moment, id: Str) -> Text? {
  orders = try state.raids.row(id)?.orders
  if orders.raider == raider and now < orders.due_at <= now + 24h { orders.defender } else { none }
}
