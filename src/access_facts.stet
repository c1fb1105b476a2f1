// What other people's meetings can't change, for privacy.stet.
part of access

pub proof fn bookings_are_the_same(me: Student, a: State, b: State, learner_id: Str, now: Moment) {
  require a.is_same_for(b, learner_id)
  claim if me.bookings_of(a, learner_id, now) returns first {
    if me.bookings_of(b, learner_id, now) returns second { identical(first, second) }
  }

  state.agreed_keys_are_the_same(a, b, learner_id)
}

pub proof fn clash_is_the_same(
  me: Student,
  a: State,
  b: State,
  id: Str,
  saved: Meeting,
  now: Moment,
) {
  require a.is_same_for(b, me.id) and a.is_same_for(b, saved.partner_of(me.id))
  claim if me.clash(a, id, saved, now) returns first {
    if me.clash(b, id, saved, now) returns second { first == second }
  }

  state.is_busy_the_same(a, b, me.id, saved.plan, now)
  state.is_busy_the_same(a, b, saved.partner_of(me.id), saved.plan, now)
}

pub proof fn layout_is_the_same(
  me: Student,
  a: State,
  b: State,
  id: Str,
  saved: Meeting,
  own: Bookings,
  now: Moment,
) {
  require a.is_same_for(b, saved.partner_of(me.id))
  claim if me.lay_out(a, id, saved, own, now) returns first {
    if me.lay_out(b, id, saved, own, now) returns second { identical(first, second) }
  }

  bookings_are_the_same(me, a, b, saved.partner_of(me.id), now)
}
