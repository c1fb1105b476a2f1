// How one change may alter a meeting, for `State.rules`. `before` is none for a meeting that's
// being added, and `after` for one that's being removed.
import ./meeting { Meeting, Plan, Seat }

pub fn is_by_the_pair(before: Meeting?, after: Meeting?, user_id: Str) -> Bool {
  match (before, after) {
    (some(was), some(saved)) => was.includes(user_id)
      and saved.host.student_id == was.host.student_id
      and saved.guest.student_id == was.guest.student_id
    (some(only), none) | (none, some(only)) => only.includes(user_id)
    (none, none) => true
  }
}

pub fn has_consent(before: Meeting?, after: Meeting?, user_id: Str, now: Moment) -> Bool {
  saved = after else return true
  if saved.stage is :proposed(by) | :declined(by) | :canceled(by) { return by == user_id }

  was = before else return false
  match was.stage {
    :proposed(proposer) => proposer != user_id and saved.plan == was.plan

    // Either of them can start the clock when they sit down.
    :agreed => saved.plan == was.plan or saved.plan == Plan { ..was.plan, starts: now }
    :declined(_) | :canceled(_) => false
  }
}

pub fn keeps_others_answers(before: Meeting?, after: Meeting?, user_id: Str) -> Bool {
  saved = after else return true
  is_own_or_unchanged(before?.host, saved.host, user_id)
    and is_own_or_unchanged(before?.guest, saved.guest, user_id)
}

fn is_own_or_unchanged(before: Seat?, seat: Seat, user_id: Str) -> Bool {
  if seat.student_id == user_id { return true }
  was = before else return seat.answers.size == 0 and seat.undone.size == 0
  seat.answers == was.answers and seat.undone == was.undone
}

// A meeting that's closed is a record, whose stage, plan and trades can't change.
pub fn is_same_record(was: Meeting, saved: Meeting) -> Bool {
  saved.stage == was.stage and saved.plan == was.plan and saved.trades == was.trades
}

// An answer is only given at an agreed meeting that has started, about a turn in which its student
// was the learner.
pub fn has_fitting_answers(before: Meeting?, after: Meeting?, now: Moment) -> Bool {
  saved = after else return true
  is_held = saved.stage is :agreed and saved.plan.starts <= now
  hosts_fit = every id, answer in saved.host.answers {
    (before is some(was) and was.host.answers.get(id) == answer)
      or (is_held and saved.trades.any(trade => trade.guest_topic == id))
  }

  guests_fit = every id, answer in saved.guest.answers {
    (before is some(was) and was.guest.answers.get(id) == answer)
      or (is_held and saved.trades.any(trade => trade.host_topic == id))
  }

  hosts_fit and guests_fit
}

// Whether this change proposes a time, moves it or agrees to it.
pub fn sets_the_time(before: Meeting?, saved: Meeting) -> Bool {
  was = before else return true
  saved.plan.starts != was.plan.starts
    or saved.plan.minutes != was.plan.minutes
    or (saved.stage is :agreed and was.stage is not :agreed)
}

pub fn has_new_agenda(before: Meeting?, saved: Meeting) -> Bool {
  if saved.stage is not :agreed { return false }
  was = before else return true
  was.stage is not :agreed or was.trades != saved.trades
}

// Whether this change matters to someone who is waiting for an open meeting. Starting over once
// it's under way doesn't.
pub fn is_news(was: Meeting, after: Meeting?, now: Moment) -> Bool {
  saved = after else return true
  saved.stage != was.stage or (saved.plan != was.plan and now < was.plan.starts)
}

// ## What marking a topic may do to a meeting, for proofs

pub spec fn is_only_marked(before: Meeting?, after: Meeting?, user_id: Str, now: Moment) -> Bool {
  opaque

  (some(was), some(saved)) = (before, after) else return false
  (was.stage is :agreed and is_same_record(was, saved))
    and is_by_the_pair(before, after, user_id)
    and keeps_others_answers(before, after, user_id)
    and has_fitting_answers(before, after, now)
}

pub spec fn is_only_withdrawn(before: Meeting?, after: Meeting?, user_id: Str) -> Bool {
  (some(was), some(saved)) = (before, after) else return false
  (was.stage is :agreed and is_same_record(was, saved))
    and is_by_the_pair(before, after, user_id)
    and identical(saved.host.answers, was.host.answers)
    and identical(saved.guest.answers, was.guest.answers)
    and identical(saved.host.undone, was.host.undone)
    and identical(saved.guest.undone, was.guest.undone)
}

pub proof fn withdrawing_is_marking(
  before: Meeting?,
  between: Meeting?,
  after: Meeting?,
  user_id: Str,
  now: Moment,
) {
  claim if is_only_withdrawn(between, after, user_id)
      and (identical(before, between) or is_only_marked(before, between, user_id, now)) {
    is_only_marked(before, after, user_id, now)
  }
}
