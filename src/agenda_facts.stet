// What's claimed of an agenda. This calls none of the code that works one out.
part of agenda

pub spec fn has_turn(saved: Meeting, teacher: Side, topic_id: Str) -> Bool {
  match teacher {
    :host => saved.trades.any(trade => trade.host_topic == topic_id)
    :guest => saved.trades.any(trade => trade.guest_topic == topic_id)
  }
}

// Whether every withdrawal, removal and undo is in the past, as it is unless the clock has been set
// back.
pub spec fn Agenda.is_dated_by(self, now: Moment) -> Bool {
  every id: Text {
    (if @saved.host.withdrawn.get(id) is some(:at(at)) { at <= now })
      and (if @saved.guest.withdrawn.get(id) is some(:at(at)) { at <= now })
      and (if @exam.removed.get(id) is some(at) { at <= now })
      and (if @saved.host.undone.get(id) is some(at) { at <= now })
      and (if @saved.guest.undone.get(id) is some(at) { at <= now })
  }
}

spec fn alternates(listed: [Turn]) -> Bool {
  listed.size % 2 == 0
    and every i in 0..listed.size { (listed[i].teacher is :host) == (i % 2 == 0) }
}

// Whether the turn at `i` is one of a pair, in which the host teaches and then the guest does. The
// host's may have been given already, on a topic that has since been removed.
spec fn is_paid_back(listed: [Turn], i: Int, now: Moment) -> Bool {
  require 0 <= i < listed.size

  match listed[i].teacher {
    :host => i + 1 < listed.size and listed[i + 1].teacher is :guest
    :guest => (i > 0 and listed[i - 1].teacher is :host) or listed[i].starts <= now
  }
}

// The teacher, topic and start of each turn that should be on the agenda.
pub spec fn Agenda.all_due(self) -> [(Side, Text, Moment)] {
  opaque

  trades = @slotted()
  range_list(0, trades.size).flat_map(i => @turns_due(trades[i], 2 * i))
}

// Whether one of those turns ends after `now`.
pub spec fn Agenda.runs_past(self, now: Moment) -> Bool {
  opaque

  trades = @slotted()
  any i in 0..trades.size { @trade_runs_past(trades[i], 2 * i, now) }
}

// Whether one of those that end after `now` is unmarked.
pub spec fn Agenda.awaits_a_turn(self, now: Moment) -> Bool {
  opaque

  trades = @slotted()
  any i in 0..trades.size { @trade_awaits_a_turn(trades[i], 2 * i, now) }
}

// A trade that was set aside when the meeting started leaves no gap.
spec fn Agenda.slotted(self) -> [Trade] { @saved.trades.filter(trade => @has_slots(trade)) }

spec fn Agenda.has_slots(self, trade: Trade) -> Bool {
  keeps(@saved.guest, trade.host_topic, @saved.plan.starts)
    or keeps(@saved.host, trade.guest_topic, @saved.plan.starts)
    or not @is_set_aside(trade, @saved.plan.starts)
}

// Whether the learner has an answer about this topic, or had one that wasn't undone before this
// time.
spec fn keeps(learner: Seat, id: Str, before: Moment) -> Bool {
  learner.answers.has(id) or (learner.undone.get(id) is some(at) and not (at < before))
}

spec fn Agenda.turns_due(self, trade: Trade, slot: Int) -> [(Side, Text, Moment)] {
  first = (Side.host, trade.host_topic, @saved.plan.time_after(slot))
  second = (Side.guest, trade.guest_topic, @saved.plan.time_after(slot + 1))
  (if @has_first(trade, slot) { [first] } else { [] })
    + if @has_second(trade, slot) { [second] } else { [] }
}

spec fn Agenda.trade_runs_past(self, trade: Trade, slot: Int, now: Moment) -> Bool {
  (@has_first(trade, slot) and now < @saved.plan.time_after(slot + 1))
    or (@has_second(trade, slot) and now < @saved.plan.time_after(slot + 2))
}

spec fn Agenda.trade_awaits_a_turn(self, trade: Trade, slot: Int, now: Moment) -> Bool {
  (@has_first(trade, slot)
      and not @saved.guest.answers.has(trade.host_topic)
      and now < @saved.plan.time_after(slot + 1))
    or (@has_second(trade, slot)
      and not @saved.host.answers.has(trade.guest_topic)
      and now < @saved.plan.time_after(slot + 2))
}

// A trade is set aside if it loses either turn before the first has ended. After that, only the
// second can be. A marked turn stays in any case, as does one that had ended when it was undone. A
// removed topic never does.
spec fn Agenda.has_first(self, trade: Trade, slot: Int) -> Bool {
  is_listed(@exam.topics, trade.host_topic)
    and (keeps(@saved.guest, trade.host_topic, @saved.plan.time_after(slot + 1))
      or not @is_set_aside(trade, @saved.plan.time_after(slot + 1)))
}

spec fn Agenda.has_second(self, trade: Trade, slot: Int) -> Bool {
  is_lost = @is_set_aside(trade, @saved.plan.time_after(slot + 1))
    or @lost_second(trade, @saved.plan.time_after(slot + 2))
  is_listed(@exam.topics, trade.guest_topic)
    and (keeps(@saved.host, trade.guest_topic, @saved.plan.time_after(slot + 2)) or not is_lost)
}

spec fn Agenda.is_set_aside(self, trade: Trade, before: Moment) -> Bool {
  @lost_first(trade, before) or @lost_second(trade, before)
}

spec fn Agenda.lost_first(self, trade: Trade, before: Moment) -> Bool {
  @lost(trade.host_topic, @host, @saved.host, @saved.guest, before)
}

spec fn Agenda.lost_second(self, trade: Trade, before: Moment) -> Bool {
  @lost(trade.guest_topic, @guest, @saved.guest, @saved.host, before)
}

// Whether a topic was removed before this time, or its turn is unmarked and was no longer offered.
spec fn Agenda.lost(
  self,
  id: Str,
  offers: Marks,
  teacher: Seat,
  learner: Seat,
  before: Moment,
) -> Bool {
  was_removed = not is_listed(@exam.topics, id)
    and if @exam.removed.get(id) is some(at) { at < before }
  was_withdrawn = match teacher.withdrawn.get(id) {
    some(:at(at)) => at < before
    some(:before_start) => true
    none => offers.get(id) != :can_explain
  }

  was_removed or (was_withdrawn and not keeps(learner, id, before))
}

// ## When a meeting is open, and when it holds its students

// One that has lost its exam or a student never runs out of turns, but the rules allow none.
pub spec fn is_open(saved: Meeting, exam: Exam?, host: Marks?, guest: Marks?, now: Moment) -> Bool {
  match saved.stage {
    :proposed(_) => now < saved.plan.starts
    :agreed => not saved.was_marked()
      and (now < saved.plan.starts or has_time_left(saved, exam, host, guest, now))
    :declined(_) | :canceled(_) => false
  }
}

pub spec fn has_time_left(
  saved: Meeting,
  exam: Exam?,
  host: Marks?,
  guest: Marks?,
  now: Moment,
) -> Bool {
  (some(its_exam), some(hosts), some(guests)) = (exam, host, guest) else return true
  Agenda { saved, exam: its_exam, host: hosts, guest: guests }.runs_past(now)
}

// Whether it keeps its two students from meeting anyone else during its plan.
pub spec fn holds(saved: Meeting, exam: Exam?, host: Marks?, guest: Marks?, now: Moment) -> Bool {
  if saved.stage is not :agreed { return false }
  (some(its_exam), some(hosts), some(guests)) = (exam, host, guest) else return true
  now < saved.plan.starts
    or Agenda { saved, exam: its_exam, host: hosts, guest: guests }.awaits_a_turn(now)
}

pub proof fn an_open_meeting_holds(
  saved: Meeting,
  exam: Exam?,
  host: Marks?,
  guest: Marks?,
  now: Moment,
) {
  about holds(saved, exam, host, guest, now)
  claim if saved.stage is :agreed and is_open(saved, exam, host, guest, now) {
    holds(saved, exam, host, guest, now)
  }
}

pub proof fn time_never_reopens(
  saved: Meeting,
  exam: Exam?,
  host: Marks?,
  guest: Marks?,
  earlier: Moment,
  later: Moment,
) {
  claim if earlier <= later and is_open(saved, exam, host, guest, later) {
    is_open(saved, exam, host, guest, earlier)
  }

  claim if earlier <= later and holds(saved, exam, host, guest, later) {
    holds(saved, exam, host, guest, earlier)
  }
}

// Whether `changed` notes each topic that it removes, at `now`, and lists none that it had removed.
pub spec fn notes_removals(was: Exam, changed: Exam, now: Moment) -> Bool {
  every id: Text {
    match (is_listed(was.topics, id), is_listed(changed.topics, id)) {
      (true, true) => true
      (true, false) => changed.removed.get(id) == now
      (false, true) => not was.removed.has(id)
      (false, false) => changed.removed.get(id) == was.removed.get(id)
    }
  }
}

// Whether the meeting has none of the topics that `changed` adds and `was` never knew.
pub spec fn revives_no_topic(saved: Meeting, was: Exam, changed: Exam) -> Bool {
  every trade in saved.trades {
    not is_new(trade.host_topic, was, changed) and not is_new(trade.guest_topic, was, changed)
  }
}

spec fn is_new(id: Str, was: Exam, changed: Exam) -> Bool {
  is_listed(changed.topics, id) and not is_listed(was.topics, id) and not was.removed.has(id)
}

pub proof fn topics_never_reopen(
  saved: Meeting,
  was: Exam,
  changed: Exam,
  host: Marks?,
  guest: Marks?,
  now: Moment,
) {
  require notes_removals(was, changed, now) and revives_no_topic(saved, was, changed)
  claim if is_open(saved, changed, host, guest, now) { is_open(saved, was, host, guest, now) }
  claim if holds(saved, changed, host, guest, now) { holds(saved, was, host, guest, now) }

  if host is some(hosts) and guest is some(guests) and saved.plan.starts <= now {
    whole = Agenda { saved, exam: was, host: hosts, guest: guests }
    a_part_ends_no_later(Agenda { ..whole, exam: changed }, whole, now)
  }
}

// Whether `part` is what `whole` becomes when this student marks this topic.
pub spec fn Agenda.is_after_mark(
  self,
  whole: Agenda,
  student_id: Str,
  topic_id: Str,
  now: Moment,
) -> Bool {
  is_host = whole.saved.host.student_id == student_id
  (mine, was_mine) = if is_host { (@host, whole.host) } else { (@guest, whole.guest) }
  was_offered = was_mine.get(topic_id) == :can_explain
  is_noted = was_offered != (mine.get(topic_id) == :can_explain)
    and whole.saved.goes_by_offer(student_id, topic_id, now)
  identical(@exam, whole.exam)
    and (if is_host { identical(@guest, whole.guest) } else { identical(@host, whole.host) })
    and (every id: Text { id == topic_id or mine.get(id) == was_mine.get(id) })
    and if is_noted {
      @saved.is_with_withdrawal(
        whole.saved,
        student_id,
        topic_id,
        if was_offered { :at(now) } else { :before_start },
      )
    } else {
      identical(@saved, whole.saved)
    }
}

pub proof fn marks_never_reopen(
  part: Agenda,
  whole: Agenda,
  student_id: Str,
  topic_id: Str,
  now: Moment,
) {
  require part.is_after_mark(whole, student_id, topic_id, now)
  claim if is_open(part.saved, part.exam, part.host, part.guest, now) {
    is_open(whole.saved, whole.exam, whole.host, whole.guest, now)
  }

  claim if holds(part.saved, part.exam, part.host, part.guest, now) {
    holds(whole.saved, whole.exam, whole.host, whole.guest, now)
  }

  if whole.saved.stage is :agreed and whole.saved.plan.starts <= now {
    a_part_ends_no_later(part, whole, now)
  }
}

// Whether it has the same slots as `was`, and no turn in them that `was` didn't have.
spec fn Agenda.is_part_of(self, was: Agenda) -> Bool {
  @saved.plan == was.saved.plan
    and identical(@saved.trades, was.saved.trades)
    and identical(@saved.host.answers, was.saved.host.answers)
    and identical(@saved.guest.answers, was.saved.guest.answers)
    and identical(@saved.host.undone, was.saved.host.undone)
    and identical(@saved.guest.undone, was.saved.guest.undone)
    and every trade in @saved.trades {
      @is_set_aside(trade, @saved.plan.starts) == was.is_set_aside(trade, @saved.plan.starts)
        and (if is_listed(@exam.topics, trade.host_topic) {
          is_listed(was.exam.topics, trade.host_topic)
        })
        and (if is_listed(@exam.topics, trade.guest_topic) {
          is_listed(was.exam.topics, trade.guest_topic)
        })
        and every at: Moment {
          (if was.lost_first(trade, at) { @lost_first(trade, at) })
            and (if was.lost_second(trade, at) { @lost_second(trade, at) })
        }
    }
}

proof fn a_part_ends_no_later(part: Agenda, was: Agenda, now: Moment) {
  require part.is_part_of(was)
  claim if part.runs_past(now) { was.runs_past(now) }
  claim if part.awaits_a_turn(now) { was.awaits_a_turn(now) }

  filter_same(part.saved.trades, trade => part.has_slots(trade), trade => was.has_slots(trade))
  prove identical(part.slotted(), was.slotted())
  prove every i in 0..part.slotted().size {
    if part.trade_runs_past(part.slotted()[i], 2 * i, now) {
      was.trade_runs_past(was.slotted()[i], 2 * i, now)
    }
  }

  prove every i in 0..part.slotted().size {
    if part.trade_awaits_a_turn(part.slotted()[i], 2 * i, now) {
      was.trade_awaits_a_turn(was.slotted()[i], 2 * i, now)
    }
  }
}

// ## Marking a turn

// Whether it's `was`, with an answer about the turn in which this teacher explains this topic.
pub spec fn is_answered(saved: Meeting, was: Meeting, teacher: Side, topic_id: Str) -> Bool {
  (learner, was_learner) = if teacher is :host {
    (saved.guest, was.guest)
  } else {
    (saved.host, was.host)
  }

  (if teacher is :host {
    identical(saved, Meeting { ..was, guest: learner })
  } else {
    identical(saved, Meeting { ..was, host: learner })
  })
    and identical(learner, Seat { ..was_learner, answers: learner.answers })
    and every id: Text {
      learner.answers.has(id) == (id == topic_id or was_learner.answers.has(id))
    }
}

pub spec fn Agenda.shows(self, teacher: Side, topic_id: Str) -> Bool {
  @all_due().any(due => due.0 == teacher and due.1 == topic_id)
}

pub proof fn an_answer_brings_back_no_turn(
  answered: Agenda,
  was: Agenda,
  teacher: Side,
  topic_id: Str,
  now: Moment,
) {
  require identical(answered, Agenda { ..was, saved: answered.saved })
  require is_answered(answered.saved, was.saved, teacher, topic_id)
  require was.shows(teacher, topic_id) and has_no_repeats(was.saved.trades)
  claim if answered.awaits_a_turn(now) { was.awaits_a_turn(now) }

  trades = was.slotted()
  prove has_no_repeats(trades)
  prove any i in 0..trades.size { was.shows_at(trades[i], 2 * i, teacher, topic_id) }
  prove every i in 0..trades.size {
    if trades[i].topic_of(teacher) == topic_id { was.shows_at(trades[i], 2 * i, teacher, topic_id) }
  }

  prove every trade in was.saved.trades {
    if trade.topic_of(teacher) == topic_id { was.has_slots(trade) }
  }

  filter_same(was.saved.trades, trade => answered.has_slots(trade), trade => was.has_slots(trade))
  prove identical(answered.slotted(), trades)
  prove every i in 0..trades.size {
    if answered.trade_awaits_a_turn(trades[i], 2 * i, now) {
      was.trade_awaits_a_turn(trades[i], 2 * i, now)
    }
  }
}

spec fn Agenda.shows_at(self, trade: Trade, slot: Int, teacher: Side, topic_id: Str) -> Bool {
  trade.topic_of(teacher) == topic_id
    and if teacher is :host { @has_first(trade, slot) } else { @has_second(trade, slot) }
}
