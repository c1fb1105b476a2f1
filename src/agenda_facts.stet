// What's claimed of an agenda. This calls none of the code that works one out.
part of agenda

pub spec fn has_turn(saved: Meeting, teacher: Side, topic_id: Str) -> Bool {
  match teacher {
    :host => saved.trades.any(trade => trade.host_topic == topic_id)
    :guest => saved.trades.any(trade => trade.guest_topic == topic_id)
  }
}

// Whether every withdrawal and removal is in the past, as it is unless the clock has been set back.
pub spec fn Agenda.is_dated_by(self, now: Moment) -> Bool {
  every id: Text {
    (if @saved.withdrawn.get(id) is some(:at(at)) { at <= now })
      and (if @exam.removed.get(id) is some(at) { at <= now })
  }
}

spec fn alternates(listed: [Turn]) -> Bool {
  listed.size % 2 == 0
    and every i in 0..listed.size { (listed[i].teacher is :host) == (i % 2 == 0) }
}

// Whether the turn at `i` is one of a pair, in which the host teaches and then the guest does. The
// host's may have been given already, on a topic that has since been removed.
spec fn is_paid_back(listed: [Turn], i: Int, now: Moment) -> Bool {
  require 0 <= i < listed.size

  match listed[i].teacher {
    :host => i + 1 < listed.size and listed[i + 1].teacher is :guest
    :guest => (i > 0 and listed[i - 1].teacher is :host) or listed[i].starts <= now
  }
}

// The teacher, topic and start of each turn that should be on the agenda.
pub spec fn Agenda.all_due(self) -> [(Side, Text, Moment)] {
  trades = @saved.trades.filter(trade => @has_slots(trade))
  range_list(0, trades.size).flat_map(i => @turns_due(trades[i], 2 * i))
}

// A trade that was set aside when the meeting started leaves no gap.
spec fn Agenda.has_slots(self, trade: Trade) -> Bool {
  @saved.guest.answers.has(trade.host_topic)
    or @saved.host.answers.has(trade.guest_topic)
    or not (@lost_first(trade, @saved.plan.starts) or @lost_second(trade, @saved.plan.starts))
}

// A trade is set aside if it loses either turn before the first has ended. After that, only the
// second can be. A marked turn stays in any case, and a removed topic never does.
spec fn Agenda.turns_due(self, trade: Trade, slot: Int) -> [(Side, Text, Moment)] {
  (first, second) = (trade.host_topic, trade.guest_topic)
  (midway, ends) = (@saved.plan.time_after(slot + 1), @saved.plan.time_after(slot + 2))
  is_set_aside = @lost_first(trade, midway) or @lost_second(trade, midway)
  has_first =
    is_listed(@exam.topics, first) and (@saved.guest.answers.has(first) or not is_set_aside)
  has_second = is_listed(@exam.topics, second)
    and (@saved.host.answers.has(second) or not (is_set_aside or @lost_second(trade, ends)))
  (if has_first { [(Side.host, first, @saved.plan.time_after(slot))] } else { [] })
    + if has_second { [(Side.guest, second, midway)] } else { [] }
}

spec fn Agenda.lost_first(self, trade: Trade, before: Moment) -> Bool {
  @lost(trade.host_topic, @host, @saved.guest.answers, before)
}

spec fn Agenda.lost_second(self, trade: Trade, before: Moment) -> Bool {
  @lost(trade.guest_topic, @guest, @saved.host.answers, before)
}

// Whether a topic was removed before this time, or its turn is unmarked and was no longer offered.
spec fn Agenda.lost(self, id: Str, offers: Marks, answers: Marks, before: Moment) -> Bool {
  was_removed = not is_listed(@exam.topics, id)
    and if @exam.removed.get(id) is some(at) { at < before }
  was_withdrawn = match @saved.withdrawn.get(id) {
    some(:at(at)) => at < before
    some(:before_start) => true
    none => offers.get(id) != :can_explain
  }

  was_removed or (was_withdrawn and not answers.has(id))
}

pub proof fn time_never_reopens(whole: Agenda, earlier: Moment, later: Moment) {
  claim if earlier <= later and whole.has_turn_left(later) { whole.has_turn_left(earlier) }
}
