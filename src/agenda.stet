// A meeting's trades are saved when the two agree, so that each can prepare. Its turns are worked
// out whenever they're shown, from today's marks, from when each topic was withdrawn or removed,
// and from when each answer was undone.
part agenda_facts

import ./choosing { choose, Priorities }
import ./exam { Exam, Topic }
import ./mark { Mark, Marks }
import ./matching { can_teach }
import ./meeting { Meeting, Seat, Side, Trade, Withdrawal }

// `room` is how many trades there's time for.
pub fn lay_out(
  topics: [Topic],
  host: Marks,
  guest: Marks,
  room: Int,
  host_wants: Priorities,
  guest_wants: Priorities,
) -> List<Trade> {
  require room >= 0
  claim result.size <= room
  claim if exam.have_distinct_ids(topics) { is_full(result, topics, host, guest, room) }

  shared = matching.overlap(topics, host, guest)
  prove if exam.have_distinct_ids(topics) {
    exam.have_distinct_ids(shared.gives) and exam.have_distinct_ids(shared.gets)
  }

  count = min(shared.trade_count(), room)
  (gives, gets) = (choose(shared.gives, count, guest_wants), choose(shared.gets, count, host_wants))
  List.filled_by(count, i => Trade { host_topic: gives[i].id, guest_topic: gets[i].id })
}

// Whether these are as many of the pair's trades as there's room for, each suits their marks and
// the exam's list, and no topic comes twice.
pub fn is_full(trades: [Trade], topics: [Topic], host: Marks, guest: Marks, room: Int) -> Bool {
  trades.size == min(matching.trades_between(topics, host, guest), room)
    and trades.all(it => is_lesson(it.host_topic, topics, host, guest))
    and trades.all(it => is_lesson(it.guest_topic, topics, guest, host))
    and has_no_repeats(trades)
}

// A removed topic's marks stay, so `can_teach` alone would let it through.
fn is_lesson(topic_id: Str, topics: [Topic], teacher: Marks, learner: Marks) -> Bool {
  is_listed(topics, topic_id) and can_teach(teacher, learner, topic_id)
}

pub fn has_no_repeats(trades: [Trade]) -> Bool {
  every i in 0..trades.size {
    every earlier in 0..i {
      trades[earlier].host_topic != trades[i].host_topic
        and trades[earlier].guest_topic != trades[i].guest_topic
    }
  }
}

fn is_listed(topics: [Topic], topic_id: Str) -> Bool { topics.any(topic => topic.id == topic_id) }

// A turn is over once it has ended or has its learner's `answer`, and then asks nothing of anyone.
pub data Turn {
  teacher: Side,
  topic: Topic,
  starts: Moment,
  ends: Moment,
  answer: Mark?,
  is_over: Bool,
}

// A meeting, and all else that its turns depend on.
pub data Agenda { saved: Meeting, exam: Exam, host: Marks, guest: Marks }

pub fn Agenda.turns(self, now: Moment) -> List<Turn> {
  // Nobody is asked to explain a topic that they've marked as needed.
  claim every turn in result {
    if not turn.is_over {
      match turn.teacher {
        :host => @host.get(turn.topic.id) != :needed
        :guest => @guest.get(turn.topic.id) != :needed
      }
    }
  }

  // Until a turn is over, the two alternate, and teach as much as they learn.
  claim if @is_dated_by(now) and now < @saved.plan.time_after(1) and not @saved.has_answers() {
    alternates(result)
  }

  // After that too, nobody is asked to give a turn without getting one back.
  claim if @is_dated_by(now) {
    every i in 0..result.size { result[i].is_over or is_paid_back(result, i, now) }
  }

  // No turn is left out, made up, repeated or moved.
  claim result.map(turn => (turn.teacher, turn.topic.id, turn.starts)) == @all_due()
  claim every turn in result { has_turn(@saved, turn.teacher, turn.topic.id) }

  claim result.any(turn => now < turn.ends) == @runs_past(now)
  claim result.any(turn => turn.answer is none and now < turn.ends) == @awaits_a_turn(now)

  // A turn is only over when it has ended, or its learner says so.
  claim every turn in result {
    @exam.topics.has(turn.topic)
      and turn.answer == match turn.teacher {
        :host => @saved.guest.answers.get(turn.topic.id)
        :guest => @saved.host.answers.get(turn.topic.id)
      }
  }

  claim if @is_dated_by(now) {
    every turn in result {
      turn.is_over == (turn.answer is not none or turn.ends <= now)
    }
  }

  // An agenda that's up to date has two turns for each trade that the pair could make in the time.
  claim if is_full(@saved.trades, @exam.topics, @host, @guest, @saved.plan.room())
      and not @saved.has_withdrawals() {
    result.size == 2 * min(matching.trades_between(@exam.topics, @host, @guest), @saved.plan.room())
  }

  // Nobody is kept past the end that they agreed to.
  claim every turn in result { turn.ends <= @saved.plan.ends() }

  trades = @trades_at_start()
  var listed = List<Turn>()
  for at, trade in trades {
    invariant listed.map(turn => (turn.teacher, turn.topic.id, turn.starts))
      == range_list(0, at).flat_map(i => @turns_due(trades[i], 2 * i))
    invariant listed.any(turn => now < turn.ends)
      == any i in 0..at { @trade_runs_past(trades[i], 2 * i, now) }
    invariant listed.any(turn => turn.answer is none and now < turn.ends)
      == any i in 0..at { @trade_awaits_a_turn(trades[i], 2 * i, now) }
    invariant if is_full(@saved.trades, @exam.topics, @host, @guest, @saved.plan.room())
        and not @saved.has_withdrawals() {
      listed.size == 2 * at
    }

    if @turn(trade, :host, 2 * at, now) is some(first) { listed.push(first) }
    if @turn(trade, :guest, 2 * at, now) is some(second) { listed.push(second) }
  }

  listed
}

pub fn Agenda.has_turn_left(self, now: Moment) -> Bool {
  claim result == @runs_past(now)

  @turns(now).any(turn => now < turn.ends)
}

pub fn Agenda.has_turn_to_go(self, now: Moment) -> Bool {
  claim result == @awaits_a_turn(now)

  @turns(now).any(turn => turn.answer is none and now < turn.ends)
}

// These have the meeting's slots, two each. Until it starts, that's those that stand today.
fn Agenda.trades_at_start(self) -> List<Trade> {
  claim identical(result, @slotted())

  @saved.trades.filter(trade => {
    @is_marked(trade, :host, @saved.plan.starts)
      or @is_marked(trade, :guest, @saved.plan.starts)
      or (@stands(trade, :host, @saved.plan.starts) and @stands(trade, :guest, @saved.plan.starts))
  })
}

// `trade` has two slots, from `first_slot`. Returns none if the turn is set aside.
fn Agenda.turn(self, trade: Trade, teacher: Side, first_slot: Size, now: Moment) -> Turn? {
  claim (result is not none)
    == if teacher is :host { @has_first(trade, first_slot) } else { @has_second(trade, first_slot) }

  topic = try @exam.topic(trade.topic_of(teacher))
  slot = if teacher is :host { first_slot } else { first_slot + 1 }
  (starts, ends) = (@saved.plan.time_after(slot), @saved.plan.time_after(slot + 1))

  // Half a trade isn't even, so a turn needs both. But once the first has ended, it stays, and the
  // second is owed.
  is_due =
    @stands(trade, :host, @saved.plan.time_after(first_slot + 1)) and @stands(trade, :guest, ends)
  is_marked = @is_marked(trade, teacher, ends)
  if not is_marked and not is_due { return none }

  // A withdrawn turn only gets here if it had ended, though the clock may have been set back since.
  is_over = is_marked or ends <= now or @withdrawal(trade, teacher) is not none
  Turn { teacher, topic, starts, ends, answer: @answer(trade, teacher), is_over }
}

// Whether nothing has taken this turn away before `until`. A turn that's marked has happened, so
// it needs no offer.
fn Agenda.stands(self, trade: Trade, teacher: Side, until: Moment) -> Bool {
  topic_id = trade.topic_of(teacher)
  was_listed =
    is_listed(@exam.topics, topic_id) or (@exam.removed.get(topic_id) is some(at) and until <= at)
  was_offered = match @withdrawal(trade, teacher) {
    some(:at(at)) => until <= at
    some(:before_start) => false
    none =>
      (if teacher is :host { @host.get(topic_id) } else { @guest.get(topic_id) }) == :can_explain
  }

  was_listed and (was_offered or @is_marked(trade, teacher, until))
}

// An answer that has been undone counts up to then, so that undoing doesn't rewrite the past.
fn Agenda.is_marked(self, trade: Trade, teacher: Side, until: Moment) -> Bool {
  undone = match teacher {
    :host => @saved.guest.undone.get(trade.host_topic)
    :guest => @saved.host.undone.get(trade.guest_topic)
  }

  @answer(trade, teacher) is not none or (undone is some(at) and until <= at)
}

fn Agenda.answer(self, trade: Trade, teacher: Side) -> Mark? {
  match teacher {
    :host => @saved.guest.answers.get(trade.host_topic)
    :guest => @saved.host.answers.get(trade.guest_topic)
  }
}

fn Agenda.withdrawal(self, trade: Trade, teacher: Side) -> Withdrawal? {
  match teacher {
    :host => @saved.host.withdrawn.get(trade.host_topic)
    :guest => @saved.guest.withdrawn.get(trade.guest_topic)
  }
}
