// A meeting's trades are saved when the two agree, so that each can prepare. Its turns are worked
// out whenever they're shown, so that they never go by a mark that has since changed.
import ./exam { Topic }
import ./mark { Mark, Marks }
import ./matching { can_teach }
import ./meeting { Meeting, Trade }

pub fn lay_out(topics: [Topic], host: Marks, guest: Marks) -> List<Trade> {
  claim if exam.have_distinct_ids(topics) { has_every_trade(result, topics, host, guest) }

  shared = matching.overlap(topics, host, guest)
  List.filled_by(shared.trade_count(), i => Trade {
    host_topic: shared.gives[i].id,
    guest_topic: shared.gets[i].id,
  })
}

// Whether these are as many trades as the pair could make, each suits their marks and the exam's
// list, and no topic comes twice.
pub fn has_every_trade(trades: [Trade], topics: [Topic], host: Marks, guest: Marks) -> Bool {
  trades.size == matching.trades_between(topics, host, guest)
    and trades.all(it => is_lesson(it.host_topic, topics, host, guest))
    and trades.all(it => is_lesson(it.guest_topic, topics, guest, host))
    and has_no_repeats(trades)
}

// A removed topic's marks stay, so `can_teach` alone would let it through.
fn is_lesson(topic_id: Str, topics: [Topic], teacher: Marks, learner: Marks) -> Bool {
  is_listed(topics, topic_id) and can_teach(teacher, learner, topic_id)
}

fn has_no_repeats(trades: [Trade]) -> Bool {
  every i in 0..trades.size {
    every earlier in 0..i {
      trades[earlier].host_topic != trades[i].host_topic
        and trades[earlier].guest_topic != trades[i].guest_topic
    }
  }
}

fn is_listed(topics: [Topic], topic_id: Str) -> Bool { topics.any(topic => topic.id == topic_id) }

pub type Side = host | guest

// A turn that has its learner's `answer` is over, and asks nothing of anyone.
pub data Turn { teacher: Side, topic: Topic, answer: Mark? }

pub fn turns(saved: Meeting, topics: [Topic], host: Marks, guest: Marks) -> List<Turn> {
  // Nobody is asked to explain a topic that they've marked as needed.
  claim every turn in result {
    if turn.answer is none {
      match turn.teacher {
        :host => host.get(turn.topic.id) != :needed
        :guest => guest.get(turn.topic.id) != :needed
      }
    }
  }

  // Until a turn is over, the two alternate, and teach as much as they learn.
  claim if not saved.has_answers() { alternates(result) }

  // After that too, nobody is asked to give a turn without getting one back.
  claim every i in 0..result.size { result[i].answer is not none or is_paid_back(result, i) }

  // No turn is left out, made up, repeated or moved.
  claim result.map(turn => (turn.teacher, turn.topic.id)) == all_due(saved, topics, host, guest)
  claim every turn in result { has_turn(saved, turn.teacher, turn.topic.id) }

  // A turn is only over when its learner says so.
  claim every turn in result {
    topics.has(turn.topic)
      and turn.answer == match turn.teacher {
        :host => saved.guest.answers.get(turn.topic.id)
        :guest => saved.host.answers.get(turn.topic.id)
      }
  }

  // An agenda that's up to date has two turns for each trade that the pair could make.
  claim if has_every_trade(saved.trades, topics, host, guest) {
    result.size == 2 * matching.trades_between(topics, host, guest)
  }

  var listed = List<Turn>()
  for at, trade in saved.trades {
    invariant if has_every_trade(saved.trades, topics, host, guest) { listed.size == 2 * at }

    first = standing_turn(:host, trade.host_topic, topics, host, saved.guest.answers)
    second = standing_turn(:guest, trade.guest_topic, topics, guest, saved.host.answers)
    match (first, second) {
      (some(hosts), some(guests)) => {
        listed.push(hosts)
        listed.push(guests)
      }
      // Half a trade isn't even, so it only stays if it has already happened.
      (some(half), none) | (none, some(half)) => if half.answer is not none { listed.push(half) }
      (none, none) => {}
    }
  }

  listed
}

pub spec fn has_turn(saved: Meeting, teacher: Side, topic_id: Str) -> Bool {
  match teacher {
    :host => saved.trades.any(trade => trade.host_topic == topic_id)
    :guest => saved.trades.any(trade => trade.guest_topic == topic_id)
  }
}

spec fn alternates(listed: [Turn]) -> Bool {
  listed.size % 2 == 0
    and every i in 0..listed.size { (listed[i].teacher is :host) == (i % 2 == 0) }
}

// Whether the turn at `i` is one of a pair, in which the host teaches and then the guest does.
spec fn is_paid_back(listed: [Turn], i: Int) -> Bool {
  require 0 <= i < listed.size

  match listed[i].teacher {
    :host => i + 1 < listed.size and listed[i + 1].teacher is :guest
    :guest => i > 0 and listed[i - 1].teacher is :host
  }
}

pub spec fn all_due(saved: Meeting, topics: [Topic], host: Marks, guest: Marks) -> [(Side, Text)] {
  saved.trades.flat_map(trade => turns_due(trade, saved, topics, host, guest))
}

// The teacher and topic of each turn that a trade should put on the agenda. That's both of its
// turns if each is over or still offered, and otherwise any that's over. A removed topic is
// neither.
spec fn turns_due(
  trade: Trade,
  saved: Meeting,
  topics: [Topic],
  host: Marks,
  guest: Marks,
) -> [(Side, Text)] {
  (first, second) = (trade.host_topic, trade.guest_topic)
  first_is_over = is_listed(topics, first) and saved.guest.answers.has(first)
  second_is_over = is_listed(topics, second) and saved.host.answers.has(second)
  is_whole = (first_is_over or is_offered(topics, host, first))
    and (second_is_over or is_offered(topics, guest, second))
  if is_whole { return [(Side.host, first), (Side.guest, second)] }
  if first_is_over { return [(Side.host, first)] }
  if second_is_over { return [(Side.guest, second)] }
  []
}

spec fn is_offered(topics: [Topic], teacher: Marks, topic_id: Str) -> Bool {
  is_listed(topics, topic_id) and teacher.get(topic_id) == :can_explain
}

// Returns none if the topic has been removed, or if it's still to come and is no longer offered.
fn standing_turn(
  teacher: Side,
  topic_id: Str,
  topics: [Topic],
  offers: Marks,
  answers: Marks,
) -> Turn? {
  topic = try topics.first_where(it => it.id == topic_id)
  if not answers.has(topic_id) and offers.get(topic_id) != :can_explain { return none }
  Turn { teacher, topic, answer: answers.get(topic_id) }
}
