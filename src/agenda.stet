// A meeting's trades are saved when the two agree, so that each can prepare. Its turns are worked
// out whenever they're shown, so that they never go by a mark that has since changed.
import ./exam { Topic }
import ./mark { Mark, Marks }
import ./matching { can_teach }
import ./meeting { Meeting, Trade }

pub fn lay_out(topics: [Topic], host: Marks, guest: Marks) -> List<Trade> {
  claim if exam.have_distinct_ids(topics) { has_every_trade(result, topics, host, guest) }

  shared = matching.overlap(topics, host, guest)
  List.filled_by(shared.trade_count(), i => Trade {
    host_topic: shared.gives[i].id,
    guest_topic: shared.gets[i].id,
  })
}

// Whether these are as many trades as the pair could make, each suits their marks and the exam's
// list, and no topic comes twice.
pub fn has_every_trade(trades: [Trade], topics: [Topic], host: Marks, guest: Marks) -> Bool {
  trades.size == matching.trades_between(topics, host, guest)
    and are_lessons(trades.map(it => it.host_topic), topics, host, guest)
    and are_lessons(trades.map(it => it.guest_topic), topics, guest, host)
}

// A removed topic's marks stay, so `can_teach` alone would let it through.
fn are_lessons(ids: [Text], topics: [Topic], teacher: Marks, learner: Marks) -> Bool {
  every i in 0..ids.size {
    can_teach(teacher, learner, ids[i])
      and topics.any(topic => topic.id == ids[i])
      and every earlier in 0..i { ids[earlier] != ids[i] }
  }
}

pub type Side = host | guest

// A turn that has its learner's `answer` is over, and asks nothing of anyone.
pub data Turn { teacher: Side, topic: Topic, answer: Mark? }

pub fn turns(saved: Meeting, topics: [Topic], host: Marks, guest: Marks) -> List<Turn> {
  // Nobody is asked to explain a topic that they've marked as needed.
  claim every turn in result {
    if turn.answer is none {
      match turn.teacher {
        :host => host.get(turn.topic.id) != :needed
        :guest => guest.get(turn.topic.id) != :needed
      }
    }
  }

  // Until a turn is over, the two alternate, and teach as much as they learn.
  claim if not saved.has_answers() { alternates(result) }

  var listed = List<Turn>()
  for trade in saved.trades {
    first = standing_turn(:host, trade.host_topic, topics, host, saved.guest.answers)
    second = standing_turn(:guest, trade.guest_topic, topics, guest, saved.host.answers)
    match (first, second) {
      (some(hosts), some(guests)) => {
        listed.push(hosts)
        listed.push(guests)
      }
      // Half a trade isn't even, so it only stays if it has already happened.
      (some(half), none) | (none, some(half)) => if half.answer is not none { listed.push(half) }
      (none, none) => {}
    }
  }

  listed
}

spec fn alternates(listed: [Turn]) -> Bool {
  listed.size % 2 == 0
    and every i in 0..listed.size { (listed[i].teacher is :host) == (i % 2 == 0) }
}

// Returns none if the topic has been removed, or if it's still to come and is no longer offered.
fn standing_turn(
  teacher: Side,
  topic_id: Str,
  topics: [Topic],
  offers: Marks,
  answers: Marks,
) -> Turn? {
  topic = try topics.first_where(it => it.id == topic_id)
  if not answers.has(topic_id) and offers.get(topic_id) != :can_explain { return none }
  Turn { teacher, topic, answer: answers.get(topic_id) }
}
