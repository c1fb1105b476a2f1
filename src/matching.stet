// How two students' marks interlock.
import extra/text_order
import ./exam { Topic }
import ./mark { Marks }

// What one student could explain to another, and what they could learn from them, in the exam's
// order.
pub data Overlap { gives: List<Topic>, gets: List<Topic> }

// The brief's rule, written apart from the code that follows it.
pub fn trades_between(topics: [Topic], a: Marks, b: Marks) -> Int {
  min(
    topics.count(topic => a.get(topic.id) == :can_explain and b.get(topic.id) == :needed),
    topics.count(topic => b.get(topic.id) == :can_explain and a.get(topic.id) == :needed),
  )
}

// This is for claims and rules too, so `overlap` doesn't call it.
pub fn can_teach(teacher: Marks, learner: Marks, topic_id: Str) -> Bool {
  teacher.get(topic_id) == :can_explain and learner.get(topic_id) == :needed
}

pub fn overlap(topics: [Topic], mine: Marks, theirs: Marks) -> Overlap {
  claim result.trade_count() == trades_between(topics, mine, theirs)

  // Each list has just the exam's topics that its teacher offers and its learner needs. "Got it"
  // isn't an offer, and nor is leaving a topic unmarked.
  claim every topic: Topic {
    result.gives.has(topic) == (topics.has(topic) and can_teach(mine, theirs, topic.id))
      and result.gets.has(topic) == (topics.has(topic) and can_teach(theirs, mine, topic.id))
  }

  Overlap {
    gives: topics.filter(
      topic => mine.get(topic.id) == :can_explain and theirs.get(topic.id) == :needed
    ),
    gets: topics.filter(
      topic => theirs.get(topic.id) == :can_explain and mine.get(topic.id) == :needed
    ),
  }
}

pub fn Overlap.trade_count(self) -> Int {
  // Neither is counted on for more topics than they have.
  claim result <= @gives.size and result <= @gets.size

  min(@gives.size, @gets.size)
}

pub proof fn both_count_the_same(topics: [Topic], a: Marks, b: Marks) {
  claim overlap(topics, a, b).trade_count() == overlap(topics, b, a).trade_count()
}

pub data Match { id: Text, name: Text, overlap: Overlap }

// Keeps the classmates who have a trade, with the most trades first. A tie goes to the one with
// more topics to spare, and then by name.
pub fn rank(classmates: [Match]) -> List<Match> {
  claim is_permutation(result, classmates.filter(it => it.overlap.trade_count() > 0))
  claim every i in 0..result.size {
    every earlier in 0..i {
      result[earlier].overlap.trade_count() >= result[i].overlap.trade_count()
    }
  }

  // These follow from the permutation, but the proof of `partners.ranking` needs them spelled out.
  claim every found in result {
    found.overlap.trade_count() > 0 and any it in classmates { identical(it, found) }
  }

  claim every it in classmates {
    it.overlap.trade_count() == 0 or any found in result { identical(it, found) }
  }

  claim if classmates.all_distinct(it => it.id) { result.all_distinct(it => it.id) }

  var ranked = classmates.filter(it => it.overlap.trade_count() > 0)
  ranked.sort_by(
    it => (
      -it.overlap.trade_count(),
      -max(it.overlap.gives.size, it.overlap.gets.size),
      text_order.sort_key(it.name),
    )
  )
  ranked
}
