// Which topics a learner gets, when they can't have all that their partner could teach them.
import ./exam { Topic }

// Both have topics' ids. A topic is booked if they're to learn it in another meeting.
pub data Priorities { booked: Set<Text> = Set(), starred: List<Text> = [] }

// `offered` is in the instructor's order, and so is the result.
pub fn choose(offered: [Topic], count: Int, wants: Priorities) -> List<Topic> {
  require 0 <= count <= offered.size
  claim result.size == count and result.all(topic => offered.has(topic))
  claim if exam.have_distinct_ids(offered) { exam.have_distinct_ids(result) }
  claim if exam.have_distinct_ids(offered) { is_best_choice(result, offered, wants) }

  best_positions(offered.map(topic => tier(wants, topic.id)), count).map(at => offered[at])
}

// Nothing that's left out should have been chosen first, and the rest keep their order.
spec fn is_best_choice(chosen: [Topic], offered: [Topic], wants: Priorities) -> Bool {
  opaque

  every i, a in offered {
    every j, b in offered {
      every at, topic in chosen {
        if topic.id == a.id {
          (chosen.any(it => it.id == b.id) or is_preferred(wants, a.id, b.id, i < j))
            and every later in at + 1..chosen.size { chosen[later].id != b.id or i < j }
        }
      }
    }
  }
}

spec fn is_preferred(wants: Priorities, a: Str, b: Str, is_earlier: Bool) -> Bool {
  if wants.booked.has(a) != wants.booked.has(b) { return wants.booked.has(b) }
  if wants.starred.has(a) != wants.starred.has(b) { return wants.starred.has(a) }
  is_earlier
}

// The lowest is chosen first.
fn tier(wants: Priorities, topic_id: Str) -> Int {
  (if wants.booked.has(topic_id) { 2 } else { 0 }) + if wants.starred.has(topic_id) { 0 } else { 1 }
}

// Returns the positions of the lowest tiers, in order. A tie goes to the earlier one.
fn best_positions(tiers: [Int], count: Int) -> List<Int> {
  require 0 <= count <= tiers.size
  claim result.size == count and result.all(at => 0 <= at < tiers.size)
  claim every i in 0..result.size {
    every earlier in 0..i { result[earlier] < result[i] }
  }

  claim every at in result {
    every other in 0..tiers.size {
      result.has(other) or tiers[at] < tiers[other] or (tiers[at] == tiers[other] and at < other)
    }
  }

  var positions = List.filled_by(tiers.size, at => Int(at))
  positions.sort_by(at => (tiers[at], at))
  positions.truncate(count)
  positions.sort()
  positions
}
