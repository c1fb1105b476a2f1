// Which topics a learner gets, when they can't have all that their partner could teach them.
import ./exam { Topic }

// Both have topics' ids. A topic is booked if they're to learn it in another meeting.
pub data Priorities { booked: Set<Text> = Set(), starred: List<Text> = [] }

// `offered` is in the instructor's order, and so is the result.
pub fn choose(offered: [Topic], count: Int, wants: Priorities) -> List<Topic> {
  require 0 <= count <= offered.size

  best_positions(offered.map(topic => tier(wants, topic.id)), count).map(at => offered[at])
}

// The lowest is chosen first.
fn tier(wants: Priorities, topic_id: Str) -> Int {
  (if wants.booked.has(topic_id) { 2 } else { 0 }) + if wants.starred.has(topic_id) { 0 } else { 1 }
}

// Returns the positions of the lowest tiers, in order. A tie goes to the earlier one.
fn best_positions(tiers: [Int], count: Int) -> List<Int> {
  require 0 <= count <= tiers.size

  var positions = List.filled_by(tiers.size, at => Int(at))
  positions.sort_by(at => (tiers[at], at))
  positions.truncate(count)
  positions.sort()
  positions
}
