// The classmates that a student could trade with.
import server/backend { User }
import ./access
import ./exam { Topic }
import ./matching
import ./state { State }

pub data Partner {
  key id: Text,
  name: Text,
  trades: Int,
  you_explain: List<Topic>,
  they_explain: List<Topic>,
}

// `best` is the top of the ranking, which has `total` partners in all.
pub data Ranking { best: List<Partner>, total: Int, classmates: Int }

export query ranking(user: User, db: State, exam_id: Text, limit: Int) -> Ranking {
  classmates = access.student(db, user, exam_id).classmates(db)
  var ranked = matching.rank(classmates)
  total = ranked.size
  ranked.truncate(limit.clamp(0, total))
  best = ranked.map(found => Partner {
    id: found.id,
    name: found.name,
    trades: found.overlap.trade_count(),
    you_explain: found.overlap.gives,
    they_explain: found.overlap.gets,
  })

  Ranking { best, total, classmates: classmates.size }
}
