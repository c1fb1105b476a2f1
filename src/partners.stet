// The classmates that a student could trade with.
import server/backend { Now, User }
import ./access
import ./matching { Overlap }
import ./state { State }

pub data Partner { key id: Text, name: Text, trades: Int, overlap: Overlap, open_meeting_id: Text? }

// `best` is the top of the ranking, which has `total` partners in all.
pub data Ranking { best: List<Partner>, total: Int, classmates: Int }

export query ranking(user: User, now: Now, db: State, exam_id: Text, limit: Int) -> Ranking {
  me = access.student(db, user, exam_id)
  classmates = me.classmates(db)
  var ranked = matching.rank(classmates)
  total = ranked.size
  ranked.truncate(limit.clamp(0, total))
  best = ranked.map(found => Partner {
    id: found.id,
    name: found.name,
    trades: found.overlap.trade_count(),
    overlap: found.overlap,
    open_meeting_id: me.open_meeting_with(db, found.id, now),
  })

  Ranking { best, total, classmates: classmates.size }
}
