// The classmates that a student could trade with.
import server/backend { Now, User }
import ./access
import ./matching { Overlap }
import ./state { State }

pub data Partner { key id: Text, name: Text, trades: Int, overlap: Overlap, open_meeting_id: Text? }

// `best` is the top of the ranking, which has `total` partners in all.
pub data Ranking { best: List<Partner>, total: Int, classmates: Int }

export query ranking(user: User, now: Now, db: State, exam_id: Text, limit: Int) -> Ranking {
  claim succeeds == db.has_joined(exam_id, user.id)

  // Each partner is listed once, with the trades that the two could make, and the most come first.
  claim if succeeds {
    every partner in result.best {
      0 < partner.trades and partner.trades == db.trades_with(exam_id, user.id, partner.id)
    }
  }

  claim if succeeds { result.best.all_distinct(partner => partner.id) }
  claim if succeeds {
    every i in 1..result.best.size { result.best[i - 1].trades >= result.best[i].trades }
  }

  // Someone who has a trade is only left out if the list is full of others who have as many.
  claim if succeeds {
    every id: Text {
      trades = db.trades_with(exam_id, user.id, id)
      trades == 0
        or result.best.any(partner => partner.id == id)
        or (result.best.size >= limit and result.best.all(partner => partner.trades >= trades))
    }
  }

  me = access.student(db, user, exam_id)
  classmates = me.classmates(db)
  ranked = matching.rank(classmates)

  Ranking {
    best: first_partners(db, me, ranked, limit, now),
    total: ranked.size,
    classmates: classmates.size,
  }
}

fn first_partners(
  db: State,
  me: access.Student,
  ranked: [matching.Match],
  limit: Int,
  now: Moment,
) -> List<Partner> {
  proved require me.is_from(db)
  claim succeeds and result.size == limit.clamp(0, ranked.size)
  claim succeeds and every i in 0..result.size {
    result[i].id == ranked[i].id and result[i].trades == ranked[i].overlap.trade_count()
  }

  ranked[..limit.clamp(0, ranked.size)].map(found => Partner {
    id: found.id,
    name: found.name,
    trades: found.overlap.trade_count(),
    overlap: found.overlap,
    open_meeting_id: me.open_meeting_with(db, found.id, now),
  })
}
