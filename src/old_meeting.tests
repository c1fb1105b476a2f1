fn upgraded(stage: Stage, turn_minutes: TurnMinutes, trade_count: Size) -> Meeting {
  with_length(MeetingV1 {
    host: Seat { student_id: "ann" },
    guest: Seat { student_id: "bo" },
    plan: PlanV1 { starts: Moment.epoch(), place: "The library", turn_minutes },
    stage,
    trades: List.filled_by(trade_count, i => Trade { host_topic: "h{i}", guest_topic: "g{i}" }),
  })
}

test "a meeting that was agreed keeps its agenda and gets its length, even over the limit" {
  (turn_minutes, trades, minutes) = each((10, 1, 20), (15, 3, 90), (60, 30, 3600))
  saved = upgraded(:agreed, turn_minutes, trades)
  expect saved.trades.size == trades
  expect saved.plan == Plan { starts: Moment.epoch(), place: "The library", turn_minutes, minutes }
}

test "an invitation gets an hour, or two turns if that's longer" {
  (turn_minutes, minutes) = each((3, 60), (30, 60), (31, 62), (60, 120))
  expect upgraded(:proposed("ann"), turn_minutes, 0).plan.minutes == minutes
}
