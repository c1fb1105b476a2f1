// A meeting as it was saved before plans had lengths.
import server/store
import ./meeting { Meeting, Place, Plan, Seat, Stage, Trade, TurnMinutes }

pub data PlanV1 { starts: Moment, place: Place, turn_minutes: TurnMinutes = 10 }

pub data MeetingV1 { host: Seat, guest: Seat, plan: PlanV1, stage: Stage, trades: List<Trade> = [] }
  where host.student_id != guest.student_id

pub MeetingV1 is store.Row

// One that has an agenda is as long as that, counting the turns that are set aside.
pub fn with_length(take was: MeetingV1) -> Meeting {
  MeetingV1 { host, guest, plan, stage, trades } = take was
  PlanV1 { starts, place, turn_minutes } = take plan
  minutes = if trades.is_empty() {
    max(60, 2 * turn_minutes)
  } else {
    2 * trades.size * turn_minutes
  }

  Meeting { host, guest, plan: Plan { starts, place, turn_minutes, minutes }, stage, trades }
}
