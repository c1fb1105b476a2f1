// A meeting of two students, as it's saved. It begins as the host's invitation to the guest.
import server/store
import /share/timing
import ./mark { Mark, Marks }
import ./old_meeting { MeetingV1 }

// How many one student may send for one exam. Each is kept, and loaded with its guest's screens.
pub const max_invitations = 200

pub type Place = Text
  where not it.is_blank() and it.char_count() <= 200, "Say where, in up to 200 characters."

pub type TurnMinutes = Int where 3 <= it <= 60, "Choose from 3 to 60 minutes."

// What the two agree to. Its length is limited when it's proposed, and not by its type, since an
// old meeting may be longer.
pub data Plan { starts: Moment, place: Place, turn_minutes: TurnMinutes = 10, minutes: Int = 60 }

// Each `by` is a student's id.
pub type Stage = proposed(by: Text) | agreed | declined(by: Text) | canceled(by: Text)

pub type Side = host | guest

pub table Side.other(self) -> Side {
  :host  => :guest
  :guest => :host
}

// The id of the topic that each of them explains.
pub data Trade { host_topic: Text, guest_topic: Text }

pub fn Trade.topic_of(self, teacher: Side) -> Str {
  if teacher is :host { @host_topic } else { @guest_topic }
}

// When a teacher stopped offering one of a meeting's topics.
pub type Withdrawal = before_start | at(Moment)

pub data Seat {
  student_id: Text,
  answers: Marks = Map(),  // How they marked each topic after it was explained to them.

  // By topic id, for each of their offers that has changed since the start. For the rest, their
  // mark still says whether it was on offer then.
  withdrawn: Map<Text, Withdrawal> = Map(),

  // When they last took back an answer, by topic id. Until then it kept its turn on the agenda.
  undone: Map<Text, Moment> = Map(),
}

pub data Meeting { host: Seat, guest: Seat, plan: Plan, stage: Stage, trades: List<Trade> = [] }
  where host.student_id != guest.student_id and 2 * trades.size * plan.turn_minutes <= plan.minutes

pub Meeting is store.Row {
  version = 2
  fn upgrade(take old: MeetingV1) -> Meeting { old_meeting.with_length(old) }
}

pub fn Plan.ends(self) -> Moment { timing.end_of(@starts, @minutes) }

// One may start just as another ends.
pub fn Plan.overlaps(self, other: Plan) -> Bool {
  claim every at: Moment {
    if @starts <= at < @ends() and other.starts <= at < other.ends() { result }
  }

  claim if @ends() <= other.starts or other.ends() <= @starts { not result }

  @starts < other.ends() and other.starts < @ends()
}

// How many trades there's time for.
pub fn Plan.room(self) -> Int { timing.trades_that_fit(@minutes, @turn_minutes) }

pub fn Plan.time_after(self, turns: Int) -> Moment { @starts + 1m * @turn_minutes * turns }

// An update lays the turns out from the start, so after this one would land in the past.
pub fn Plan.is_past_first_turn(self, now: Moment) -> Bool { @time_after(1) <= now }

pub fn Meeting.includes(self, student_id: Str) -> Bool {
  @host.student_id == student_id or @guest.student_id == student_id
}

// This and the two below are for one of its students.
pub fn Meeting.side_of(self, student_id: Str) -> Side {
  if @host.student_id == student_id { :host } else { :guest }
}

fn Meeting.seat_of(self, student_id: Str) -> edit Seat { @seat(@side_of(student_id)) }

pub fn Meeting.partner_of(self, student_id: Str) -> Text {
  @seat(@side_of(student_id).other()).student_id
}

fn Meeting.seat(self, side: Side) -> edit Seat {
  if side is :host { @host } else { @guest }
}

pub fn Meeting.has_answers(self) -> Bool { @host.answers.size > 0 or @guest.answers.size > 0 }

// This counts an answer that has been undone.
pub fn Meeting.was_marked(self) -> Bool {
  @has_answers() or @host.undone.size > 0 or @guest.undone.size > 0
}

pub fn Meeting.has_answer(self, student_id: Str, topic_id: Str) -> Bool {
  @stage is :agreed and @seat_of(student_id).answers.has(topic_id)
}

pub fn Meeting.give_answer(edit self, student_id: Str, topic_id: Str, chosen: Mark) {
  @seat_of(student_id).answers[topic_id] = chosen
}

pub fn Meeting.undo_answer(edit self, student_id: Str, topic_id: Str, now: Moment) {
  edit seat = @seat_of(student_id)
  _ = seat.answers.swap_remove(topic_id)
  seat.undone[topic_id] = now
}

// Whether a change to this student's offer has to be noted in `withdrawn`. Only the first one after
// the start does, since changing a mark back restores nothing.
pub fn Meeting.goes_by_offer(self, student_id: Str, topic_id: Str, now: Moment) -> Bool {
  if @stage is not :agreed or now < @plan.starts { return false }
  side = @side_of(student_id)
  not @seat(side).withdrawn.has(topic_id) and @trades.any(it => it.topic_of(side) == topic_id)
}

pub fn Meeting.note_withdrawal(edit self, student_id: Str, topic_id: Str, when: Withdrawal) {
  claim @is_with_withdrawal(old self, student_id, topic_id, when)

  @seat_of(student_id).withdrawn[topic_id] = when
}

// Makes its turns go by today's marks again.
pub fn Meeting.forget_withdrawals(edit self) {
  @host.withdrawn = Map()
  @guest.withdrawn = Map()
}

pub spec fn Meeting.has_withdrawals(self) -> Bool {
  @host.withdrawn.size + @guest.withdrawn.size > 0
}

// Whether it's `was`, with this student's topic noted as withdrawn.
pub spec fn Meeting.is_with_withdrawal(
  self,
  was: Meeting,
  student_id: Str,
  topic_id: Str,
  when: Withdrawal,
) -> Bool {
  is_host = was.host.student_id == student_id
  (mine, was_mine) = if is_host { (@host, was.host) } else { (@guest, was.guest) }
  (@plan == was.plan and @stage == was.stage and identical(@trades, was.trades))
    and (if is_host { identical(@guest, was.guest) } else { identical(@host, was.host) })
    and identical(mine, Seat { ..was_mine, withdrawn: mine.withdrawn })
    and every id: Text {
      mine.withdrawn.get(id) == if id == topic_id { some(when) } else { was_mine.withdrawn.get(id) }
    }
}

// Whether it's still to come or under way, and so can be moved or canceled. `has_turn_left` says
// whether a turn on its agenda has yet to end.
pub fn Meeting.is_open(self, now: Moment, has_turn_left: fn() -> Bool) -> Bool {
  claim if @stage is :declined(_) | :canceled(_) { not result }
  claim if @stage is :agreed and @host.answers.size + @guest.answers.size > 0 { not result }
  claim if @stage is :agreed and @host.undone.size + @guest.undone.size > 0 { not result }

  match @stage {
    :proposed(_) => now < @plan.starts
    :agreed => not @was_marked() and (now < @plan.starts or has_turn_left())
    :declined(_) | :canceled(_) => false
  }
}

// Whether it keeps its two students from meeting anyone else during its plan. `has_turn_to_go` says
// whether a turn on its agenda has neither ended nor been marked.
pub fn Meeting.holds(self, now: Moment, has_turn_to_go: fn() -> Bool) -> Bool {
  @stage is :agreed and (now < @plan.starts or has_turn_to_go())
}
