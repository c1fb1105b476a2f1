// A slow, plain model of one exam, for histories.tests. It's written from SPEC.md and NOTES.md, and
// calls none of the server's code. A student, a topic and a meeting are each known by a number.
import ./mark { Mark }

pub const names: List<Text> = ["Cy", "Ann", "Bo"]  // They don't join in alphabetical order.

// When a plan is for. Its turns always take 10 minutes.
pub data Span { starts: Moment, minutes: Int }

pub type Deed =
  | mark(topic: Int, chosen: Mark)
  | star(topic: Int, is_starred: Bool)
  | invite(guest: Int, span: Span)
  | change(meeting: Int, change: Change)
  | join
  | leave

pub type Change =
  | accept
  | call_off
  | suggest(span: Span)
  | update
  | start
  | answer(topic: Int, chosen: Mark)
  | undo(topic: Int)

pub type Stage = proposed(by: Int) | agreed | called_off | deleted

pub data Lesson { teacher: Int, topic: Int, answer: Mark? = none }

// A lesson on an agenda, which starts when `slot` turns' time has passed.
pub data Turn {
  lesson: Lesson,
  slot: Int,
  is_lost: Bool = false,  // Whether it only stays because it has an answer or has ended.
}

// Each two of the lessons are a trade.
pub data Meeting {
  host: Int,
  guest: Int,
  starts: Moment,
  minutes: Int,
  stage: Stage,
  lessons: List<Lesson> = [],
  fixed: List<Turn>? = none,  // Its agenda, once it has started. Turns can only be struck off this.
  was_marked: Bool = false,
}

pub data Model {
  exam_starts: Moment,
  topics: List<Int>,
  students: Set<Int> = Set(),
  marks: Map<(Int, Int), Mark> = Map(),  // by student and topic
  stars: Set<(Int, Int)> = Set(),        // the same
  meetings: List<Meeting> = [],
}

pub fn Meeting.has(self, student: Int) -> Bool {
  @stage is not :deleted and (@host == student or @guest == student)
}

pub fn Model.is_open(self, meeting: Meeting, now: Moment) -> Bool {
  ends = @agenda(meeting).last().map(turn => meeting.end_of(turn.slot)) else meeting.starts
  meeting.stage is :proposed(_) | :agreed and now < ends and not meeting.was_marked
}

pub fn Model.could_teach(self, teacher: Int, learner: Int) -> List<Int> {
  @topics.filter(topic => {
    @marks.get((teacher, topic)) == :can_explain and @marks.get((learner, topic)) == :needed
  })
}

pub fn Model.trades(self, a: Int, b: Int) -> Int {
  min(@could_teach(a, b).size, @could_teach(b, a).size)
}

// `at` is the meeting's number.
pub fn Model.lay_out(self, at: Int, now: Moment) -> List<Lesson> {
  meeting = @meetings[at]
  (host, guest) = (meeting.host, meeting.guest)
  var count = @trades(host, guest)
  while meeting.end_of(2 * count - 1) > meeting.ends() { count -= 1 }

  (gives, gets) = (@choose(host, guest, count, at, now), @choose(guest, host, count, at, now))
  var lessons = List<Lesson>()
  for i in 0..count {
    lessons.push(Lesson { teacher: host, topic: gives[i] })
    lessons.push(Lesson { teacher: guest, topic: gets[i] })
  }

  lessons
}

fn Model.choose(self, teacher: Int, learner: Int, count: Int, at: Int, now: Moment) -> List<Int> {
  var best = List<Int>()
  for kind in [(false, true), (false, false), (true, true), (true, false)] {
    for topic in @could_teach(teacher, learner) {
      if (@is_booked(learner, topic, at, now), @stars.has((learner, topic))) == kind {
        best.push(topic)
      }
    }
  }

  @topics.filter(topic => best[..count].has(topic))
}

fn Model.is_booked(self, learner: Int, topic: Int, except: Int, now: Moment) -> Bool {
  for at, other in @meetings {
    if at == except or other.stage is not :agreed or not other.has(learner) { continue }
    for turn in @agenda(other) {
      is_lesson = turn.lesson.topic == topic and turn.lesson.teacher != learner
      if is_lesson and not other.is_over(turn, now) { return true }
    }
  }

  false
}

pub fn Model.ranking(self, me: Int) -> List<Int> {
  List
    .filled_by(names.size, i => Int(i))
    .filter(other => @trades(me, other) > 0)
    .sorted_by(other => {
      spare = (Int(@could_teach(me, other).size) - @could_teach(other, me).size).abs()
      (-@trades(me, other), -spare, names[other][..])
    })
}

pub fn Model.agenda(self, meeting: Meeting) -> List<Turn> {
  if meeting.fixed is some(turns) { return turns }

  var turns = List<Turn>()
  for trade in meeting.lessons.chunks(2) {
    if not trade.all(it => @is_offered(it)) { continue }
    for lesson in trade { turns.push(Turn { lesson, slot: turns.size }) }
  }

  turns
}

fn Model.is_offered(self, lesson: Lesson) -> Bool {
  @topics.has(lesson.topic) and @marks.get((lesson.teacher, lesson.topic)) == :can_explain
}

// Call this whenever time has passed, or a mark or a topic has changed.
pub fn Model.catch_up(edit self, now: Moment) {
  for star in copy @stars {
    if @marks.get(star) != :needed or not @topics.has(star.1) { _ = @stars.swap_remove(star) }
  }

  for at in 0..@meetings.size {
    meeting = copy @meetings[at]
    if meeting.stage is not :agreed or now < meeting.starts { continue }
    @meetings[at].fixed = @turns_left(meeting, now)
  }
}

fn Model.turns_left(self, meeting: Meeting, now: Moment) -> List<Turn> {
  turns = @agenda(meeting)
  turns
    .map(turn => Turn { ..turn, is_lost: not @stands(meeting, turn, turns, now) })
    .filter(
      turn => @topics.has(turn.lesson.topic) and (meeting.is_over(turn, now) or not turn.is_lost)
    )
}

fn Model.stands(self, meeting: Meeting, turn: Turn, turns: [Turn], now: Moment) -> Bool {
  if turn.is_lost or not @is_offered(turn.lesson) { return false }
  if turn.slot % 2 == 1 and meeting.end_of(turn.slot - 1) <= now { return true }

  other = turns.first_where(it => it.slot == turn.slot ^ 1) else return false
  (@is_offered(other.lesson) and not other.is_lost)
    or (other.lesson.answer is not none and @topics.has(other.lesson.topic))
}

pub fn Meeting.end_of(self, slot: Int) -> Moment { @starts + 10m * (slot + 1) }

pub fn Meeting.ends(self) -> Moment { @starts + 1m * @minutes }

fn Model.can_propose(self, span: Span, now: Moment) -> Bool {
  now < span.starts
    and 20 <= span.minutes <= 240
    and span.starts + 1m * span.minutes <= @exam_starts
}

pub fn Model.holds(self, meeting: Meeting, now: Moment) -> Bool {
  meeting.stage is :agreed
    and (now < meeting.starts or @agenda(meeting).any(turn => not meeting.is_over(turn, now)))
}

fn Meeting.is_over(self, turn: Turn, now: Moment) -> Bool {
  turn.lesson.answer is not none or @end_of(turn.slot) <= now
}

// Whether another meeting holds either student during this one, whose number is `at`.
pub fn Model.clashes(self, at: Int, meeting: Meeting, now: Moment) -> Bool {
  for i, other in @meetings {
    if i == at or not (other.has(meeting.host) or other.has(meeting.guest)) { continue }
    if @holds(other, now)
        and max(other.starts, meeting.starts) < min(other.ends(), meeting.ends()) {
      return true
    }
  }

  false
}

pub fn Model.open_meeting(self, a: Int, b: Int, now: Moment) -> Int? {
  @meetings.find_where(it => it.has(a) and it.has(b) and @is_open(it, now)).map(at => Int(at))
}

// Returns whether the deed is allowed. If it isn't, nothing changes.
pub fn Model.apply(edit self, me: Int, deed: Deed, now: Moment) -> Bool {
  if deed is not :join and not @students.has(me) { return false }

  match deed {
    :mark(topic, chosen) => {
      if not @topics.has(topic) { return false }
      @marks[(me, topic)] = chosen
    }
    :star(topic, is_starred) => {
      others = @topics.count(it => it != topic and @stars.has((me, it)))
      can_star = @marks.get((me, topic)) == :needed and others < 3
      if not @topics.has(topic) or (is_starred and not can_star) { return false }
      if is_starred { _ = @stars.add((me, topic)) } else { _ = @stars.swap_remove((me, topic)) }
    }
    :invite(guest, span) => {
      if @trades(me, guest) == 0 or @open_meeting(me, guest, now) is not none { return false }
      if not @can_propose(span, now) { return false }
      Span { starts, minutes } = span
      proposed = Meeting { host: me, guest, starts, minutes, stage: :proposed(me) }
      if @clashes(@meetings.size, proposed, now) { return false }
      @meetings.push(proposed)
    }
    :change(at, :undo(topic)) => return @undo(at, me, topic, now)
    :change(at, change) => {
      changed = @changed(at, me, change, now) else return false
      if change is :accept | :suggest(_) | :start and @clashes(at, changed, now) { return false }
      @meetings[at] = changed
      if change is :answer(topic, chosen) { @marks[(me, topic)] = chosen }
    }
    :join => {
      if now >= @exam_starts { return @students.has(me) }
      _ = @students.add(me)
    }
    :leave => @remove(me)
  }

  true
}

fn Model.undo(edit self, at: Int, me: Int, topic: Int, now: Moment) -> Bool {
  meeting = copy @meetings[at]
  if not meeting.has(me) { return false }
  if not meeting.lessons.any(it => it.topic == topic and it.answer is not none) { return true }

  var changed = @answered(meeting, me, topic, none) else return false
  changed.fixed = @turns_left(changed, now)
  if @holds(changed, now) and @clashes(at, changed, now) { return false }
  @meetings[at] = changed
  @marks[(me, topic)] = :needed
  true
}

pub fn Model.remove(edit self, student: Int) {
  _ = @students.swap_remove(student)
  @marks.retain((key, _) => key.0 != student)
  for edit meeting in @meetings {
    if meeting.has(student) { meeting.stage = :deleted }
  }
}

fn Model.changed(self, at: Int, me: Int, change: Change, now: Moment) -> Meeting? {
  meeting = @meetings[at]
  if not meeting.has(me) { return none }

  lessons = @lay_out(at, now)
  (is_agreed, is_asked) = (meeting.stage is :agreed, meeting.stage is :proposed(by) and by != me)
  match change {
    :answer(topic, chosen) if is_agreed and meeting.starts <= now =>
      @answered(meeting, me, topic, chosen)
    _ if not @is_open(meeting, now) => none
    :accept if is_asked and lessons.size > 0 and meeting.ends() <= @exam_starts => Meeting {
      ..meeting,
      stage: :agreed,
      lessons,
    }
    :call_off => Meeting { ..meeting, stage: :called_off, lessons: [], fixed: none }
    :suggest(_) if lessons.is_empty() => none
    :suggest(span) if span == Span { starts: meeting.starts, minutes: meeting.minutes } => none
    :suggest(span) if @can_propose(span, now) => Meeting {
      ..meeting,
      starts: span.starts,
      minutes: span.minutes,
      stage: :proposed(me),
      lessons: [],
      fixed: none,
    }
    :update if is_agreed and lessons.size > 0 and now < meeting.end_of(0) => Meeting {
      ..meeting,
      lessons,
      fixed: none,
    }
    :start if @agenda(meeting).is_empty() or @would_drop_a_turn(meeting) => none
    :start if is_agreed and now + 1m * meeting.minutes <= @exam_starts => Meeting {
      ..meeting,
      starts: now,
      fixed: none,
    }
    else => none
  }
}

fn Model.would_drop_a_turn(self, meeting: Meeting) -> Bool {
  afresh = @agenda(Meeting { ..meeting, fixed: none }).map(turn => turn.lesson)
  @agenda(meeting).any(turn => not afresh.has(turn.lesson))
}

fn Model.answered(self, take meeting: Meeting, me: Int, topic: Int, chosen: Mark?) -> Meeting? {
  var turns = @agenda(meeting)
  shown_at = try turns.find_where(it => it.lesson.topic == topic and it.lesson.teacher != me)
  at = try meeting.lessons.find(turns[shown_at].lesson)
  meeting.lessons[at].answer = chosen
  turns[shown_at].lesson.answer = chosen
  Meeting { ..meeting, fixed: turns, was_marked: true }
}
