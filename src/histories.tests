// Plays generated histories of a class on both the server and a model. After each step, the two
// have to agree on whether it was allowed, and on what each student and the instructor are shown.
import calls { Edit, Seen }
import random { Rng }
import sim
import server/scenarios { kill, start, wait }
import ./class_model { Change, Deed, Lesson, Model, names, Span }
import ./enrollment
import ./exams
import ./helpers { Class, mark_for, midterm, new_class, Student }
import ./home
import ./invitations { Terms }
import ./main { play }
import ./mark { Mark }
import ./marks
import ./meeting { Plan }
import ./meetings { OwnMeeting }
import ./overview
import ./partners
import ./stars
import ./topics
import ./turns

with scenarios

test "the server agrees with a plain model of a class" (seed: sim.Seed) {
  set_time_limit(5m)
  play(() => {
    var history = History(seed)
    for _ in 0..60 {
      history.take_step()
      history.compare()
    }
  })
}

// The histories above seldom get far into one meeting.
test "it agrees with the model while a pair answers and undoes" (seed: sim.Seed) {
  set_time_limit(5m)
  play(() => {
    var history = History(seed)
    span = Span { starts: Clock.now() + 1m, minutes: history.pick([20, 40, 60]) }
    history.attempt(0, :invite(1, span))
    history.attempt(1, :change(0, :accept))
    wait(90s)
    history.compare()
    for _ in 0..40 {
      history.take_step_in_first_meeting()
      history.compare()
    }
  })
}

// The model's numbers are positions in `students`, `terms` and `class.topics`, which only grow.
type History {
  rng: Rng,
  class: Class,
  students: List<Student>,
  model: Model,
  terms: List<Terms> = [],
}

// Every pair starts with a trade, and some have topics to spare.
fn History.new(seed: Int) -> History {
  class = new_class()
  var model = Model { exam_starts: midterm().starts, topics: [0, 1, 2, 3, 4, 5] }
  var students = List<Student>()
  for me, signs in ["+++???", "???+++", "?+??+?"] {
    students.push(class.student(names[me], signs))
    _ = model.students.add(me)
    for topic in 0..6 {
      model.marks[(me, topic)] = mark_for(signs[topic]) else continue
    }
  }

  History { rng: random.new(seed), class, students, model }
}

// ## Choosing a step
// Most are ones that should be allowed, so that a history gets far.

fn History.take_step(edit self) {
  me = @rng.below(names.size)
  match @rng.below(115) {
    0..=17 if not @model.students.has(me) => @attempt(me, :join)
    0..=17 => @attempt(me, :mark(@rng.below(@class.topics.size), @any_mark()))
    18..=33 => @attempt(me, :invite(@rng.below(names.size), @any_time()))
    34..=83 => @change_a_meeting(me)
    84..=90 => wait(@pick([7m, 21m, 63m]))
    91..=96 => @change_the_topics()
    97 => @move_the_exam()
    98 => if @pick([true, false]) { @attempt(me, :leave) } else { @remove(me) }
    100..=114 => @attempt(me, :star(@rng.below(@class.topics.size), @rng.below(5) > 0))
    else => {
      kill()
      start([])
    }
  }
}

fn History.take_step_in_first_meeting(edit self) {
  if @model.meetings[0].lessons.is_empty() { return @take_step() }
  lesson = @pick(copy @model.meetings[0].lessons)
  learner = 1 - lesson.teacher
  match @rng.below(40) {
    0..=17 => @attempt(learner, :change(0, :answer(lesson.topic, @any_mark())))
    18..=26 => @attempt(learner, :change(0, :undo(lesson.topic)))
    27..=29 => @attempt(lesson.teacher, :mark(lesson.topic, @any_mark()))
    30..=32 => wait(7m)
    33..=35 => @meet_the_third(learner)
    else => @take_step()
  }
}

// This takes the first meeting's time, if that has let its students go.
fn History.meet_the_third(edit self, me: Int) {
  at = @terms.size
  @attempt(me, :invite(2, Span { starts: Clock.now() + 5m, minutes: 20 }))
  if at < @terms.size { @attempt(2, :change(at, :accept)) }
}

fn History.pick<T: Copy + Owned>(edit self, choices: [T]) -> T { choices[@rng.below(choices.size)] }

fn History.any_mark(edit self) -> Mark {
  @pick([Mark.needed, :needed, :can_explain, :can_explain, :understood])
}

fn History.any_time(edit self) -> Span {
  Span {
    starts: Clock.now() + 1m * @pick([-5, 5, 5, 20, 20, 20, 90, 300]),
    minutes: @pick([19, 20, 20, 25, 39, 40, 40, 60, 60, 60, 240, 241]),
  }
}

fn History.change_a_meeting(edit self, anyone: Int) {
  if @terms.is_empty() {
    return @attempt(anyone, :invite((anyone + 1) % names.size, @any_time()))
  }

  at = max(@rng.below(@terms.size), @rng.below(@terms.size))
  saved = copy @model.meetings[at]
  topic = if saved.lessons.is_empty() { 0 } else { @pick(saved.lessons).topic }
  (answer, suggest) = (Change.answer(topic, @any_mark()), Change.suggest(@any_time()))
  next: Change = match saved.stage {
    :agreed => if Clock.now() < saved.starts { :start } else { copy answer }
    else => :accept
  }

  other = @pick([answer, :undo(topic), suggest, :accept, :call_off, :update, :start])
  @attempt(@pick([saved.host, saved.guest, anyone]), :change(at, @pick([next, other])))
}

// ## What the instructor does

fn History.change_the_topics(edit self) {
  (ida, exam_id, count) = (copy @class.ida, copy @class.id, @model.topics.size)
  if count < 5 {
    ida.send(Server.topics.add(exam_id, "Topic {@class.topics.size}"))
    @model.topics.push(@class.topics.size)
    @class.topics.push(ida.send(Server.exams.one(exam_id)).topics[count])
    return
  }

  topic = @model.topics.remove(@rng.below(count))
  if @pick([true, false]) {
    return ida.send(Server.topics.remove(exam_id, Seen.of(@class.topics[topic])))
  }

  to = @rng.below(count)
  next_id = @model.topics.get(to).map(next => @class.topics[next].id)
  ida.send(Server.topics.move(exam_id, @class.topics[topic].id, next_id))
  @model.topics.insert(to, topic)
}

fn History.move_the_exam(edit self) {
  @model.exam_starts = Clock.now() + @pick([6m, 45m, 10h])
  @class.move_exam(@model.exam_starts)
}

fn History.remove(edit self, student: Int) {
  @class.remove_student(@students[student])
  @model.remove(student)
}

// ## What a student does

fn History.attempt(edit self, me: Int, deed: Deed) {
  is_allowed = @model.apply(me, deed, Clock.now())
  @send(me, deed) catch refusal {
    // A broken rule or a panic would be another kind.
    expect not is_allowed and refusal.kind is :invalid | :forbidden | :not_found
    return
  }

  expect is_allowed
}

fn History.send(edit self, me: Int, deed: Deed) {
  client = copy @students[me].client
  match deed {
    :mark(topic, chosen) =>
      client.send(Server.marks.set(@class.topics[topic].id, @class.id, chosen))
    :star(topic, is_starred) =>
      client.send(Server.stars.set(@class.topics[topic].id, @class.id, is_starred))
    :invite(guest, span) => {
      plan = Plan { starts: span.starts, minutes: span.minutes, place: "The library" }
      id = client.send(Server.invitations.invite(@class.id, @students[guest].id, plan))
      @terms.push(client.send(Server.meetings.one(@class.id, id)).terms)
    }
    :change(at, change) => {
      @send_change(me, @terms[at], change)
      @terms[at] = client.send(Server.meetings.one(@class.id, @terms[at].id)).terms
    }
    :join => _ = client.send(Server.enrollment.join(@class.code))
    :leave => client.send(Server.enrollment.leave(@class.id))
  }
}

fn History.send_change(self, me: Int, terms: Terms, change: Change) {
  (client, seen) = (@students[me].client, Seen.of(terms))
  match change {
    :accept => client.send(Server.invitations.accept(seen))
    :call_off => client.send(Server.invitations.call_off(seen))
    :suggest(span) => {
      moving =
        Edit.of(terms.plan, Plan { ..terms.plan, starts: span.starts, minutes: span.minutes })
      _ = client.send(Server.invitations.suggest(@class.id, terms.id, moving))
    }
    :update => client.send(Server.turns.lay_out_again(seen))
    :start => client.send(Server.turns.start_now(seen))
    :answer(topic, chosen) =>
      client.send(Server.turns.answer(@class.topics[topic].id, @class.id, terms.id, chosen))
    :undo(topic) => client.send(Server.turns.undo(@class.topics[topic].id, @class.id, terms.id))
  }
}

// ## What everyone is shown

fn History.compare(edit self) {
  @model.catch_up(Clock.now())
  for me in @model.students {
    sheet = @students[me].client.send(Server.marks.sheet(@class.id)).topics
    expect sheet.map(it => it.id) == @ids_of(@model.topics)
    expect sheet.map(it => it.mark)
      == @model.topics.map(topic => copy @model.marks.get((me, topic)))
    expect sheet.map(it => it.is_starred)
      == @model.topics.map(topic => @model.stars.has((me, topic)))
    expect sheet.map(it => (it.class.needed, it.class.understood, it.class.can_explain))
      == @totals()
    @compare_ranking(me)
    @compare_meetings(me)
  }

  class = @class.ida.send(Server.overview.of_class(@class.id))
  agreed = @model.meetings.filter(it => it.stage is :agreed)
  expect class.topics.map(it => (it.needed, it.understood, it.can_explain)) == @totals()
  expect class.students.size == @model.students.size and class.meetings == agreed.size
  expect class.cleared
    == agreed.flat_map(it => it.lessons).count(it => it.answer is some(:understood | :can_explain))
}

fn History.compare_ranking(self, me: Int) {
  shown = @students[me].client.send(Server.partners.ranking(@class.id, 10))
  expected = @model.ranking(me)
  expect shown.best.map(it => it.name) == expected.map(other => names[other])
  expect shown.total == expected.size and shown.classmates == @model.students.size - 1
  for i, other in expected {
    partner = shown.best[i]
    expect partner.trades == @model.trades(me, other)
    expect partner.overlap.gives.map(it => it.id) == @ids_of(@model.could_teach(me, other))
    expect partner.overlap.gets.map(it => it.id) == @ids_of(@model.could_teach(other, me))
    expect partner.open_meeting_id
      == @model.open_meeting(me, other, Clock.now()).map(at => @terms[at].id)
  }
}

fn History.compare_meetings(self, me: Int) {
  var shown = @students[me].client.send(Server.meetings.list(@class.id))
  at_home = @students[me].client.send(Server.home.all_meetings())
  expect if Clock.now() < @model.exam_starts { at_home == shown } else { at_home.is_empty() }
  expect shown.size == @model.meetings.count(it => it.has(me))

  // This needs no model: nobody has two turns to go to at the same time.
  to_go = shown.flat_map(it => it.turns).filter(it => not it.is_over).sorted_by(it => it.starts)
  expect every i in 1..to_go.size { to_go[i - 1].ends <= to_go[i].starts }
  for at, saved in @model.meetings {
    if not saved.has(me) { continue }
    expect shown[0].terms == @terms[at]
    @compare_meeting(me, shown.remove(0), at)
  }
}

fn History.compare_meeting(self, me: Int, shown: OwnMeeting, at: Int) {
  saved = @model.meetings[at]

  // After Start now, they differ by as long as that call took to reach the server.
  expect saved.starts - 1ms <= shown.terms.plan.starts < saved.starts + 1s
  expect shown.is_open == @model.is_open(saved, Clock.now())
  expect shown.terms.plan.minutes == saved.minutes
  clashes = saved.stage is :proposed(_) and @model.clashes(at, saved, Clock.now())
  expect (shown.obstacle is not none)
    == (shown.is_open and (saved.ends() > @model.exam_starts or clashes))
  expect shown.trades == @model.trades(saved.host, saved.guest)
  expect (shown.status is :your_reply)
    == (shown.is_open and saved.stage is :proposed(by) and by != me)

  (agenda, fresh) = (@model.agenda(saved), @model.lay_out(at, Clock.now()))
  expect (shown.status is :no_turns) == (saved.stage is :agreed and agenda.is_empty())
  is_invitation = shown.is_open and saved.stage is :proposed(_)
  expect shown.fitting.flat_map(it => [it.host_topic, it.guest_topic])
    == if is_invitation { @ids_of(fresh.map(it => it.topic)) } else { [] }
  lessons = agenda.map(it => it.lesson)
  expect shown.turns.map(it => it.topic_id) == @ids_of(lessons.map(it => it.topic))
  expect shown.turns.map(it => (it.is_yours, it.answer))
    == lessons.map(it => (it.teacher == me, it.answer))
  expect shown.set_aside == saved.lessons.size - lessons.size
  expect shown.is_outdated
    == (shown.is_open
      and saved.stage is :agreed
      and fresh.size > 0
      and Clock.now() < saved.starts + 10m
      and (fresh != saved.lessons or fresh != lessons))
  for i, turn in shown.turns {
    expect turn.starts == shown.terms.plan.starts + 10m * agenda[i].slot
      and turn.ends == turn.starts + 10m
    expect turn.is_over == (turn.answer is not none or turn.ends <= Clock.now())
  }
}

fn History.ids_of(self, numbers: [Int]) -> List<Text> { numbers.map(at => @class.topics[at].id) }

fn History.totals(self) -> List<(Int, Int, Int)> {
  @model.topics.map(
    topic => (@total(topic, :needed), @total(topic, :understood), @total(topic, :can_explain))
  )
}

fn History.total(self, topic: Int, wanted: Mark) -> Int {
  @model.marks.count((key, chosen) => key.1 == topic and chosen == wanted)
}
