// What the server saves, and the rules that it follows. Rows are held in memory, and each change is
// synced to a log on disk before the reply is sent.
part state_facts

import server/members
import server/private_rows { Private }
import server/saved_state
import server/store
import /share/timing
import ./agenda
import ./exam { Exam }
import ./mark { Marks, Stars }
import ./matching
import ./meeting { max_invitations, Meeting, Withdrawal }
import ./meeting_rules
import ./outbox { Outbox }
import ./roles { Role }

// A form shows the message that follows each `where`.
pub type UserName = Text
  where not it.is_blank() and it.char_count() <= 100, "Enter a name of up to 100 characters."

pub type State {
  // By user id. Show these to others, and not email addresses.
  pub names: store.Table<Text, UserName> = store.Table(),
  pub disabled_since: store.Table<Text, Moment> = store.Table(),                    // by user id
  pub exams: store.Table<Text, Exam, store.InMemory, ExamIndexes> = store.Table(),  // by id

  // By exam and student. Having a row here is what it means to have joined an exam. Each row's
  // owner is its exam, since classmates' marks have to be compared.
  pub marks: store.Table<(Text, Text), Private<Marks>, store.InMemory, MarkIndexes> = store.Table(),

  // By exam and student, and owned as marks are. A removed topic's id stays until the student's
  // next star, and doesn't count.
  pub stars: store.Table<(Text, Text), Private<Stars>> = store.Table(),

  // By exam and id. Each row's owner is its exam.
  pub meetings: store.Table<(Text, Text), Private<Meeting>, store.InMemory, MeetingIndexes> =
    store.Table(),

  // By sender, recipient and kind of news.
  pub last_mailed: store.Table<(Text, Text, Text), Moment> = store.Table(),

  // By recipient.
  pub outboxes: store.Table<Text, Outbox, store.InMemory, OutboxIndexes> = store.Table(),
  pub notes_warnings: Bool = false,  // Whether they have those that the last release mailed.
}

pub State is store.Tables

pub data ExamIndexes { instructor: store.Index<Text>, code: store.Index<Text> }

pub ExamIndexes is store.Indexes<Text, Exam> {
  fn add_keys(edit self, _id: Text, saved: Exam) {
    @instructor.add(saved.instructor_id)
    @code.add_unique(saved.code)
  }
}

pub data MarkIndexes { student: store.Index<Text> }

pub MarkIndexes is store.Indexes<(Text, Text), Private<Marks>> {
  fn add_keys(edit self, key: (Text, Text), _row: Private<Marks>) { @student.add(key.1) }
}

pub data MeetingIndexes {
  exam_and_student: store.Index<(Text, Text)>,
  exam_and_host: store.Index<(Text, Text)>,
  agreed_student: store.Index<Text>,
}

pub MeetingIndexes is store.Indexes<(Text, Text), Private<Meeting>> {
  fn add_keys(edit self, key: (Text, Text), row: Private<Meeting>) {
    saved = copy row.read_for_index(@exam_and_student)
    @exam_and_student.add((key.0, saved.host.student_id))
    @exam_and_student.add((key.0, saved.guest.student_id))
    @exam_and_host.add((key.0, saved.host.student_id))
    if saved.stage is :agreed {
      @agreed_student.add(saved.host.student_id)
      @agreed_student.add(saved.guest.student_id)
    }
  }
}

pub data OutboxIndexes { due: store.Due }

pub OutboxIndexes is store.Indexes<Text, Outbox> {
  fn add_keys(edit self, _id: Text, box: Outbox) { @due.add(box.due) }
}

pub const database = saved_state.Database<State>.new()

// Users sign in with an email address that they've shown is theirs. Their session is in a cookie.
pub const store_options: saved_state.Options = saved_state.Options {
  members: members.Options {
    token_transport: :cookie,
    names: :confirmed_emails,
    // So that an admin who leaves can be removed by another. Any admin can then demote or disable
    // the rest, so say that in your README.
    top_role: Role.admin.rank(),
  },
}

pub State is saved_state.Stored {
  keeps_members = true
  keeps_jobs = true
  staff_role = Role.instructor.rank()  // The lowest rank for an export that takes `Staff`.

  // This runs after every change, whichever mutation, job or sign-up made it. If a rule is broken,
  // nothing is saved.
  fn rules(before: State, after: State, edit tx: saved_state.Tx) {
    State {
      names,
      disabled_since,
      exams,
      marks,
      stars,
      meetings,
      last_mailed: _,
      outboxes,
      notes_warnings: _,
    } = after

    is_instructor = tx.role >= Role.instructor.rank()

    only_own_name = names.all_changes(before.names, (member_id, _, _) => member_id == tx.user_id)
    tx.guard_rule("only staff can set someone else's name", only_own_name or is_instructor)

    nobody_disabled = disabled_since.all_changes(before.disabled_since, (_, _, _) => false)
    is_admin = tx.role >= Role.admin.rank()
    kept_to_admins =
      tx.keeps_rule("only an admin can disable or enable someone", nobody_disabled or is_admin)
    proved require kept_to_admins

    only_own_exams = exams.all_old_rows(before.exams, saved => saved.instructor_id == tx.user_id)
      and exams.all_new_values(
        before.exams,
        saved => saved.instructor_id,
        id => id == tx.user_id and is_instructor,
      )
    kept_own_exams =
      tx.keeps_rule("only an instructor has exams, and only they can change them", only_own_exams)
    proved require kept_own_exams

    // An instructor can take a student out of their exam, but can't save a mark for them.
    only_own_marks = marks.all_changes(before.marks, (key, _, new_row) => {
      key.1 == tx.user_id or (new_row is none and before.is_set_by(key.0, tx.user_id))
    })

    kept_own_marks = tx.keeps_rule("only the learner can mark a topic", only_own_marks)
    proved require kept_own_marks

    only_own_stars = stars.all_changes(before.stars, (key, _, new_row) => {
      key.1 == tx.user_id or (new_row is none and before.is_set_by(key.0, tx.user_id))
    })

    kept_own_stars = tx.keeps_rule("only the learner can star a topic", only_own_stars)
    proved require kept_own_stars

    only_the_pair = meetings.all_changes(before.meetings, (key, old_row, new_row) => {
      meeting_rules.is_by_the_pair(open(old_row), open(new_row), tx.user_id)
        or (new_row is none and before.is_set_by(key.0, tx.user_id))
    })

    kept_to_the_pair =
      tx.keeps_rule("only the two people in a meeting can change it", only_the_pair)
    proved require kept_to_the_pair

    both_agreed = meetings.all_changes(before.meetings, (_, old_row, new_row) => {
      meeting_rules.has_consent(open(old_row), open(new_row), tx.user_id, tx.now)
    })

    kept_consent = tx.keeps_rule("nobody can agree to a meeting for someone else", both_agreed)
    proved require kept_consent

    only_own_answers = meetings.all_changes(before.meetings, (_, old_row, new_row) => {
      meeting_rules.keeps_others_answers(open(old_row), open(new_row), tx.user_id)
    })

    kept_own_answers = tx.keeps_rule("only the learner can say how a turn went", only_own_answers)
    proved require kept_own_answers

    stays_closed = meetings.all_changes(before.meetings, (key, old_row, new_row) => {
      (some(was), some(saved)) = (open(old_row), open(new_row)) else return true
      before.is_open(key.0, was, tx.now)
        or (meeting_rules.is_same_record(was, saved) and not after.is_open(key.0, saved, tx.now))
    })

    kept_closed = tx.keeps_rule("a meeting that's closed stays as it was", stays_closed)
    proved require kept_closed

    fitting_answers = meetings.all_changes(before.meetings, (_, old_row, new_row) => {
      meeting_rules.has_fitting_answers(open(old_row), open(new_row), tx.now)
    })

    kept_fitting =
      tx.keeps_rule("an answer is about a turn that its student was given", fitting_answers)
    proved require kept_fitting

    in_time = meetings.all_changes(before.meetings, (key, old_row, new_row) => {
      saved = open(new_row) else return true
      not meeting_rules.sets_the_time(open(old_row), saved)
        or (exams.get(key.0) is some(its_exam)
          and tx.now <= saved.plan.starts < its_exam.details.starts
          and saved.plan.ends() <= its_exam.details.starts)
    })

    kept_in_time = tx.keeps_rule("a meeting is set for a time between now and the exam", in_time)
    proved require kept_in_time

    has_fair_length = meetings.all_changes(before.meetings, (_, _, new_row) => {
      saved = open(new_row) else return true
      saved.stage is not :proposed(_)
        or 2 * saved.plan.turn_minutes <= saved.plan.minutes <= timing.max_minutes
    })

    kept_length = tx.keeps_rule("a plan is from two turns to four hours long", has_fair_length)
    proved require kept_length

    can_be_accepted = meetings.all_changes(before.meetings, (key, _, new_row) => {
      saved = open(new_row) else return true
      saved.stage is not :proposed(_) or not after.is_pointless(key.0, saved, tx.user_id)
    })

    kept_acceptable =
      tx.keeps_rule("a plan is only proposed to someone who could accept it", can_be_accepted)
    proved require kept_acceptable

    within_limit = meetings.all_changes(before.meetings, (key, old_row, new_row) => {
      saved = open(new_row) else return true
      old_row is not none or after.invitations_sent(key.0, saved.host.student_id) <= max_invitations
    })

    kept_limit = tx.keeps_rule("a student can only send so many invitations", within_limit)
    proved require kept_limit

    fits_marks = meetings.all_changes(before.meetings, (key, old_row, new_row) => {
      saved = open(new_row) else return true
      not meeting_rules.has_new_agenda(open(old_row), saved) or after.fits_marks(key.0, saved)
    })

    tx.guard_rule("an agenda is laid out with just the trades that fit", fits_marks)

    is_ahead = meetings.all_changes(before.meetings, (_, old_row, new_row) => {
      saved = open(new_row) else return true
      not meeting_rules.has_new_agenda(open(old_row), saved) or tx.now < saved.plan.time_after(1)
    })

    kept_ahead = tx.keeps_rule("no turn is laid out in the past", is_ahead)
    proved require kept_ahead

    keeps_turns = meetings.all_changes(before.meetings, (key, old_row, new_row) => {
      (some(was), some(saved)) = (open(old_row), open(new_row)) else return true
      saved.plan == was.plan or after.keeps_turns(before, key, tx.now)
    })

    kept_turns = tx.keeps_rule("starting over takes no turn off an agenda", keeps_turns)
    proved require kept_turns

    one_at_a_time = meetings.all_changes(before.meetings, (key, _, new_row) => {
      saved = open(new_row) else return true
      not after.is_open(key.0, saved, tx.now) or after.count_open(key.0, saved, tx.now) == 1
    })

    tx.guard_rule("a pair has one open meeting at a time", one_at_a_time)

    are_free = meetings.all_changes(before.meetings, (key, old_row, new_row) => {
      saved = open(new_row) else return true
      not (saved.stage is :agreed and meeting_rules.sets_the_time(open(old_row), saved))
        or after.are_free(key, saved, tx.now)
    })

    tx.guard_rule("nobody is booked for two meetings at once", are_free)

    are_told = meetings.all_changes(before.meetings, (key, old_row, new_row) => {
      was = open(old_row) else return true
      not (meeting_rules.is_news(was, open(new_row), tx.now) and before.is_open(key.0, was, tx.now))
        or [was.host.student_id, was.guest.student_id].all(id => {
          id == tx.user_id
            or (outboxes.get(id) is some(box) and box.news.any(it => it.meeting_id == key.1))
        })
    })

    tx.guard_rule("a student is told when someone else moves or ends their meeting", are_told)

    // An agenda goes by its exam's topics and its pair's marks, as well as by its own row.
    are_warned = meetings.all_changes(before.meetings, (key, _, _) => {
      after.warns_if_emptied(before, [key], tx.user_id, tx.now)
    })
      and marks.all_changes(before.marks, (key, _, _) => {
        after.warns_if_emptied(before, after.agreed_keys(key.1), tx.user_id, tx.now)
      })
      and exams.all_changes(before.exams, (id, _, _) => {
        after.warns_if_emptied(before, meetings.keys_in(:under(id)), tx.user_id, tx.now)
      })

    tx.guard_rule("a student is told when someone else empties their agenda", are_warned)

    // These are proved too, from what `invariants` keeps true.
    if not tx.skips_proof {
      proved require if before.has_distinct_topics() { fits_marks }
      proved require if before.has_distinct_topics() { after.has_distinct_topics() }

      // The guards look at just the meetings that changed. This says of all of them that none has
      // reopened and no pair has two open, whatever became of the marks and topics.
      proved require if after.rows().has_fresh_topics(before.rows()) {
        after.rows().follows(before.rows(), tx.now)
      }

      // Likewise, no student has come to be held by two meetings at once.
      proved require if after.rows().has_fresh_topics(before.rows())
          and before.rows().repeats_no_topic() {
        after.rows().books_nobody_twice(before.rows(), tx.now)
      }
    }
  }

  // This runs after every change too, and on all of the rows when a new release starts.
  fn invariants(before: State, after: State, edit checks: saved_state.Checks) {
    State {
      exams,
      marks,
      stars: _,
      meetings,
      names: _,
      disabled_since: _,
      last_mailed: _,
      outboxes: _,
      notes_warnings: _,
    } = after

    distinct_topics = exams.all_new_values(
      before.exams,
      saved => saved.topics,
      topics => exam.have_distinct_ids(topics),
    )
    checks.guard_rule("no two of an exam's topics have the same id", distinct_topics)

    // At a start, when `before` is empty, this walks every row, which is easier to prove things
    // from. A change is checked above, and its new agendas by `rules`.
    no_repeats = (before.exams.size() > 0 or after.lists_distinct_topics())
      and (before.meetings.size() > 0 or after.repeats_no_topic())
    checks.guard_rule("no exam or agenda has a topic twice", no_repeats)
    proved require if before.has_distinct_topics() and checks.have_passed() and no_repeats {
      after.has_distinct_topics()
    }

    proved require if before.has_distinct_topics()
        and before.rows().repeats_no_topic()
        and checks.have_passed()
        and no_repeats {
      after.rows().repeats_no_topic()
    }

    // A meeting never changes hands, so this can only be broken by adding one, or by a leaver.
    pairs_have_joined = meetings.all_changes(before.meetings, (key, old_row, new_row) => {
      saved = open(new_row) else return true
      old_row is not none
        or (marks.has((key.0, saved.host.student_id))
          and marks.has((key.0, saved.guest.student_id)))
    })

    kept_pairs =
      checks.keeps_rule("a meeting is between two of its exam's students", pairs_have_joined)
    proved require kept_pairs

    leavers_have_none = marks.all_changes(before.marks, (key, _, new_row) => {
      new_row is not none or after.meeting_keys(key.0, key.1).is_empty()
    })

    kept_leavers = checks.keeps_rule("a student's meetings leave with them", leavers_have_none)
    proved require kept_leavers

    checks.guard_rule(
      "a star is on a topic that its student needs",
      after.keeps_stars_needed(before),
    )

    none_are_left = exams.all_changes(before.exams, (id, _, new_row) => {
      new_row is not none or marks.count_under(id) == 0
    })

    kept_classes = checks.keeps_rule("an exam's marks are deleted with it", none_are_left)
    proved require kept_classes
  }
}

// ## What the rules look up

fn open<T: Copy>(row: Private<T>?) -> T? {
  stored = try row
  stored.read(private_rows.read_as(stored.owner))
}

fn State.fits_marks(self, exam_id: Str, saved: Meeting) -> Bool {
  topics = @exams.get(exam_id)?.topics else return false
  host = open(@marks.get((exam_id, saved.host.student_id))) else return false
  guest = open(@marks.get((exam_id, saved.guest.student_id))) else return false
  agenda.is_full(saved.trades, topics, host, guest, saved.plan.room())
}

fn State.lists_distinct_topics(self) -> Bool {
  claim if result { @has_distinct_topics() }

  @exams.keys_in(:all).all(id => {
    saved = @exams.get(id) else return true
    exam.have_distinct_ids(saved.topics)
  })
}

fn State.repeats_no_topic(self) -> Bool {
  claim if result { @rows().repeats_no_topic() }

  @meetings.keys_in(:all).all(key => {
    saved = open(@meetings.get(key)) else return true
    agenda.has_no_repeats(saved.trades)
  })
}

fn State.keeps_stars_needed(self, before: State) -> Bool {
  @stars.all_changes(before.stars, (key, _, _) => @needs_starred(key))
    and @marks.all_changes(before.marks, (key, _, _) => @needs_starred(key))
}

fn State.needs_starred(self, key: (Text, Text)) -> Bool {
  starred = open(@stars.get(key)) else return true
  theirs = open(@marks.get(key)) else return false
  starred.all(id => theirs.get(id) == :needed)
}

// Whether the proposer's partner is disabled, or has no trade with them. `invariants` deals with a
// pair who haven't both joined.
fn State.is_pointless(self, exam_id: Str, saved: Meeting, proposer_id: Str) -> Bool {
  topics = @exams.get(exam_id)?.topics else return false
  host = open(@marks.get((exam_id, saved.host.student_id))) else return false
  guest = open(@marks.get((exam_id, saved.guest.student_id))) else return false
  @disabled_since.has(saved.partner_of(proposer_id))
    or matching.trades_between(topics, host, guest) == 0
}

// `invariants` deals with a meeting that has lost its exam or a student.
fn State.is_open(self, exam_id: Str, saved: Meeting, now: Moment) -> Bool {
  claim result == @rows().is_open(exam_id, saved, now)

  saved.is_open(now, () => {
    its_exam = @exams.get(exam_id) else return true
    host = open(@marks.get((exam_id, saved.host.student_id))) else return true
    guest = open(@marks.get((exam_id, saved.guest.student_id))) else return true
    agenda.Agenda { saved, exam: its_exam, host, guest }.has_turn_left(now)
  })
}

fn State.holds(self, exam_id: Str, saved: Meeting, now: Moment) -> Bool {
  claim result == @rows().holds(exam_id, saved, now)

  saved.holds(now, () => {
    its_exam = @exams.get(exam_id) else return true
    host = open(@marks.get((exam_id, saved.host.student_id))) else return true
    guest = open(@marks.get((exam_id, saved.guest.student_id))) else return true
    agenda.Agenda { saved, exam: its_exam, host, guest }.has_turn_to_go(now)
  })
}

// Whether no other meeting holds either of this one's students during its plan.
fn State.are_free(self, key: (Text, Text), saved: Meeting, now: Moment) -> Bool {
  (@agreed_keys(saved.host.student_id) + @agreed_keys(saved.guest.student_id)).all(other_key => {
    other = open(@meetings.get(other_key)) else return true
    other_key == key or not (other.plan.overlaps(saved.plan) and @holds(other_key.0, other, now))
  })
}

// Counts the open meetings that have the same two people as `pair`.
fn State.count_open(self, exam_id: Str, pair: Meeting, now: Moment) -> Int {
  @meeting_keys(exam_id, pair.host.student_id).count(key => {
    open(@meetings.get(key)) is some(saved)
      and saved.includes(pair.guest.student_id)
      and @is_open(exam_id, saved, now)
  })
}

// Whether each of these meetings that has lost its last turn before its start has a warning to mail
// to its students, apart from the one who made the change.
fn State.warns_if_emptied(
  self,
  before: State,
  keys: [(Text, Text)],
  user_id: Str,
  now: Moment,
) -> Bool {
  keys.all(key => {
    was = open(before.meetings.get(key)) else return true
    is_emptied = now < was.plan.starts
      and before.is_open(key.0, was, now)
      and @turns(key, now)?.size == 0
      and before.turns(key, now) is some(had)
      and had.size > 0
    not is_emptied or [was.host.student_id, was.guest.student_id].all(id => {
      id == user_id
        or (@outboxes.get(id) is some(box)
          and box.news.any(it => it.meeting_id == key.1 and it.event is :no_turns))
    })
  })
}

fn State.keeps_turns(self, before: State, key: (Text, Text), now: Moment) -> Bool {
  (some(had), some(has)) = (before.turns(key, now), @turns(key, now)) else return true
  had.all(turn => has.any(it => it.teacher == turn.teacher and it.topic.id == turn.topic.id))
}

// Returns none unless the meeting is agreed.
fn State.turns(self, key: (Text, Text), now: Moment) -> List<agenda.Turn>? {
  saved = try open(@meetings.get(key))
  if saved.stage is not :agreed { return none }
  host = try open(@marks.get((key.0, saved.host.student_id)))
  guest = try open(@marks.get((key.0, saved.guest.student_id)))
  agenda.Agenda { saved, exam: try @exams.get(key.0), host, guest }.turns(now)
}

fn State.is_set_by(self, exam_id: Str, user_id: Str) -> Bool {
  @exams.get(exam_id) is some(saved) and saved.instructor_id == user_id
}

pub fn State.meeting_keys(self, exam_id: Str, student_id: Str) -> List<(Text, Text)> {
  claim result.all_distinct(key => key.1)
  claim every key in result { key.0 == exam_id and @is_in_meeting(key, student_id) }
  claim every key: (Text, Text) {
    if key.0 == exam_id and @is_in_meeting(key, student_id) { result.has(key) }
  }

  @meetings.all_with_key(it => it.exam_and_student, (exam_id, student_id)).keys()
}

// These are from all of the student's exams.
pub fn State.agreed_keys(self, student_id: Str) -> List<(Text, Text)> {
  claim result.strictly_sorted((a, b) => a < b)
  claim every key: (Text, Text) {
    result.has(key) == (@is_in_meeting(key, student_id) and @saved_meeting(key)?.stage == :agreed)
  }

  @meetings.all_with_key(it => it.agreed_student, student_id).keys()
}

pub fn State.invitations_sent(self, exam_id: Str, student_id: Str) -> Int {
  @meetings.count_by(it => it.exam_and_host, (exam_id, student_id))
}

// ## Changing rows

pub fn State.add_meeting(edit self, exam_id: Str, id: Str, take saved: Meeting) {
  claim every now: Moment {
    if every other: Text {
      not (old self).rows()
        .is_open_for((exam_id, other), saved.host.student_id, saved.guest.student_id, now)
    } {
      @rows().follows((old self).rows(), now)
    }
  } by {
    a_first_meeting_follows(@rows(), (old self).rows(), (exam_id, id), saved, now)
  }

  claim every now: Moment {
    if saved.stage is not :agreed { @rows().holds_nothing_new((old self).rows(), now) }
  }

  claim if saved.trades.is_empty() and (old self).rows().repeats_no_topic() {
    @rows().repeats_no_topic()
  }

  @meetings.insert((exam_id, id), Private(exam_id, saved))
}

pub fn State.put_meeting(edit self, exam_id: Str, id: Str, take saved: Meeting) {
  claim identical(self, State { ..old self, meetings: @meetings })
  claim @meetings.differs_only_at(old @meetings, (exam_id, id))
  claim identical(@saved_meeting((exam_id, id)), some(saved))
  claim every now: Moment {
    was = (old self).rows()
    was_open = was.is_open_for((exam_id, id), saved.host.student_id, saved.guest.student_id, now)
    if was_open or not was.is_open(exam_id, saved, now) { @rows().opens_nothing(was, now) }
  }

  claim every now: Moment {
    was = (old self).rows()
    if not was.holds(exam_id, saved, now) or was.holds_for((exam_id, id), saved, now) {
      @rows().holds_nothing_new(was, now)
    }
  }

  claim every now: Moment {
    if (old self).rows().are_free((exam_id, id), saved, now) {
      @rows().books_nobody_twice((old self).rows(), now)
    }
  } by {
    taking_free_time_books_nobody_twice(@rows(), (old self).rows(), (exam_id, id), saved, now)
  }

  @meetings.put((exam_id, id), Private(exam_id, saved))
}

pub fn State.put_exam(edit self, id: Str, take saved: Exam) {
  claim every now: Moment {
    if @rows().has_fresh_topics((old self).rows())
        and if (old @exams).row(id) is some(was) { agenda.notes_removals(was, saved, now) } {
      @rows().opens_nothing((old self).rows(), now)
        and @rows().holds_nothing_new((old self).rows(), now)
    }
  } by {
    changing_an_exam_opens_nothing(@rows(), (old self).rows(), id, now)
  }

  @exams.put(id, saved)
}

pub fn State.add_student(edit self, exam_id: Str, student_id: Str) {
  claim every now: Moment { @rows().opens_nothing((old self).rows(), now) }
  claim every now: Moment { @rows().holds_nothing_new((old self).rows(), now) }

  @marks.insert((exam_id, student_id), Private(exam_id, Map()))
}

pub fn State.put_stars(edit self, exam_id: Str, student_id: Str, take starred: Stars) {
  @stars.put((exam_id, student_id), Private(exam_id, starred))
}

pub fn State.remove_student(edit self, exam_id: Str, student_id: Str) {
  claim @marks.differs_only_at(old @marks, (exam_id, student_id))
  claim @meeting_keys(exam_id, student_id).is_empty()

  // Their meetings for this exam go, and no others do.
  claim every key: (Text, Text) {
    if key.0 == exam_id and (old self).is_in_meeting(key, student_id) {
      @meetings.row(key) is none
    } else {
      identical(@meetings.row(key), (old @meetings).row(key))
    }
  }

  claim every now: Moment { @rows().opens_nothing((old self).rows(), now) }
  claim every now: Moment { @rows().holds_nothing_new((old self).rows(), now) }

  for key in @meeting_keys(exam_id, student_id) { @meetings.remove(key) }
  @marks.remove((exam_id, student_id))
  @stars.remove((exam_id, student_id))
}

pub fn State.remove_exam(edit self, exam_id: Str) {
  claim every student_id: Text { @meeting_keys(exam_id, student_id).is_empty() }
  claim every now: Moment { @rows().opens_nothing((old self).rows(), now) }
  claim every now: Moment { @rows().holds_nothing_new((old self).rows(), now) }

  _ = @meetings.remove_range(:under(exam_id))
  _ = @marks.remove_range(:under(exam_id))
  _ = @stars.remove_range(:under(exam_id))
  @exams.remove(exam_id)
}
