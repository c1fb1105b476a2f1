// What the server saves, and the rules that it follows. Rows are held in memory, and each change is
// synced to a log on disk before the reply is sent.
part state_facts, state_rules

import server/members
import server/private_rows { Private }
import server/saved_state
import server/store
import /share/timing
import ./agenda
import ./exam { Exam }
import ./mark { Marks, Stars }
import ./matching
import ./meeting { max_invitations, Meeting, Withdrawal }
import ./meeting_rules
import ./outbox { Outbox }
import ./roles { Role }

// A form shows the message that follows each `where`.
pub type UserName = Text
  where not it.is_blank() and it.char_count() <= 100, "Enter a name of up to 100 characters."

pub type State {
  // By user id. Show these to others, and not email addresses.
  pub names: store.Table<Text, UserName> = store.Table(),
  pub disabled_since: store.Table<Text, Moment> = store.Table(),                    // by user id
  pub exams: store.Table<Text, Exam, store.InMemory, ExamIndexes> = store.Table(),  // by id

  // By exam and student. Having a row here is what it means to have joined an exam. Each row's
  // owner is its exam, since classmates' marks have to be compared.
  pub marks: store.Table<(Text, Text), Private<Marks>, store.InMemory, MarkIndexes> = store.Table(),

  // By exam and student, and owned as marks are. A removed topic's id stays until the student's
  // next star, and doesn't count.
  pub stars: store.Table<(Text, Text), Private<Stars>> = store.Table(),

  // By exam and id. Each row's owner is its exam.
  pub meetings: store.Table<(Text, Text), Private<Meeting>, store.InMemory, MeetingIndexes> =
    store.Table(),

  // By sender, recipient and kind of news.
  pub last_mailed: store.Table<(Text, Text, Text), Moment> = store.Table(),

  // By recipient.
  pub outboxes: store.Table<Text, Outbox, store.InMemory, OutboxIndexes> = store.Table(),
  pub notes_warnings: Bool = false,  // Whether old_warnings.stet has run on the outboxes.
}

pub State is store.Tables

pub data ExamIndexes { instructor: store.Index<Text>, code: store.Index<Text> }

pub ExamIndexes is store.Indexes<Text, Exam> {
  fn add_keys(edit self, _id: Text, saved: Exam) {
    @instructor.add(saved.instructor_id)
    @code.add_unique(saved.code)
  }
}

pub data MarkIndexes { student: store.Index<Text> }

pub MarkIndexes is store.Indexes<(Text, Text), Private<Marks>> {
  fn add_keys(edit self, key: (Text, Text), _row: Private<Marks>) { @student.add(key.1) }
}

pub data MeetingIndexes {
  exam_and_student: store.Index<(Text, Text)>,
  exam_and_host: store.Index<(Text, Text)>,
  agreed_student: store.Index<Text>,
}

pub MeetingIndexes is store.Indexes<(Text, Text), Private<Meeting>> {
  fn add_keys(edit self, key: (Text, Text), row: Private<Meeting>) {
    saved = copy row.read_for_index(@exam_and_student)
    @exam_and_student.add((key.0, saved.host.student_id))
    @exam_and_student.add((key.0, saved.guest.student_id))
    @exam_and_host.add((key.0, saved.host.student_id))
    if saved.stage is :agreed {
      @agreed_student.add(saved.host.student_id)
      @agreed_student.add(saved.guest.student_id)
    }
  }
}

pub data OutboxIndexes { due: store.Due }

pub OutboxIndexes is store.Indexes<Text, Outbox> {
  fn add_keys(edit self, _id: Text, box: Outbox) { @due.add(box.due) }
}

pub const database = saved_state.Database<State>.new()

// Users sign in with an email address that they've shown is theirs. Their session is in a cookie.
pub const store_options: saved_state.Options = saved_state.Options {
  members: members.Options {
    token_transport: :cookie,
    names: :confirmed_emails,
    // So that an admin who leaves can be removed by another. Any admin can then demote or disable
    // the rest, so say that in your README.
    top_role: Role.admin.rank(),
  },
}

pub State is saved_state.Stored {
  keeps_members = true
  keeps_jobs = true
  staff_role = Role.instructor.rank()  // The lowest rank for an export that takes `Staff`.

  // This runs after every change, whichever mutation, job or sign-up made it. If a rule is broken,
  // nothing is saved. The rules themselves are in state_rules.stet.
  fn rules(before: State, after: State, edit tx: saved_state.Tx) {
    // A new table won't compile until it's listed here, which is the time to give it a rule.
    State {
      names: _,
      disabled_since: _,
      exams: _,
      marks: _,
      stars: _,
      meetings: _,
      last_mailed: _,
      outboxes: _,
      notes_warnings: _,
    } = after

    account_rules(before, after, edit tx)
    ownership_rules(before, after, edit tx)
    consent_rules(before, after, edit tx)
    time_rules(before, after, edit tx)
    agenda_rules(before, after, edit tx)
    invitation_rules(before, after, edit tx)
    mail_rules(before, after, edit tx)

    // These are only proved, from what `invariants` keeps true.
    if not tx.skips_proof {
      proved require if before.has_distinct_topics() { after.has_distinct_topics() }

      // The guards look at just the meetings that changed. This says of all of them that none has
      // reopened and no pair has two open, whatever became of the marks and topics.
      proved require if after.rows().has_fresh_topics(before.rows()) {
        after.rows().follows(before.rows(), tx.now)
      }

      // Likewise, no student has come to be held by two meetings at once.
      proved require if after.rows().has_fresh_topics(before.rows())
          and before.rows().repeats_no_topic() {
        after.rows().books_nobody_twice(before.rows(), tx.now)
      }
    }
  }

  // This runs after every change too, and on all of the rows when a new release starts.
  fn invariants(before: State, after: State, edit checks: saved_state.Checks) {
    State {
      exams,
      marks,
      stars: _,
      meetings,
      names: _,
      disabled_since: _,
      last_mailed: _,
      outboxes: _,
      notes_warnings: _,
    } = after

    distinct_topics = exams.all_new_values(
      before.exams,
      saved => saved.topics,
      topics => exam.have_distinct_ids(topics),
    )
    checks.guard_rule("no two of an exam's topics have the same id", distinct_topics)

    // At a start, when `before` is empty, this walks every row, which is easier to prove things
    // from. A change is checked above, and its new agendas by `rules`.
    no_repeats = (before.exams.size() > 0 or after.lists_distinct_topics())
      and (before.meetings.size() > 0 or after.repeats_no_topic())
    checks.guard_rule("no exam or agenda has a topic twice", no_repeats)
    proved require if before.has_distinct_topics() and checks.have_passed() and no_repeats {
      after.has_distinct_topics()
    }

    proved require if before.has_distinct_topics()
        and before.rows().repeats_no_topic()
        and checks.have_passed()
        and no_repeats {
      after.rows().repeats_no_topic()
    }

    // A meeting never changes hands, so this can only be broken by adding one, or by a leaver.
    pairs_have_joined = meetings.all_changes(before.meetings, (key, old_row, new_row) => {
      saved = open(new_row) else return true
      old_row is not none
        or (marks.has((key.0, saved.host.student_id))
          and marks.has((key.0, saved.guest.student_id)))
    })

    kept_pairs =
      checks.keeps_rule("a meeting is between two of its exam's students", pairs_have_joined)
    proved require kept_pairs

    leavers_have_none = marks.all_changes(before.marks, (key, _, new_row) => {
      new_row is not none or after.meeting_keys(key.0, key.1).is_empty()
    })

    kept_leavers = checks.keeps_rule("a student's meetings leave with them", leavers_have_none)
    proved require kept_leavers

    checks.guard_rule(
      "a star is on a topic that its student needs",
      after.keeps_stars_needed(before),
    )

    none_are_left = exams.all_changes(before.exams, (id, _, new_row) => {
      new_row is not none or marks.count_under(id) == 0
    })

    kept_classes = checks.keeps_rule("an exam's marks are deleted with it", none_are_left)
    proved require kept_classes
  }
}

// ## What the invariants look up

fn open<T: Copy>(row: Private<T>?) -> T? {
  stored = try row
  stored.read(private_rows.read_as(stored.owner))
}

fn State.lists_distinct_topics(self) -> Bool {
  claim if result { @has_distinct_topics() }

  @exams.keys_in(:all).all(id => {
    saved = @exams.get(id) else return true
    exam.have_distinct_ids(saved.topics)
  })
}

fn State.repeats_no_topic(self) -> Bool {
  claim if result { @rows().repeats_no_topic() }

  @meetings.keys_in(:all).all(key => {
    saved = open(@meetings.get(key)) else return true
    agenda.has_no_repeats(saved.trades)
  })
}

fn State.keeps_stars_needed(self, before: State) -> Bool {
  @stars.all_changes(before.stars, (key, _, _) => @needs_starred(key))
    and @marks.all_changes(before.marks, (key, _, _) => @needs_starred(key))
}

fn State.needs_starred(self, key: (Text, Text)) -> Bool {
  starred = open(@stars.get(key)) else return true
  theirs = open(@marks.get(key)) else return false
  starred.all(id => theirs.get(id) == :needed)
}

// ## Finding meetings

pub fn State.meeting_keys(self, exam_id: Str, student_id: Str) -> List<(Text, Text)> {
  claim result.all_distinct(key => key.1)
  claim every key in result { key.0 == exam_id and @is_in_meeting(key, student_id) }
  claim every key: (Text, Text) {
    if key.0 == exam_id and @is_in_meeting(key, student_id) { result.has(key) }
  }

  @meetings.all_with_key(it => it.exam_and_student, (exam_id, student_id)).keys()
}

// These are from all of the student's exams.
pub fn State.agreed_keys(self, student_id: Str) -> List<(Text, Text)> {
  claim result.strictly_sorted((a, b) => a < b)
  claim every key: (Text, Text) {
    result.has(key) == (@is_in_meeting(key, student_id) and @saved_meeting(key)?.stage == :agreed)
  }

  @meetings.all_with_key(it => it.agreed_student, student_id).keys()
}

pub fn State.invitations_sent(self, exam_id: Str, student_id: Str) -> Int {
  @meetings.count_by(it => it.exam_and_host, (exam_id, student_id))
}

// ## Changing rows

pub fn State.add_meeting(edit self, exam_id: Str, id: Str, take saved: Meeting) {
  claim every now: Moment {
    if every other: Text {
      not (old self).rows()
        .is_open_for((exam_id, other), saved.host.student_id, saved.guest.student_id, now)
    } {
      @rows().follows((old self).rows(), now)
    }
  } by {
    a_first_meeting_follows(@rows(), (old self).rows(), (exam_id, id), saved, now)
  }

  claim every now: Moment {
    if saved.stage is not :agreed { @rows().holds_nothing_new((old self).rows(), now) }
  }

  claim if saved.trades.is_empty() and (old self).rows().repeats_no_topic() {
    @rows().repeats_no_topic()
  }

  @meetings.insert((exam_id, id), Private(exam_id, saved))
}

pub fn State.put_meeting(edit self, exam_id: Str, id: Str, take saved: Meeting) {
  claim identical(self, State { ..old self, meetings: @meetings })
  claim @meetings.differs_only_at(old @meetings, (exam_id, id))
  claim identical(@saved_meeting((exam_id, id)), some(saved))
  claim every now: Moment {
    was = (old self).rows()
    was_open = was.is_open_for((exam_id, id), saved.host.student_id, saved.guest.student_id, now)
    if was_open or not was.is_open(exam_id, saved, now) { @rows().opens_nothing(was, now) }
  }

  claim every now: Moment {
    was = (old self).rows()
    if not was.holds(exam_id, saved, now) or was.holds_for((exam_id, id), saved, now) {
      @rows().holds_nothing_new(was, now)
    }
  }

  claim every now: Moment {
    if (old self).rows().are_free((exam_id, id), saved, now) {
      @rows().books_nobody_twice((old self).rows(), now)
    }
  } by {
    taking_free_time_books_nobody_twice(@rows(), (old self).rows(), (exam_id, id), saved, now)
  }

  @meetings.put((exam_id, id), Private(exam_id, saved))
}

pub fn State.put_exam(edit self, id: Str, take saved: Exam) {
  claim every now: Moment {
    if @rows().has_fresh_topics((old self).rows())
        and if (old @exams).row(id) is some(was) { agenda.notes_removals(was, saved, now) } {
      @rows().opens_nothing((old self).rows(), now)
        and @rows().holds_nothing_new((old self).rows(), now)
    }
  } by {
    changing_an_exam_opens_nothing(@rows(), (old self).rows(), id, now)
  }

  @exams.put(id, saved)
}

pub fn State.add_student(edit self, exam_id: Str, student_id: Str) {
  claim every now: Moment { @rows().opens_nothing((old self).rows(), now) }
  claim every now: Moment { @rows().holds_nothing_new((old self).rows(), now) }

  @marks.insert((exam_id, student_id), Private(exam_id, Map()))
}

pub fn State.put_stars(edit self, exam_id: Str, student_id: Str, take starred: Stars) {
  @stars.put((exam_id, student_id), Private(exam_id, starred))
}

pub fn State.remove_student(edit self, exam_id: Str, student_id: Str) {
  claim @marks.differs_only_at(old @marks, (exam_id, student_id))
  claim @meeting_keys(exam_id, student_id).is_empty()

  // Their meetings for this exam go, and no others do.
  claim every key: (Text, Text) {
    if key.0 == exam_id and (old self).is_in_meeting(key, student_id) {
      @meetings.row(key) is none
    } else {
      identical(@meetings.row(key), (old @meetings).row(key))
    }
  }

  claim every now: Moment { @rows().opens_nothing((old self).rows(), now) }
  claim every now: Moment { @rows().holds_nothing_new((old self).rows(), now) }

  for key in @meeting_keys(exam_id, student_id) { @meetings.remove(key) }
  @marks.remove((exam_id, student_id))
  @stars.remove((exam_id, student_id))
}

pub fn State.remove_exam(edit self, exam_id: Str) {
  claim every student_id: Text { @meeting_keys(exam_id, student_id).is_empty() }
  claim every now: Moment { @rows().opens_nothing((old self).rows(), now) }
  claim every now: Moment { @rows().holds_nothing_new((old self).rows(), now) }

  _ = @meetings.remove_range(:under(exam_id))
  _ = @marks.remove_range(:under(exam_id))
  _ = @stars.remove_range(:under(exam_id))
  @exams.remove(exam_id)
}
