# Trade a Topic

A study partner finder. An instructor lists an exam's topics and gives the class a code. Students mark what they can explain and what they need, and see their classmates ranked by even trades: one topic taught for one learned. Once two agree on a time and a length, they get a timed agenda of alternating turns, with as many trades as fit. It favors the topics that each has starred and isn't learning elsewhere, and nobody can be booked twice. Afterward each learner marks what's clear, which changes the next suggestions, and can undo an answer. The instructor sees totals, including the topics that nobody can explain.

**A student's marks aren't secret from a determined instructor or classmate.** Neither is shown them, but either can work them out with effort. An instructor sees exact totals, and can compare them before and after a student marks a topic or is removed. A classmate sees the topics that the two could trade, and can keep changing their own marks to see which appear.

**A partner can guess at a student's stars and other meetings.** They're shown neither, but an agenda or an invitation shows which topics were chosen.
- If a topic is chosen over one that's earlier on the instructor's list, then it's starred, or the earlier one is booked in another meeting.
- If that choice changes, or an agenda offers an update though no mark has changed, then a star or a booking has. A booking ends with its turn, so that can give away when the turn is.
- Any classmate who has a trade can send an invitation, and vary its length and their own marks to learn more. They can also try times to find when the student isn't free, and nobody is told of a try that's refused.

None of that says whom another meeting is with, or where.

NOTES.md has the rules, and what was decided where SPEC.md is silent.

## Starting it
It's written in Stet. The tests and `--watch` need Node 22.15 or later.

    ADMIN_EMAIL=you@example.com ADMIN_PASSWORD=a-long-password stet run --watch

Open the address that it prints, sign in as that admin, and create an exam. Then make two student accounts in private windows, and join with the exam's code. Mail, such as a new account's code, is printed in the terminal. A built server does that too if you set SMTP=log.

Anyone can make a student's account. Admins make instructors under People, and can demote each other. Only they can disable an account, even another admin's.

    stet prove --thorough && stet test --thorough --scripts    # what a change has to pass

## What's proved, and what's only tested
The proofs take Stet's store and sign-in on trust, and say nothing of a call that panics. They also rely on these, which are only tested:
- The page shows what the server sent, and sends what was chosen.
- The app's own list of who is disabled follows the accounts.
- The sums that give a meeting's end and a turn's time are right.

Below, a meeting is *open* while it can still be moved or called off. An agreed meeting *books* its students for its whole length, but lets them go once it has started and each of its turns has ended or been answered.

**Proved of every change** (src/state.stet):
- Nobody else can set a student's marks or stars, or change or undo their answers. Their instructor can only delete those marks and stars.
- An answer is about a turn in which its student was the learner, at an agreed meeting that has started.
- Only its two students can change a meeting. The exam's instructor can only delete one. That it's deleted only when a student or the exam goes is only tested.
- A meeting is made between two students who have joined its exam, and is deleted when either leaves or is removed. An exam's marks are deleted with it.
- When a plan is proposed, the pair has a trade, the partner isn't disabled, and its length is from two turns to 240 minutes.
- A meeting only becomes agreed when the plan is accepted as it stands, by someone other than its proposer. While it stays agreed, its plan can't change, except that either student can start it now, with the same length.
- When a meeting's time is set or agreed to, it hasn't passed, and it ends by the exam's start.
- When an agenda is laid out, it has as many trades as the smaller of what each can teach the other, or as fit whole if that's fewer. Each topic is on the exam's list, comes once, and is one that its teacher offers and its learner needs.
- An agreed meeting gets no new trades once a turn's length has passed since its start.
- Starting a meeting now, or starting over, leaves every turn on its agenda.
- A meeting that's declined, canceled, answered or out of time never opens again, even after an undo. Its plan and its saved trades stay as they were.
- A pair has one open meeting at a time for each exam.
- No change books a student for two meetings at once, in any of their exams. Meetings from before plans had lengths may already overlap.
- A student who has sent 200 invitations for an exam can't send another. Those that were deleted, because either student left or was removed, don't count.
- Only an instructor or an admin can create an exam, and only its creator can change it or its topics.
- Only an admin can disable or enable someone.

The rules about open meetings and double bookings suppose that a new topic's random id isn't that of one which an earlier release removed. They also suppose that the server's clock isn't set back. If it is, a student can be booked twice, and a pair can have two open meetings. Changing either meeting, or a mark for one of its topics, can then fail until one has closed.

The server checks these rules on each change too. It checks those about meetings only for the ones that it saves, and looks for a double booking only when one is agreed or moved.

**Proved of single actions.** A server that refused or ignored every change would keep the rules above. So it's only tested that an action goes through when it should, and does what it says, except for these:
- A student can mark any listed topic, and that changes just that one of their marks.
- Setting a star changes just that one of their stars.
- Accepting only agrees to the plan that the student saw.
- Answering a turn sets the learner's mark. That it records the answer and leaves their other marks alone is only tested.
- Undoing takes the learner's answer away, and marks its topic "Need it". It changes no other answer or mark. It adds no news for mailing unless the topic was marked "Can explain", when it's only tested who is mailed. If they had no answer, nothing changes. That a lost star doesn't come back is only tested.
- The check for a clash refuses a plan just when another meeting books one of the pair then. That inviting and suggesting make that check is only tested.

**Proved of the ranking** (src/partners.stet):
- It lists each partner once, with the most trades first. Their number of trades is the smaller of what each can teach the other.
- It has nobody with no trade, and nobody who is disabled. Anyone else is only left out if the list is full of others who have as many.
- The names, the order of ties and the totals are only tested.

**Proved of each meeting that a student is sent** (src/meetings_facts.stet):
- It's one of their own, and has its saved plan and the pair's number of trades. An exam's list leaves none out.
- It's open until it has started and its last turn has ended, unless it's called off or has ever had an answer.
- While it's open, it says whether the partner is disabled, and whether the exam starts before it ends. An open invitation needs a new time if it clashes, and nothing else is said to clash.
- It has no agenda unless it's agreed. Then it has just the turns that NOTES.md calls for, in order, each with its topic's title, its start and its answer. None ends after the meeting does.
- It says that no turns are left just when it's agreed and has none.
- No turn that isn't over asks someone to explain a topic that they've marked as needed.
- Unless the clock has been set back, a turn is over just when it has ended or has an answer. One that isn't over is paired with a turn from the other person, though a trade's second turn can run alone once it has begun.

Which turns are due goes by the saved times at which topics were withdrawn or removed, and answers undone. It's only tested that an undo saves the right time, and that an update or a new start clears the withdrawals. Each turn's exact end is only tested too. So are a meeting's other statuses, its partner's name, which buttons it offers, which trades an invitation shows, and which meetings the first screen gets.

**Proved of who sees what:**
- An exam's topic sheet, ranking and list of meetings go just to those who have joined it, and the sheet's marks and stars are their own.
- The instructor's view of an exam and of its class goes just to its creator, while they have the role. The last step, which adds the students' email addresses, is only tested, and so is that classmates aren't sent those.
- Opening a meeting tells nothing of another pair's (src/privacy.stet). The exception is an open meeting of the student's own, when their partner is in the other pair. What that gives away is only tested.
- Previewing an exam tells nothing of its marks or meetings, even by a refusal.

It's only tested that a classmate's marks and stars stay hidden, and that lists, other replies and refusals give away no more than the top of this page says. Nothing covers how long a reply takes.

**Proved only for the functions that work them out:**
- The topics that two students could trade are just those that one has marked "Can explain" and the other needs. That the replies carry those lists is only tested.
- A learner's topics are chosen by whether they're learning them elsewhere, then by their stars, and then by the instructor's order. They're taught in the instructor's order. Finding each learner's other meetings and stars is only tested.
- A clash only names a partner from one of the student's own meetings. Its wording is only tested.

**Checked on every change, but not proved:**
- Only an instructor or an admin can set someone else's name.
- A student has at most three stars for an exam, and each is on a topic that they need.
- When someone else accepts, moves, calls off or deletes a student's open meeting, there's news of that meeting to mail them. That leaves out starting over once it's under way, and a meeting that closes because a turn is answered or its last trade is lost.
- When someone else takes the last turn off a student's agenda before its meeting starts, there's news of that to mail them.

**Only tested:** the class's totals, exams' dates and codes, the rest of accounts, that an empty meeting can't be started, the lengths that old meetings get, and the rest of mail: what it says, its limit, who hears that a meeting is on again, and that it's sent.
- src/histories.tests compares the server with a plain model, over generated histories of three students and their instructor. Time passes, plans clash, topics are starred, added, moved and removed, answers are undone, students leave, and the server restarts.
- src/turns.tests, src/meeting_mail.tests and src/empty_meetings.tests draw histories too. They check that no agenda rewrites its past, and that a student's newest mail has the latest news.
- src/meetings.tests checks that "Accept" and "Suggest a change" are offered just when the server would take them, for each stage of a plan and each thing that can be in its way.
- src/access.tests tries every route for leaks. Its first test notes that home/taught shows a student nothing, and its second tries that route as instructors. Marks, stars and meetings are also private rows, which the compiler lets only src/access.stet and the rules open.
- Other scenes cover out-of-date screens, people acting at once, lost replies and crashes. The eight races try only a few orders each. A crash just as a mail is sent can send it twice.

## Reading it
Start with src/matching.stet, src/choosing.stet and src/agenda.stet, which are the idea. src/state.stet has the tables and their rules, and src/access.stet says who may see what. src/meeting_mail.stet words the news, which waits in src/outbox.stet until src/mailing.stet sends it. The four _facts.stet files and src/privacy.stet are only for proofs, and the two old_ files only for the last release's data. Most other files in src/ export what the screens in site/src/ call.

The page uses Stet's look, data tables, sortable list, dialogs, tabs, menus, toasts, tooltips, avatars and icons. It leaves out the combobox, since a partner is picked from a ranking and not by name, and shortcuts, since no action is frequent enough to need a key. A student's topics and partners are lists, and not data tables, since their order is fixed and means something. The bars and the jigsaw are CSS, as there's no part for charts.

## Putting it online
Stet's pages are experimental, and `stet doc KNOWN.pages` lists their known bugs.

For a hosting service, run `stet release --verify --target x86_64-linux-gnu` and then `stet deploy docker`, which adds a Dockerfile and out/backup. Ship everything in out/, and give it these settings. `stet doc DEPLOY BACKUPS` has the rest.
- HOST=0.0.0.0 serves other machines, and PORT is 8080 by default. HOSTS lists the names that people call it by, separated by commas, such as notes.example.com or a router's nas.lan or nas.fritz.box. The server refuses any other, apart from an address or a local name such as localhost.
- STET_BEHIND_PROXY=https says that a proxy in front of it handles TLS. With no proxy, as on a local network, set it to `none`. Passwords and cookies then travel unencrypted.
- DATA is the folder that it saves in, which has to be on a disk that lasts. After the first start, set DATA_THERE=1, so that it won't start empty if that disk is missing. Back it up with `out/backup --from FOLDER --to NEW_FOLDER`, and never with cp.
- Back up before you upgrade, since an earlier release may not open this one's data, as when that has an undone answer or news of an empty meeting.
- ADMIN_EMAIL and ADMIN_PASSWORD add an admin. Use an address that's yours, since its mail can reset the password. If no admin can sign in, a new address adds another.
- SMTP is the mail relay's HOST:PORT, and SMTP_LOGIN is user:password@HOST if it needs a login. MAIL_FROM is the sender's address, and SITE_URL is where a mail's links lead.
