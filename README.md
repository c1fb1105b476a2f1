# Trade a Topic

Trade a Topic is a web app that finds study partners for an exam. It pairs classmates whose strong and weak topics interlock, so that each teaches as much as they learn.

An instructor lists an exam's topics and gives the class a code. Students mark what they can explain and what they need, and see their classmates ranked by *trades*, where a trade is one topic taught for one learned. Once two agree on a plan, they get a timed agenda of alternating turns, which favors the topics that each has starred and isn't learning elsewhere. Afterward each learner *answers* their turns by saying what's now clear, which changes the next suggestions. The instructor sees totals, including the topics that nobody can explain.

SPEC.md is the owner's brief, and NOTES.md has the rules that were decided where that is silent.

## Trying it
The app is written in Stet. The tests and `--watch` also need Node 22.15 or later. Start the server from this folder:

    ADMIN_EMAIL=you@example.com ADMIN_PASSWORD=a-long-password stet run --watch

Open the address that it prints. You'll play an instructor and two students in turn, so press "Sign out" after each of the first three steps.

1. Sign in as you@example.com, with a-long-password. Press "New exam", and create the exam Midterm for the course Statistics 101, a week from today. Under "New topics", enter Means, Variance, Bayes, Sampling and Tests, one on each line, and press "Add topics". Note the code that students join with.
2. Press "Create an account", and join as Ann, with ann@example.com and a password such as anns-password. The code that she's mailed is printed in the terminal. Then enter the exam's code, and press "Join exam". Mark Means, Variance and Bayes "Can explain", and Sampling and Tests "Need it".
3. Do the same as Bo, with bo@example.com, but give him the opposite marks. Under "Partners" he sees Ann with 2 trades, since she could teach him three topics, but he could teach her only two. Press "Invite Ann", choose tomorrow at 3:00 PM in the library, and press "Send invitation".
4. Sign in as Ann, open "You and Bo", and press "Accept". She gets this agenda, and Bo gets the same one from his side. Bayes is left over, since he has no third topic to give for it.

| Time | Who | Topic |
|-|-|-|
| 3:00 PM | Bo explains | Sampling |
| 3:10 PM | You explain | Means |
| 3:20 PM | Bo explains | Tests |
| 3:30 PM | You explain | Variance |

Anyone can make a student's account. Admins make instructors under People, and can demote or disable each other. A built server on your own machine also prints its mail, if you set SMTP=log.

## Limits
**A student's marks aren't secret from a determined instructor or classmate.** Neither is shown them, but either can work them out.
- An instructor sees exact totals, and can compare them before and after a student marks a topic or is removed.
- Students see exact totals too, so in a class of two those give away the other's marks.
- A classmate sees the topics that the two could trade, and can keep changing their own marks to see which appear.

**A partner can guess at a student's stars and other meetings,** though not at whom those are with, or where. They're shown neither, but an agenda or an invitation shows which topics were chosen.
- If a topic is chosen over one that's earlier on the instructor's list, then it's starred, or the earlier one is booked in another meeting.
- If that choice changes, or an agenda offers an update though no mark has changed, then a star or a booking has. A booking ends with its turn, so that can give away when the turn is.
- Any classmate who has a trade can send an invitation, and vary its length and their own marks to learn more. They can also try times to find when the student isn't free, and nobody is told of a try that's refused.

**Some things may surprise you.**
- Undo can move the rows, so a second press can hit another answer. From an out-of-date tab, it takes back a newer answer.
- The timer goes by the device's clock, so a device with the wrong time shows the wrong turn.
- After "Start now", a meeting's end has seconds that aren't shown, so that minute isn't free. If it's shown as ending at 10:40, the next can start at 10:41.
- Calling off a meeting that's under way removes the turns that have happened too.
- The refusal to start over mentions suggesting a change, even when that isn't offered.
- Topic names ignore case, but not extra or invisible spaces. So "CO" and "Co" can't both be listed, while two names that look alike can.
- A crash just as a mail is sent can send it twice.

## What's proved, and what's only tested
A change to the code has to pass `stet prove --thorough`, and then `stet test --thorough --scripts`.

### The three rules of SPEC.md
All three are proved.
1. **Only the learner can mark a topic as understood.** No change lets anyone else set a student's marks or stars, or change or undo their answers. Their instructor can only delete those marks and stars.
2. **A pair's number of trades is the smaller of what each can teach the other.** That's the number in the ranking, and in each meeting that a student is sent. An agenda is laid out with that many trades, or with as many as fit whole if that's fewer.
3. **An agenda never asks someone to explain a topic that they marked as needed.** Each topic on a new agenda is on the exam's list, comes once, and is offered by its teacher and needed by its learner. Whatever is marked later, a student is never sent a turn whose teacher needs its topic, unless that turn is shown as over.

The proofs take Stet's store and sign-in on trust, and say nothing of a call that panics. It's only tested that the page shows and sends what it should, that the app's list of who is disabled follows the accounts, and that a meeting's end and a turn's times are added up rightly.

### What else is proved
A meeting is *open* while it can still be moved or called off. An agreed one *books* its students for its whole length, until it has started and each of its turns has ended or been answered.

These hold for every change (src/state.stet and src/state_rules.stet):
- Only an admin can disable or enable someone. Only an instructor or an admin can create an exam, and only its creator can change it. Its marks are deleted with it.
- A meeting is between two of its exam's students, and is deleted when either leaves or is removed. Only they can change it, though the instructor can delete it.
- A plan is only proposed to a partner who has a trade and isn't disabled, and lasts from two turns to 240 minutes. Nobody can send more than 200 invitations for an exam, not counting deleted ones.
- A plan is only agreed as it stands, and not by its proposer. While it stays agreed, it only changes by being started now or over, which keeps its length and every turn. When its time is set or agreed to, that hasn't passed, and it ends by the exam's start.
- An agreed meeting gets no new trades once a turn's length has passed since its start. An answer is about its student's turn as the learner, at an agreed meeting that has started.
- A meeting that's declined, canceled, answered or out of time never reopens, even after an undo, and keeps its plan and trades. A pair has one open meeting at a time for each exam. No change books a student twice, in any of their exams, though meetings from before plans had lengths may already overlap.

That last item supposes that a new topic's random id isn't that of one which an earlier release removed, and that the server's clock isn't set back. If it is, a student can be booked twice, or a pair have two open meetings. Changing either meeting, or a mark for one of its topics, can then fail until one has closed.

A server that refused everything would keep those rules, so this is proved of single actions:
- A student can mark any listed topic. Setting a mark or a star changes just that one of theirs. Answering a turn sets the learner's mark, though it's only tested that the answer is kept.
- Accepting only agrees to the plan that the student saw.
- Undoing takes the answer away, marks its topic "Need it", and changes no other answer or mark. It adds no mail unless the topic was marked "Can explain". With no answer to undo, nothing changes.

The ranking (src/partners.stet) lists each partner once, with the most trades first, and has nobody who is disabled or has no trade. Anyone else is only left out if it's full of others who have as many.

Each meeting that a student is sent (src/meetings_facts.stet) is their own and has its saved plan, and an exam's list leaves none out.
- It's open until it has started and its last turn has ended, unless it's called off or has ever had an answer. While it's open, it says whether the partner is disabled, and whether the exam starts before it ends. An open invitation that clashes needs a new time, and nothing else is said to clash.
- It has no turns unless it's agreed. Then it has just those that NOTES.md calls for, in order, with their titles, starts and answers, or says that none are left. None runs past its end. That goes by the saved times of withdrawals, removals and undos. It's only tested that an undo saves the right time, and that an update or a new start clears the withdrawals.
- Unless the clock has been set back, a turn is over just when it has ended or has an answer. Any other is paired with one from the other person, though a trade's second turn can run alone once it has begun.

An exam's topic sheet, ranking and meetings go just to those who have joined it, and the sheet's marks and stars are their own. The instructor's views of it and of its class go just to its creator, while they have the role, though the last step, which adds the students' addresses, is only tested. Previewing an exam tells nothing of its marks or meetings, even by a refusal (src/privacy.stet). Opening a meeting tells nothing of another pair's, unless it's an open one of the student's own and their partner is in that pair.

Three things are proved only of the functions that work them out, so what those are given and what's done with their answers is only tested.
- Two students could trade just the topics that one can explain and the other needs.
- A learner's topics are chosen by whether they're learning them elsewhere, then by their stars, and then by the instructor's order, in which they're taught.
- A clash is found just when another meeting books one of the pair, and only names a partner from the student's own meetings.

### What's checked on every change, but not proved
- Only an instructor or an admin can set someone else's name.
- A student has at most three stars for an exam, each on a topic that they need.
- There's news to mail a student when someone else accepts, moves, calls off or deletes their open meeting, or empties its agenda before its start. Starting over once it's under way needs none, nor does closing it by an answer or by losing its last trade.

The server also checks the rules that are proved of every change. It checks just the meetings that it saves, and looks for a double booking only when one is agreed or moved.

### What's only tested
Everything else is only tested. That includes whether other actions go through and do what they say, the class's totals, the order of ties, a meeting's other statuses and its buttons, the upgrades, and the rest of mail. It also includes that a classmate's marks, stars and address stay hidden, and that replies and refusals give away no more than "Limits" says. Nothing covers how long a reply takes.

src/histories.tests compares the server with a plain model over generated histories, and other generated tests check an agenda's past and a student's newest mail. src/access.tests tries every route for leaks. Its first test notes that home/taught shows a student nothing, and its second tries that route as instructors. Other scenes cover the example above, out-of-date screens, lost replies, crashes and people acting at once, though each race tries only a few orders.

## Reading it
Start with src/matching.stet, src/choosing.stet and src/agenda.stet, which are the idea. Most other files in src/ export what the screens in site/src/ call, apart from these:
- src/state.stet has the tables, and src/state_rules.stet has the rules for changing them.
- src/access.stet says who may see what. Its parts src/access_clashes.stet, src/access_bookings.stet and src/access_appointments.stet work out who is free, which topics to choose and whom to mail. Marks, stars and meetings are private rows, which the compiler lets only that module and the rules open.
- src/meeting_mail.stet words the news, and src/troubles.stet decides who is warned or told that a meeting is on again. News waits in src/outbox.stet until src/mailing.stet sends it.
- The four _facts.stet files and src/privacy.stet are only for proofs.
- src/old_meeting.stet, src/old_warnings.stet and src/old_notices.stet are only for data that earlier releases saved.

The page uses Stet's look, data tables, sortable list, dialogs, tabs, menus, toasts, tooltips, avatars and icons. It leaves out the combobox, since a partner is picked from a ranking and not by name, and shortcuts, since no action is frequent enough to need a key. A student's topics and partners are lists, and not data tables, since their order is fixed and means something. The bars and the jigsaw are CSS, as there's no part for charts.

## Putting it online
Stet's pages are experimental, and `stet doc KNOWN.pages` lists their known bugs.

For a hosting service, run `stet release --verify --target x86_64-linux-gnu` and then `stet deploy docker`, which adds a Dockerfile and out/backup. Ship everything in out/, and give it these settings. `stet doc DEPLOY BACKUPS` has the rest.
- HOST=0.0.0.0 serves other machines, and PORT is 8080 by default. HOSTS lists the names that people call it by, separated by commas, such as notes.example.com or a router's nas.lan or nas.fritz.box. The server refuses any other, apart from an address or a local name such as localhost.
- STET_BEHIND_PROXY=https says that a proxy in front of it handles TLS. With no proxy, as on a local network, set it to `none`. Passwords and cookies then travel unencrypted.
- DATA is the folder that it saves in, which has to be on a disk that lasts. After the first start, set DATA_THERE=1, so that it won't start empty if that disk is missing. Back it up with `out/backup --from FOLDER --to NEW_FOLDER`, and never with cp.
- Back up before you upgrade, since an earlier release may not open this one's data, as when that has an undone answer or news of an empty meeting.
- ADMIN_EMAIL and ADMIN_PASSWORD add an admin. Use an address that's yours, since its mail can reset the password. If no admin can sign in, a new address adds another.
- SMTP is the mail relay's HOST:PORT, and SMTP_LOGIN is user:password@HOST if it needs a login. MAIL_FROM is the sender's address, and SITE_URL is where a mail's links lead.
