# Notes

## Open questions
- **Should someone who brings the turns back hear that an earlier trouble has passed?** Say that Bo is mailed that Ann can't come, and he then empties the agenda. Once she's enabled, he brings the turns back. Today he isn't mailed that it's on again, since he did that himself, so his newest mail still says that she can't come.
- **Should "Start now" be hidden when it would be refused?** Today it's still the main button when starting would clash with another meeting or run past the exam's start, and its refusal says why.

## Rules that always hold
Who may see and do what:
- A **visitor** can only create an account, sign in or reset a password.
- A **student** joins an exam with its code. They see its topics, their own marks and stars, the class's totals, the topics that they could trade with each classmate, and their own meetings.
- An **instructor** creates exams. In their own exams they list the topics, see the totals, who has joined, with their email addresses, and how many topics each has marked, and can remove a student. They're never shown one student's marks, or a meeting.
- An **admin** is an instructor who also gives out roles. That opens nobody else's exam to them.
- Only an admin can disable or enable an account.
- Someone who isn't in an exam, and doesn't have its code, sees nothing of it.

Marks and trades:
- Only the learner can mark a topic as understood. Nobody else can set any of their marks.
- Only the learner can undo their answer. That changes no other answer, no other mark of theirs, and none of anyone else's marks.
- Only a student can see or set their own stars. They have up to three for each exam, on topics that they need.
- A pair's number of trades is the smaller of what each can teach the other.
- A classmate with more trades is never ranked below one with fewer.

Meetings:
- Only the two people in a meeting can see it or change it. It's deleted if either leaves or is removed from the exam.
- A time or place can only be proposed to a partner who has a trade with you, and isn't disabled.
- There's no agenda until both have agreed to the same time, length and place. Nobody can agree for the other.
- No turn runs past its meeting's end, and a meeting's length changes only if both agree.
- Nothing that anyone does books a student for two meetings at once, in any of their exams. Meetings that overlapped before plans had lengths stay as they are.
- A partner is shown nothing of a student's other meetings, except that they aren't free.
- An agenda is laid out with as many of the pair's trades as fit whole, in turns that alternate. Each topic is on the exam's list, and comes once.
- No turn that's running or still to come asks someone to explain a topic that they've marked as needed.
- Starting over never takes a turn off an agenda.
- A pair has one open invitation or meeting at a time for each exam.
- A student can send up to 200 invitations for one exam, counting those that came to nothing. They can still be invited after that.
- When someone else moves or ends a meeting that a student is waiting for, the student is mailed, late if need be.
- If someone else empties a student's agenda before their meeting starts, the student is told.
- A meeting that's declined, canceled, marked or out of time stays closed, whatever is marked or undone later. Only its learners' answers can then be changed.

## Other rules
- An exam has up to 60 topics, and no two have the same name. Renaming a topic keeps its marks.
- An exam can't be set or moved to a time that has passed, and nobody can join once it has started.
- Replacing an exam's code stops the old one. Those who have joined stay.
- An instructor who loses the role loses their exams until they get it back. Their students carry on.
- Leaving an exam, or being removed from it, deletes your marks, stars and meetings for it.
- A mark can be changed, but not cleared. "Got it" keeps a topic out of every trade, as no mark does, and offers nothing to others. A learner who could now explain it chooses "Can explain".
- A star goes if its topic gets another mark or is removed. "Still need it" after a turn keeps it.
- The class's totals are exact, and count disabled students until they're removed.
- Only classmates with at least one trade are listed, and none whose account is disabled. A tie goes to the one with more topics to spare, and then by name, whatever its case or accents.
- A meeting has to start in the future, and end by the exam's start. An invitation expires at its start time.
- A plan's length is from two turns up to 240 minutes, and an hour by default. Its end is shown wherever its start is.
- A meeting that was agreed before plans had lengths is as long as its agenda, counting turns that are set aside, even if that's over the limits. A suggestion for it has to be within them. An invitation from then has an hour, or two turns if that's longer. One that runs past its exam's start says that it needs a new time, with no mail.
- The form says how many trades fit, and an invitation shows which, even before the reply. That goes by today's marks, stars and bookings, so it can change until the plan is accepted.
- Suggesting another time, length or place takes the agenda away until the other person accepts.
- Whoever sent the first invitation explains first. Each person's topics come in the instructor's order.
- If not all of a learner's topics can be taught, those that aren't booked are chosen first, then starred ones, and then by the instructor's order. A topic is booked if they're to learn it in another agreed meeting, in a turn that isn't over.
- An agreed meeting holds both students from its start to its end, even if its agenda is shorter, its partner is disabled or its exam has moved. It lets go when it's called off, a change is suggested, or it has started and each of its turns has ended or been marked. Undoing an answer about a turn that hasn't ended makes it hold them again. One may start just as another ends.
- Inviting, suggesting, accepting and starting are refused if another meeting holds either student during the plan. The refusal names the student's own meeting if they have one, and otherwise says only that their partner isn't free then.
- An invitation holds no time. While it clashes, its page and rows tell both that it needs a new time, and nobody is mailed.
- While an invitation needs a new time, whoever has to reply isn't offered "Accept", and their main button is "Suggest a change".
- Neither button is offered while a partner can't come or the pair has no trade, or once the exam has started, even if the plan needs a new time. "Decline" and "Call off" stay, and neither becomes the main button.
- An agenda doesn't grow or reshuffle by itself, since people prepare from it. A trade is set aside, with both of its turns, when one of its topics is removed or is no longer marked "Can explain". After any other change, even to stars or bookings, either person may update it.
- An agenda can't be updated once a turn's length has passed since its start, until the pair starts over.
- Before a meeting starts, the later turns move up to fill a trade's place, and it comes back if the mark is changed back.
- From its start, turns keep their times, and one that's set aside leaves a gap. Changing a mark back doesn't restore it. Only updating the agenda or starting over lays the turns out afresh.
- A turn that was on the agenda when it ended, or that its learner has marked, stays whatever is marked later, unless its topic is removed. It shows as over, and asks nothing of its teacher.
- The turn that pays back one that has ended stays too, even if that one's topic is then removed. It goes if its own teacher stops offering it before it ends, or if its own topic is removed.
- Either person may start an agreed meeting now, by themselves, which moves it for both. It keeps its length, so that's refused if it would then run past the exam's start.
- Starting over is refused if it would drop a turn that's on the agenda, as when a teacher has stopped offering a topic that they've taught. Turns that are already set aside don't stop it.
- A meeting is open until the last turn on its agenda ends, or either person marks a turn. With no turns left, it's open only until its start. Once it's closed, it can't be moved, updated or called off, and the pair can arrange another.
- An agreed meeting with no turns says "No turns left" on its page and rows, beside anything else that's in its way, and can't be started. It leaves the first screen at its start, and still counts in the instructor's totals.
- A learner can mark a turn once the meeting has started, and can correct that later. Their partner sees the answer.
- A learner can undo an answer, during the meeting or afterward. Its turn is then to come, running or over by the clock, and can be answered again. Their mark for the topic becomes "Need it", whatever it was, and a lost star doesn't come back. Nobody is mailed, unless that empties another meeting.
- Undoing a meeting's only answer leaves it closed, though its turns run on. An undo that would book someone twice is refused, until its turn has ended or the time is free.
- Undoing a turn that has no answer does nothing, and isn't an error. An answer about a topic that has been removed can't be undone.
- If only its answer was keeping a turn on the agenda, as when its teacher has stopped offering it, undoing that before the turn ends sets it aside. Once it has ended, it stays.
- A student is emailed when their partner proposes, accepts or calls off a meeting, or starts it early.
- They're also mailed when an open invitation or meeting is lost because their partner leaves, is removed or is disabled. The mail is the same in each case, and links to the first screen.
- Both are mailed if its exam is deleted. A student who is removed is mailed that their open meetings are off.
- Each time an exam is moved to before the end of an open invitation or meeting, both students are mailed. Its plan stays, and its page and rows say that it needs a new time until it's moved or closed, or ends by the exam's start again.
- While a partner is disabled, an open meeting's page and rows say that they can't come.
- If an agreed meeting loses its last turn before its start, each of the two who didn't cause that is mailed, whether it was by a removed topic, a mark, or an answer or an undo in another meeting. The mail names no topic or cause, and links to the meeting. Nobody is mailed about one that an earlier release left empty.
- A student who was mailed about a disabled partner, a moved exam or an empty agenda is mailed once none of those is in the way, if the same plan is still open. They aren't if they cleared the last of those themselves, by bringing the turns back. That mail gives no reason, and for an invitation it says that it isn't agreed yet. If the student is disabled themselves, they're mailed if it's all still so when they're enabled. A plan that has been started now or over isn't the same.
- A student gets at most one mail of each kind from one person in ten minutes. The rest is held, and sent once it may be. Later news about the same partner waits with it, and they go in order as one mail, under the subject of the latest.
- Held news is left out if the meeting changes again, whichever of the two changes it. If a partner is enabled again, an exam moves back or an agenda has turns again, held news of that trouble is left out, and someone who never got it isn't mailed that it's over. Held news that a meeting is on again is left out if any trouble comes back.
- Mail also waits while its student is disabled, and for as long as the relay won't take it. If its meeting has been deleted meanwhile, it links to the first screen.
- Instructors and admins can see every account's email address under People, and can invite students there. An exam's list of students, and the dialog for removing one, show each address with its name. Classmates see only names.
- An instructor can withdraw a student's invitation until it's accepted, even if an admin has disabled it. That deletes the account, and frees its address.
