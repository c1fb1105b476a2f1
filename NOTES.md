# Notes

## Rules that always hold
Who may see and do what:
- A **visitor** can only create an account, sign in or reset a password.
- A **student** joins an exam with its code. They see its topics, their own marks and stars, the class's totals, the topics that they could trade with each classmate, and their own meetings.
- An **instructor** creates exams. In their own exams they list the topics, see the totals, who has joined, with their email addresses, and how many topics each has marked, and can remove a student. They're never shown one student's marks, or a meeting.
- An **admin** is an instructor who also gives out roles, and only an admin can disable or enable an account. That opens nobody else's exam to them.
- Someone who isn't in an exam, and doesn't have its code, sees nothing of it.

Marks and trades:
- Only the learner can mark a topic as understood. Nobody else can set any of their marks, see or set their stars, or undo their answers. An undo changes no other answer or mark.
- A student has up to three stars for each exam, on topics that they need.
- A pair's number of trades is the smaller of what each can teach the other, and a classmate with more trades is never ranked below one with fewer.

Meetings:
- Only the two people in a meeting can see it or change it. It's deleted if either leaves or is removed from the exam. A partner is shown nothing of a student's other meetings, except that they aren't free.
- A plan can only be proposed to a partner who has a trade with you, and isn't disabled.
- There's no agenda until both have agreed to the same time, length and place, and the length only changes if both agree. Nobody can agree for the other.
- An agenda is laid out with as many of the pair's trades as fit whole, in turns that alternate. Each topic is on the exam's list, and comes once. No turn runs past the meeting's end.
- No turn that's running or still to come asks someone to explain a topic that they've marked as needed.
- Starting over never takes a turn off an agenda.
- Nothing that anyone does books a student for two meetings at once, in any of their exams, though meetings from before plans had lengths may already overlap.
- A pair has one open invitation or meeting at a time for each exam. One that's declined, canceled, answered or out of time stays closed, whatever is marked or undone later. Only its learners' answers can then be changed.
- A student can send up to 200 invitations for one exam, counting those that came to nothing. They can still be invited after that.
- When someone else moves or ends a meeting that a student is waiting for, or empties its agenda before it starts, the student is mailed, late if need be.

## Other rules
Accounts and exams:
- Instructors and admins see every account's email address under People, and can invite students there. Until an invitation is accepted they can withdraw it, even if it's disabled, which deletes the account and frees its address.
- An instructor who loses the role loses their exams until they get it back. Their students carry on.
- An exam has up to 60 topics, and no two have the same name. Renaming a topic keeps its marks.
- An exam can't be set or moved to a time that has passed, and nobody can join once it has started. Replacing its code stops the old one, and those who have joined stay.

Marks and the ranking:
- A mark can be changed, but not cleared. "Got it" keeps a topic out of every trade, as no mark does.
- A star goes if its topic is removed, or gets any mark but "Need it". Leaving an exam, or being removed from it, deletes your marks and stars for it.
- The class's totals count disabled students until they're removed.
- In the ranking, a tie goes to the classmate with more topics to spare, and then by name, whatever its case or accents.

Plans:
- A plan lasts an hour by default, and its end is shown wherever its start is. An invitation expires at its start time. Suggesting another plan takes the agenda away until the other person accepts.
- The form says how many trades fit, and an invitation shows which. That goes by today's marks, stars and bookings, so it can change until the plan is accepted.
- An agreed meeting books both students even if its agenda is shorter, its partner is disabled or its exam has moved. An invitation books nobody, and one meeting may start just as another ends.
- Inviting, suggesting, accepting and starting are refused if either student is booked during the plan. The refusal names the student's own meeting if they have one, and otherwise says only that their partner isn't free then.
- An open meeting's page and rows say when a partner can't come, and when it needs a new time, which is while the exam starts before it ends or an invitation clashes. Its plan stays. Whoever has to reply is then offered "Suggest a change" as their main button, in place of "Accept". Neither is offered while a partner can't come or the pair has no trade, or once the exam has started.
- A meeting that was agreed before plans had lengths is as long as its agenda, counting turns that are set aside, even if that's over the limits. An invitation from then has an hour, or two turns if that's longer, and nobody is mailed if that runs past the exam's start.

Agendas:
- Whoever sent the first invitation explains first. If not all of a learner's topics fit, those that they're to learn in another agreed meeting, in a turn that isn't over, are chosen last.
- An agenda doesn't grow or reshuffle by itself, since people prepare from it. Either person may update it after a change to marks, topics, stars or bookings, until a turn's length has passed since its start.
- A trade is *set aside*, with both of its turns, when one of its topics is removed or is no longer marked "Can explain". Before the meeting starts, the later turns move up, and the trade comes back if the mark does. From its start, turns keep their times, and the gap stays until the agenda is updated or started over.
- Some turns aren't set aside, unless their own topic is removed. One that has an answer, or was on the agenda when it ended, stays and shows as over. The one that pays back a turn that has ended stays too, unless its own teacher stops offering it before it ends.
- Either person may start an agreed meeting now, or start it over, which moves it for both and keeps its length. That's refused if it would clash, run past the exam's start or drop a turn that isn't already set aside. The button stays on offer, and the refusal says why.
- An agreed meeting with no turns says "No turns left" on its page and rows, beside anything else that's in its way, and can't be started. It leaves the first screen at its start, and still counts in the instructor's totals.

Answers:
- A learner can answer a turn once the meeting has started, and can correct or undo that at any time. Their partner sees the answer.
- After an undo, the turn is to come, running or over by the clock, and can be answered again, but a lost star doesn't come back. If it hasn't ended, it books the pair again, or is set aside if only its answer was keeping it. An undo is refused while it would book someone twice, and for a topic that has been removed.

Mail:
- A student is mailed when their partner proposes, accepts or calls off a meeting, or starts it early, with a link to it. They're mailed too when an open one is lost, because its exam is deleted, they're removed, or their partner leaves or is removed. A partner who leaves, is removed or is disabled gives the same mail, which links to the first screen.
- A student is *warned* of three troubles with an open meeting: their partner is disabled, the exam is moved to before its end, or someone else takes its last turn away before its start. Each such move is mailed. The mail about turns names no topic or cause. A clash isn't mailed.
- A student who was warned is mailed that it's on again once none of the three is in the way and they aren't disabled themselves, if the same plan is still open and hasn't been started now or over. They aren't mailed if they cleared the last trouble themselves, by bringing the turns back. That mail gives no reason, and for an invitation it says that it isn't agreed yet.
- A student gets at most one mail of each kind from one person in ten minutes, and none while they're disabled or the relay won't take it. The rest is held. Later news about the same partner waits with it, and they go in order as one mail, under the subject of the latest. If its meeting has been deleted meanwhile, it links to the first screen.
- Held news is left out once it's out of date: any news if either of the pair changes the meeting again, a warning if its trouble passes, and "on again" if a trouble comes back. A warning that was left out doesn't count as one.
