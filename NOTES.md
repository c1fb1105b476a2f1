# Notes

## Open questions
- **Should a student hear that a meeting is on again?** Today they're mailed that a disabled partner can't meet, or that a moved exam needs a new time, but not that the partner is enabled or the exam has moved back. The page says "Agreed" again, so one of the two may turn up alone.
- **Should a student be mailed when an agenda loses its last trade?** Today they aren't, since the meeting is neither moved nor ended. It says "Agreed", with no turns, until its start.
- **Should updating an agenda mid-meeting keep the turns that have ended?** Today it lays every turn out afresh from the planned start. So a turn that was given can go, and a new one can land in the past and show as over. Starting over afterward moves them all to now.

## Rules that always hold
Who may see and do what:
- A **visitor** can only create an account, sign in or reset a password.
- A **student** joins an exam with its code. They see its topics, their own marks, the class's totals, the topics that they could trade with each classmate, and their own meetings.
- An **instructor** creates exams. In their own exams they list the topics, see the totals, who has joined and how many topics each has marked, and can remove a student. They're never shown one student's marks, or a meeting.
- An **admin** is an instructor who also gives out roles. That opens nobody else's exam to them.
- Someone who isn't in an exam, and doesn't have its code, sees nothing of it.

Marks and trades:
- Only the learner can mark a topic as understood. Nobody else can set any of their marks.
- A pair's number of trades is the smaller of what each can teach the other.
- A classmate with more trades is never ranked below one with fewer.

Meetings:
- Only the two people in a meeting can see it or change it. It's deleted if either leaves or is removed from the exam.
- A time or place can only be proposed to a partner who has a trade with you, and isn't disabled.
- There's no agenda until both have agreed to the same time and place. Nobody can agree for the other.
- An agenda is laid out with all of the pair's trades, in turns that alternate. Each topic is on the exam's list, and comes once.
- No turn that's running or still to come asks someone to explain a topic that they've marked as needed.
- A pair has one open invitation or meeting at a time for each exam.
- A student can send up to 200 invitations for one exam, counting those that came to nothing. They can still be invited after that.
- When someone else moves or ends a meeting that a student is waiting for, the student is mailed, late if need be.
- A meeting that's declined, canceled, marked or out of time stays closed, whatever is marked later. Only its learners' answers can then be changed.

## Other rules
- An exam has up to 60 topics, and no two have the same name. Renaming a topic keeps its marks.
- An exam can't be set or moved to a time that has passed, and nobody can join once it has started.
- Replacing an exam's code stops the old one. Those who have joined stay.
- An instructor who loses the role loses their exams until they get it back. Their students carry on.
- Leaving an exam, or being removed from it, deletes your marks and meetings for it.
- A mark can be changed, but not cleared. "Got it" keeps a topic out of every trade, as no mark does, and offers nothing to others. A learner who could now explain it chooses "Can explain".
- The class's totals are exact, and count disabled students until they're removed.
- Only classmates with at least one trade are listed, and none whose account is disabled. A tie goes to the one with more topics to spare, and then by name, whatever its case or accents.
- A meeting has to start in the future and before the exam. An invitation expires at its start time.
- Accepting a plan doesn't fix the agenda's length, which goes by the marks when it's laid out. Its turns may run past the exam's start.
- Suggesting another time or place takes the agenda away until the other person accepts.
- Whoever sent the first invitation explains first. Each person's topics come in the instructor's order, and the later ones are left out if they have some to spare.
- An agenda doesn't grow or reshuffle by itself, since people prepare from it. A trade is set aside, with both of its turns, when one of its topics is removed or is no longer marked "Can explain". After any other change, either person may update it.
- Before a meeting starts, the later turns move up to fill a trade's place, and it comes back if the mark is changed back.
- From its start, turns keep their times, and one that's set aside leaves a gap. Changing a mark back doesn't restore it. Only updating the agenda or starting over lays the turns out afresh.
- A turn that was on the agenda when it ended, or that its learner has marked, stays whatever is marked later, unless its topic is removed. It shows as over, and asks nothing of its teacher.
- The turn that pays back one that has ended stays too, even if that one's topic is then removed. It goes if its own teacher stops offering it before it ends, or if its own topic is removed.
- Until the exam starts, either person may start an agreed meeting now, by themselves, which moves it for both.
- A meeting is open until the last turn on its agenda ends, or either person marks a turn. With no turns left, it's open only until its start. Once it's closed, it can't be moved, updated or called off, and the pair can arrange another.
- A learner can mark a turn once the meeting has started, and can correct that later. Their partner sees the answer.
- Nothing stops a student from agreeing to two meetings at the same time, or from learning one topic from two partners.
- A student is emailed when their partner proposes, accepts or calls off a meeting, or starts it early.
- They're also mailed when an open invitation or meeting is lost because their partner leaves, is removed or is disabled. The mail is the same in each case, and links to the first screen.
- Both are mailed if its exam is deleted. A student who is removed is mailed that their open meetings are off.
- Each time an exam is moved to or before the start of an open invitation or meeting, both students are mailed. Its plan stays, and its page and rows say that it needs a new time until it's moved or closed, or the exam is after it again.
- While a partner is disabled, an open meeting's page and rows say that they can't come.
- A student gets at most one mail of each kind from one person in ten minutes. The rest is held, and sent once it may be. Later news about the same partner waits with it, and they go in order as one mail, under the subject of the latest.
- Held news is left out if the meeting changes again, whichever of the two changes it. If a partner is enabled again or an exam moves back, held news of that trouble is left out, and nobody is mailed that it's over.
- Mail also waits while its student is disabled, and for as long as the relay won't take it. If its meeting has been deleted meanwhile, it links to the first screen.
- Instructors and admins can see every account's email address under People, and can invite or disable students there. Classmates see only names.
