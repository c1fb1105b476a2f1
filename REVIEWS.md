# Reviews

## 2027-01-08, of b6bd698
**No bug found.**

### What was tried
This used throwaway scenes, and the built server with Chromium and a mail relay.
- **Undo:** by a partner, a classmate, the instructor and a visitor; repeated, also after a crash; with a lost reply and offline; after a teacher stops offering the topic. Also two students accepting the same time at once.
- **The page:** an agenda following a change of mark, double taps, a phone's width, two time zones, both clock changes, the year 9999 and odd numbers in the form.
- **Text:** control characters, markup and the longest names and titles, on the screens and in mail.
- **Size:** 500 students, 60 topics and 2,000 meetings and invitations. One student's trades with each partner matched a separate count. The slowest call took 0.26 s. With 400 students following changes and marking at once, 99.9% of marks were saved within 0.1 s. When the relay refused 29 addresses, the other 471 still got their mail.

Data from earlier releases, and damaged data files, weren't tried.

### For the owner to decide
Each of these was seen, and could hurt a user. The worst is first. Unless they say otherwise, Ann and Bo meet from 15:00 to 15:40, as in TICKET.md.

README.md or NOTES.md already names these:
1. **Undoing a stray tap doesn't free the pair.** Bo answers Variance at 15:01 and undoes it. Ann arrives at 15:15. Starting over and calling off are refused with "This meeting has already taken place", though it shows as under way. So is a new invitation for 15:16, to Bo or to Cy, since this meeting still holds her. The ticket says "as though it had never been given".
2. **A student can turn up to an empty meeting.** On Monday, Ann marks Means and Variance "Need it". The agenda is then empty, but Bo isn't mailed, and his row still says "Agreed". At 15:00 it becomes "Done", and it counts in the instructor's totals.
3. **One student can use up a meeting alone.** Ann presses "Start now" on Monday. Bo is mailed, but Tuesday's meeting has gone, and he's asked to mark what's clear.
4. **Marks, stars and free times can be worked out,** though the page says "Your instructor sees only totals" and "Only you see your stars".
   - The totals before and after removing Bo differ by just his marks.
   - Students get exact totals too, which README.md doesn't mention. In a class of two, those are the other's marks.
   - Ann's 20-minute invitation shows the topic that Bo starred.
   - Cy's refused invitations show when Ann is busy.
5. **An undo can be refused though no turns would overlap.** Ann and Bo plan 15:00 to 17:00, with turns until 16:00, and have answered them all by 15:35. Ann agrees to meet Cy at 16:30. Bo can't undo his 15:40 turn until it has ended.
6. **An undo can leave a turn that never happened.** Bo answers Variance by mistake at 15:11, Ann marks it "Need it", and he undoes it at 15:31. She's shown "You explained", and he's still asked to pay it back.
7. **A wrong answer about a removed topic stays** in "Topics cleared up", and has no Undo.
8. **A disabled student's offers still count,** so the instructor isn't warned of a topic that nobody left can explain.
9. **Setting the server's clock back can block a pair.** They arrange another meeting at 15:41, and the clock goes back five minutes. Suggesting a change, and Ann's marking Variance "Got it", then fail with "Something went wrong."
10. **Leaving and joining again resets the limit of 200 invitations,** which NOTES.md gives with no exception. The old ones are deleted, so they don't pile up.

Neither names these:

11. **Pressing Undo twice can change another answer.** Bo has answered all three turns of a meeting that's under way, and has scrolled to the bottom. Undoing Variance moves the rows. A second press in the same place, 0.6 s later, undoes Means on a desktop, and answers Means "Can explain" on a phone. A quick double tap does no harm.
12. **An out-of-date tab's Undo takes back a newer answer** that it never showed, with no warning.
13. **Students with the same name look the same** in the instructor's list. Removing the wrong one deletes their marks and meetings.
14. **An invitation from a disabled student still offers "Accept".** It's refused with "That classmate is no longer in this exam."
