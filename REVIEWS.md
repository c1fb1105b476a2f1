# Reviews

## 2027-01-08, of b6bd698
**No bug found.**

### What was tried
This used throwaway scenes, and the built server with Chromium and a mail relay.
- **Undo:** by a partner, a classmate, the instructor and a visitor; repeated, also after a crash; with a lost reply and offline; after a teacher stops offering the topic. Also two students accepting the same time at once.
- **The page:** an agenda following a change of mark, double taps, a phone's width, two time zones, both clock changes, the year 9999 and odd numbers in the form.
- **Text:** control characters, markup and the longest names and titles, on the screens and in mail.
- **Size:** 500 students, 60 topics and 2,000 meetings and invitations. One student's trades with each partner matched a separate count. The slowest call took 0.26 s. With 400 students following changes and marking at once, 99.9% of marks were saved within 0.1 s. When the relay refused 29 addresses, the other 471 still got their mail.

Data from earlier releases, and damaged data files, weren't tried.

### For the owner to decide
Each of these was seen, and could hurt a user. The worst is first. Unless they say otherwise, Ann and Bo meet from 15:00 to 15:40, as in TICKET.md.

README.md or NOTES.md already names these:
1. **Undoing a stray tap doesn't free the pair.** Bo answers Variance at 15:01 and undoes it. Ann arrives at 15:15. Starting over and calling off are refused with "This meeting has already taken place", though it shows as under way. So is a new invitation for 15:16, to Bo or to Cy, since this meeting still holds her. The ticket says "as though it had never been given".
2. **A student can turn up to an empty meeting.** On Monday, Ann marks Means and Variance "Need it". The agenda is then empty, but Bo isn't mailed, and his row still says "Agreed". At 15:00 it becomes "Done", and it counts in the instructor's totals.
3. **One student can use up a meeting alone.** Ann presses "Start now" on Monday. Bo is mailed, but Tuesday's meeting has gone, and he's asked to mark what's clear.
4. **Marks, stars and free times can be worked out,** though the page says "Your instructor sees only totals" and "Only you see your stars".
   - The totals before and after removing Bo differ by just his marks.
   - Students get exact totals too, which README.md doesn't mention. In a class of two, those are the other's marks.
   - Ann's 20-minute invitation shows the topic that Bo starred.
   - Cy's refused invitations show when Ann is busy.
5. **An undo can be refused though no turns would overlap.** Ann and Bo plan 15:00 to 17:00, with turns until 16:00, and have answered them all by 15:35. Ann agrees to meet Cy at 16:30. Bo can't undo his 15:40 turn until it has ended.
6. **An undo can leave a turn that never happened.** Bo answers Variance by mistake at 15:11, Ann marks it "Need it", and he undoes it at 15:31. She's shown "You explained", and he's still asked to pay it back.
7. **A wrong answer about a removed topic stays** in "Topics cleared up", and has no Undo.
8. **A disabled student's offers still count,** so the instructor isn't warned of a topic that nobody left can explain.
9. **Setting the server's clock back can block a pair.** They arrange another meeting at 15:41, and the clock goes back five minutes. Suggesting a change, and Ann's marking Variance "Got it", then fail with "Something went wrong."
10. **Leaving and joining again resets the limit of 200 invitations,** which NOTES.md gives with no exception. The old ones are deleted, so they don't pile up.

Neither names these:

11. **Pressing Undo twice can change another answer.** Bo has answered all three turns of a meeting that's under way, and has scrolled to the bottom. Undoing Variance moves the rows. A second press in the same place, 0.6 s later, undoes Means on a desktop, and answers Means "Can explain" on a phone. A quick double tap does no harm.
12. **An out-of-date tab's Undo takes back a newer answer** that it never showed, with no warning.
13. **Students with the same name look the same** in the instructor's list. Removing the wrong one deletes their marks and meetings.
14. **An invitation from a disabled student still offers "Accept".** It's refused with "That classmate is no longer in this exam."

## 2027-01-08, of 9bc83ea
**No bug found.** The code is the same as above, so this looked where that review didn't.

### What was tried
This used built servers with Chromium and a mail relay, and throwaway scenes.
- **Upgrades:** data from four earlier releases (9368151, 8dfe760, 31a6f29 and bc32317), both directly and through each in turn. Marks, agendas, answers and totals stayed the same, and old meetings could be accepted, updated, started and undone. A tab from before plans had lengths is told to reload. Going back to bc32317 is refused once an answer has been undone, and worked before that.
- **Damaged data:** a log cut short or with a bit flipped, each file emptied or missing, a linked folder, two servers on one folder, and a write that the disk refuses. Each time the server kept everything or refused to start, except that a log cut short after a crash loses its end, and the server logs that.
- **Accounts:** joining by a link with a wrong code, or with an address that's invited or taken. An instructor acting on an admin's invitation, losing the role and getting it back, and a changed ADMIN_EMAIL. Another student signing in while a mark was unsent, which wasn't saved as theirs.
- **The page:** marks, stars, answers and undos whose requests were late, lost or repeated, which all kept their order. Both partners starting or suggesting at once, a dialog overtaken by a change, reordering by keyboard while a topic is removed, odd addresses and dark mode.
- **Mail:** a relay that was down or refusing for up to 12 hours. The news came within 10 minutes of its return.
- **Size:** about 1,500 students, 60 topics and 3,000 meetings and invitations, over 700 of them one student's. Listing those, disabling that student, and moving or deleting the exam each took under 0.4 s.

Backups weren't tried, since this copy of Stet lacks the tool that writes out/backup.

### For the owner to decide
Each of these was seen, and could hurt a user. The worst is first, and the numbers carry on from the list above.

README.md or NOTES.md already names these, or the rule that they follow from:

15. **"Start over" can end a meeting and erase what was taught.** Ann and Bo have one trade, from 15:00 to 15:20. She explains Means, and changes her own mark for it to "Got it" at 15:12. Bo presses "Start over", whose dialog says only "This moves the first turn to now". Both turns go and the meeting is "Done". He has no Means to answer, she loses the turn that she's owed, and she isn't mailed.
16. **Calling off erases the turns that have happened.** Ann calls off at 15:35, in the last of four turns, before either has answered. Bo's page says only "This meeting was canceled", so he has to mark both of his topics under My topics.
17. **Any instructor can disable any student,** and see their address. An instructor with no exam disabled Bo, who is in another's class, and Ann's meeting then said that he couldn't come.
18. **An exam whose instructor has lost the role has nobody to manage it.** An admin can't open or delete it, unless they give that person the role back.
19. **A double booking from before plans had lengths isn't pointed out.** After the upgrade, Ann's meetings with Bo and Cy at the same time are both agreed, neither needs a new time, and nobody is mailed.

Neither names these:

20. **A device with a wrong clock shows the wrong turn.** With Ann's an hour fast, all four turns say "Over" just after the start, with no timer, while the plan says "Under way". Nothing warns her.
21. **After "Start now", the end that's shown isn't free.** A 40-minute meeting that was started at 15:39:54 shows as "3:39 PM to 4:19 PM". Ann's invitation to Cy for 16:19 is refused with "You have a meeting with Bo then", though NOTES.md says that one may start just as another ends.
22. **Topics that differ only in case can't both be listed,** such as "σ notation" and "Σ notation", or "CO" and "Co". The instructor is told that one "would be on the list twice". Yet "A B" is accepted beside the same with two spaces, and the two look alike.
