# Trade a Topic

A study partner finder. An instructor lists an exam's topics and gives the class a code. Students mark what they can explain and what they need, and see their classmates ranked by even trades: one topic taught for one learned. Once two agree to meet, they get a timed agenda of alternating turns. Afterward each learner marks what's clear, which changes the next suggestions. The instructor sees totals, including the topics that nobody can explain.

NOTES.md has the rules, and what was decided where SPEC.md is silent.

## Starting it
It's written in Stet. The tests and `--watch` need Node 22.15 or later.

    ADMIN_EMAIL=you@example.com ADMIN_PASSWORD=a-long-password stet run --watch

Open the address that it prints, sign in as that admin, and create an exam. Then make two student accounts in private windows, and join with the exam's code. Mail, such as a new account's code, is printed in the terminal. A built server does that too if you set SMTP=log.

Anyone can make a student's account. Admins make instructors under People, and can demote or disable each other.

    stet prove --thorough && stet test --thorough --scripts    # what a change has to pass

## What's proved, and what's only tested
Proved for every mutation, taking Stet's store on trust:
- Only a student can set their own marks, and only they can change their answers about a meeting's turns.
- A meeting only becomes agreed when the plan is accepted as it stands, by someone other than its proposer. While it stays agreed, its plan can't change, except to start now.
- When an agenda is laid out, it has as many trades as the smaller of what each can teach the other. In each, the teacher offers the topic and the learner needs it.
- Only someone with an instructor's rank can create an exam, and only its creator can change it or its topics.

Proved for the functions that work it out. That they're given the right people's marks, and that the page shows their answers, is only tested:
- A pair's number of trades is the smaller of what each can teach the other, and is the same for both.
- The ranking has just the classmates who have a trade, with the most trades first.
- Whatever the marks are now, no turn that's still to come asks someone to explain a topic that they need.
- Until a turn is marked, the turns alternate and each person has as many. That no turn is wrongly left out, and that no topic comes twice, is only tested.

Checked on every change, but not proved: only its two students can change a meeting (an instructor can only delete one, with a student or the exam), and a pair has one open meeting at a time.

Only tested: who sees what, the class's totals, dates, mail, and everything on the page. Marks and meetings are private rows, which the compiler lets only src/access.stet and the rules open. Scenes cover out-of-date screens, people acting at once, lost replies, crashes and strangers who call the server.

## Reading it
Start with src/matching.stet and src/agenda.stet, which are the idea. src/state.stet has the tables and their rules, and src/access.stet says who may see what. The other files in src/ export what the screens in site/src/ call.

The page uses Stet's look, data tables, sortable list, dialogs, tabs, menus, toasts, tooltips, avatars and icons. It leaves out the combobox, since a partner is picked from a ranking and not by name, and shortcuts, since no action is frequent enough to need a key. A student's topics and partners are lists, and not data tables, since their order is fixed and means something. The bars and the jigsaw are CSS, as there's no part for charts.

## Putting it online
Stet's pages are experimental, and `stet doc KNOWN.pages` lists their known bugs.

For a hosting service, run `stet release --verify --target x86_64-linux-gnu` and then `stet deploy docker`, which adds a Dockerfile and out/backup. Ship everything in out/, and give it these settings. `stet doc DEPLOY BACKUPS` has the rest.
- HOST=0.0.0.0 serves other machines, and PORT is 8080 by default. HOSTS lists the names that people call it by, separated by commas, such as notes.example.com or a router's nas.lan or nas.fritz.box. The server refuses any other, apart from an address or a local name such as localhost.
- STET_BEHIND_PROXY=https says that a proxy in front of it handles TLS. With no proxy, as on a local network, set it to `none`. Passwords and cookies then travel unencrypted.
- DATA is the folder that it saves in, which has to be on a disk that lasts. After the first start, set DATA_THERE=1, so that it won't start empty if that disk is missing. Back it up with `out/backup --from FOLDER --to NEW_FOLDER`, and never with cp.
- ADMIN_EMAIL and ADMIN_PASSWORD add an admin. Use an address that's yours, since its mail can reset the password. If no admin can sign in, a new address adds another.
- SMTP is the mail relay's HOST:PORT, and SMTP_LOGIN is user:password@HOST if it needs a login. MAIL_FROM is the sender's address, and SITE_URL is where a mail's links lead.
