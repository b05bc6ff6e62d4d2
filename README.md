# Science Fair Judging

At a science fair, a child's result can depend on which judge stopped by. This web app deals overlapping visits to the judges, and takes their scores in private. When judging closes, it measures how far each judge runs above or below their colleagues, and corrects for that. The coordinator then sees the raw and the adjusted rankings, with close places flagged.

## Try a small fair
You need Stet, and Node 22.15 or later. Start the server in this folder:

    ADMIN_EMAIL=you@example.com ADMIN_PASSWORD=a-long-password stet run

It saves the fair in data/, and prints its mail in the terminal instead of sending it.

1. Open http://127.0.0.1:8080, and sign in with that address and password. You're the coordinator.
2. In **Settings**, change "Visits to each project" to 2, and save.
3. In **Projects**, choose "Paste a list", and add these rows:

       Title,Students,School
       Kites,Mia,Oak
       Bees,Leo,Elm
       Mould,Zoe,Ash

4. In **Judges**, invite Ann (ann@example.com), Bo (bo@example.com) and Cy (cy@example.com). Ann's own school is Oak, Bo's is Elm and Cy's is Ash.
5. In **Overview**, press "Deal visits" and then "Open judging". Each judge gets the two projects that aren't from their school.
6. Be each judge in turn, in a private window so that you stay signed in as the coordinator. Open the link in their invitation, which is in the terminal, and choose a password. Sign in with their address and that password, and save these marks:

   | Judge | Project | Marks | Total |
   |-|-|-|-|
   | Ann | Bees | 7, 7, 7, 7, 7 | 35 |
   | Ann | Mould | 9, 9, 8, 8, 8 | 42 |
   | Bo | Kites | 8, 8, 8, 8, 8 | 40 |
   | Bo | Mould | 8, 8, 7, 7, 7 | 37 |
   | Cy | Kites | 7, 7, 7, 7, 7 | 35 |
   | Cy | Bees | 5, 5, 5, 5, 5 | 25 |

7. As the coordinator, press "Close judging" and confirm. The results give these places:

   | Project | Raw place | Raw score | Adjusted place | Adjusted score |
   |-|-|-|-|-|
   | Kites | 2nd | 37.50 | 1st | 40.00 |
   | Mould | 1st | 39.50 | 2nd | 37.00 |
   | Bees | 3rd | 30.00 | 3rd | 30.00 |

Mould only led because it drew Ann, who is generous, and missed Cy, who is harsh. A judge's *lean* is how far they run above or below colleagues on shared projects, so Ann's is +5, Bo's is 0 and Cy's is −5. An adjusted score is the average of a project's scores, each less its judge's lean. The leans are found together, by a least-squares fit, so a judge isn't taken to be harsh for drawing weak projects. Here each is marked "Unsure", since it rests on fewer than three projects.

## Run a real fair
Put the app online (below), so that judges can use their phones, and follow the same steps. [NOTES.md](NOTES.md) has the exact rules.

- **Projects** can also be added one at a time. A fourth column gives a project a category, which gets rankings of its own.
- **Judges** can also make their own accounts, and wait as volunteers for you to add them to the panel.
- **A timetable** is optional, and can be made before or after judging opens. Each judge's list then has their times, and you can print a sheet for each judge and a slip for each table. To move a visit, choose its number in the grid. The overview offers to "Time the rest" when later visits have no time yet.
- **When a judge arrives late,** press "Even them out" on the overview to give them a share.
- **When a judge leaves,** mark them as away and choose a stand-in, who takes over their unscored visits at the same times. With no stand-in, those visits are taken back for you to deal again.
- **The results** can be downloaded or printed. To settle a close place, reopen judging and send a judge to both projects. The results then say that you reopened it, and list your changes.

## What to watch for
- **A pasted header with no known heading is taken for a project,** and then nothing checks the order of the columns. So check the first project, which the form shows under the columns' names.
- **Misspelled and abbreviated schools aren't caught.** A judge from "Saint Mary's" can be dealt "St. Mary's" with no warning. One from "Oak" can be dealt "Oak School" too, though the app warns that those are alike.
- **A comma splits a judge's school into two names.** That usually does no harm, but a judge from "New York, New York" can be dealt that school, with only the same warning. Type such a name without its comma.
- **Only high or low marking is corrected.** A judge who spreads their marks widely has more say in a place.
- **Two visits to each project correct less well than three.** In simulated fairs of 120 projects and 40 judges at two visits, a raw score is about 3.0 points from its project's worth, and an adjusted one 2.6. At three visits the adjusted one is 1.9 from it.
- **The timetable doesn't look at the clock,** so on the day, choose a slot that's still to come.
- **Evening out can put a slip out of date.** A moved visit loses its time if its new judge is busy then.
- **A stand-in has to be able to take every visit.** If the form names projects that they can't, choose someone else, or first take those visits back on their projects' pages.
- **The list of changes after a reopening doesn't show everything that could decide a prize.** A new or changed score isn't on it.
- **A second account gets round the rule that a coordinator can't judge.** The app can't tell that two addresses are one person's, so check who each judge is.
- **A judge's list can hint at who has scored,** though never at their marks. A timetable that's made on the day, and a stand-in's new list, both go by which visits are unscored.

### Judges who can't be compared
Two judges can only be compared if they're *linked* by a chain of shared projects. A deal makes links and evening out keeps them, but judges can still be left apart in these ways:
- Schools, or projects that a judge may not have again, keep two groups apart. A deal may also miss a link that needs several visits to move at once.
- There are too few visits to link everyone, as with two projects for six judges, or too few judges to give a project more than one.
- The visits were picked by hand.
- The visit that made a link is lost. It may be taken back or struck out, its judge may step aside or leave (even with a stand-in), a school may be corrected, or its project may be removed.

The overview warns of all those. Neither dealing nor evening out rearranges a hall that's already full and even, so mend it by sending a judge across by hand, if any may go. A link only counts once both its visits are scored, so the results warn if judging closes without one. They also name any project that's the only link between two groups, since one odd score there would move a whole group's projects.

## What's proved
The proofs trust Stet's libraries, such as the store, and that sign-in finds the right person. They're about what the server saves and sends, and not what the page draws or prints. They don't rule out a panic, which ends a call and saves nothing, and they say nothing of how long a reply takes.

- **Only a coordinator runs the fair.** Nobody else changes the projects, panel, settings or stage, sets the timetable, assigns a visit or strikes out a score. A coordinator isn't put on the panel, and nor is an account that's recorded as having been one while the fair was closed (src/rules.stet).
- **No judge has a project twice, or one whose saved school is listed as theirs.** Nor do they get one back after stepping aside, or having their score struck out. A judge with just one school is kept from no other (src/rules.stet, share/schools.stet).
- **Only its own judge writes a score,** for a project that's assigned to them, while judging is open. Such a card is saved as it was sent, unless it's from a stale screen. A judge is shown only their own projects (src/rules.stet, src/judging.stet).
- **Scores stay private.** A judge reads only their own, and their list, scorecards and refusals are the same whatever another judge has scored. Until judging is closed, nothing that a coordinator looks up about the fair depends on a score's marks or note (src/access.stet, src/privacy.stet).
- **The places follow from the scores.** Every project with at least the minimum of saved scores is ranked once, and no other is. In each ranking, its place is one more than the number that scored higher. It's flagged just when another ranked project is within the margin, and the flag names the nearest (src/results.stet, src/ranking.stet).
- **While judging stays closed, the projects, scores and settings don't change.** After a reopening, the results say so. They gain a line with the coordinator's name whenever a score is struck out, the minimum is changed, or a project is removed, moved to another category or given another title, students or school. No line is altered or lost until a new fair starts (src/rules.stet, src/results.stet).
- **A project's number never changes,** and isn't given to another in the same fair (src/rules.stet).
- **The timetable has no clashes.** No judge has two visits in one slot, no project has two judges in one, and no visit ends after midnight. Slots don't overlap each other or the break. Making it gives every unscored visit a slot, and timing the rest or moving a visit moves no other. Work on it never changes who visits what, or a score (src/rules.stet, src/timetable.stet, share/hours.stet).
- **Evening out separates no judges who were linked,** counting unscored visits. It moves no scored or hand-picked visit, leaves each project as many as it had, and makes none due at a new time (src/visits.stet).
- **A stand-in gets just the leaving judge's unscored visits, at the same times.** No other visit changes, and nor does any score (src/stand_ins.stet).

Two more rules are checked as each change is saved: no project is listed twice, and no judge on the panel is made a coordinator.

## What's only tested
- **The raw and adjusted scores** are compared with fairs that were worked out by hand, and with generated ones. They don't depend on the times, or on changes to the panel after the closing.
- **Names and pasted lists** are read correctly. The proofs take it as given which spellings are the same school, title, students or category.
- **A deal** only adds visits, links the judges, mixes latecomers in, and is even if no judge has a school. In simulated fairs of 16 to 64 judges with five visits or more each, it serves the correction about as well as a random shuffle.
- **Evening out** mixes latecomers in, and keeps a moved visit's time where it can. It goes on while any visit can move, and gives a true reason when none can.
- **A new timetable** takes as few slots as it can, and later visits are timed as early as they can be.
- **Valid calls are accepted,** a judge's list leaves nothing out, and no other change adds a line to the results. Generated days of judging compare the server with a plain model after every step (src/any_day.tests).
- **Nobody else can use a coordinator's queries,** change other people's accounts, or see the results' lines or another judge's times. The reply to a coordinator's change gives no score away, and nor does the list of people.
- **The screens** show the right figures, charts, printouts and warnings, and cope with stale forms, races, lost replies and crashes.
- **A fair of 1,000 projects and 100 judges** runs through the built server (test/large_fair.py).

`stet prove --thorough` and `stet test --thorough --scripts` run all of the proofs and tests. The tests need Chromium and Python 3.

## Putting it online
Stet's pages are experimental, and `stet doc KNOWN.pages` lists their known bugs.

For a hosting service, run `stet release --verify --target x86_64-linux-gnu` and then `stet deploy docker`, which adds a Dockerfile and out/backup. Ship everything in out/, and give it these settings. `stet doc DEPLOY BACKUPS` has the rest.
- HOST=0.0.0.0 serves other machines, and PORT is 8080 by default. HOSTS lists the names that people call it by, separated by commas, such as notes.example.com or a router's nas.lan or nas.fritz.box. The server refuses any other, apart from an address or a local name such as localhost.
- STET_BEHIND_PROXY=https says that a proxy in front of it handles TLS. With no proxy, as on a local network, set it to `none`. Passwords and cookies then travel unencrypted.
- DATA is the folder that it saves in, which has to be on a disk that lasts. After the first start, set DATA_THERE=1, so that it won't start empty if that disk is missing. Back it up with `out/backup --from FOLDER --to NEW_FOLDER`, and never with cp.
- ADMIN_EMAIL and ADMIN_PASSWORD add a coordinator. Use an address that's yours, since its mail can reset the password. If no coordinator can sign in, a new address adds another. Coordinators can appoint, demote and disable each other.
- SMTP is the mail relay's HOST:PORT, and SMTP_LOGIN is user:password@HOST if it needs a login. MAIL_FROM is the sender's address, and SITE_URL is where a mail's links lead.

### Upgrading
A fair that an earlier release saved still loads, with these limits:
- A new release won't start if, by its own matching of names, a saved visit pairs a judge with their own school. Its log gives the ids of the project and the judge. Take that visit back at /projects/ID in the release that's running, and deploy again.
- Reopenings, demotions and changes from before the app recorded them aren't known, so they aren't listed. A fair from before there were timetables has none.
- Copies of a project that an earlier release saved stay, each with its own scores, until a coordinator edits or removes them.

Going back to an earlier release may not work:
- Once a reopening or a former coordinator has been recorded, a release from before that won't start unless it's told to drop them (`stet doc STORE-MIGRATIONS.back`).
- Once the hours have been changed, a timetable made or a new fair started, a release from before timetables won't start unless it's told to drop the timetable and the hours.
- Once an edit of a project has a line, a release from before edits had lines won't start on the data.

## Reading the code
The server is in src/, the page is in site/src/, and share/ has what both use. Start with src/state.stet for the data, src/rules.stet for how it may change, and src/access.stet for who may see it. Most other files in src/ export what a screen calls, apart from these:
- dealer.stet plans a deal, evening_out.stet plans evening out, and standstill.stet says why nothing can move. halls.stet reads the store for them. They share workloads.stet, latecomers.stet, leveling.stet and mixing.stet, and keep links with swaps.stet and circles.stet. moves.stet lists what evening out changed.
- scheduler.stet arranges a timetable, and booking.stet gives visits their slots.
- leans.stet works out the correction, and ranking.stet the places.
- insiders.stet and amendments.stet record who could have read the scores, and what was changed afterward.
- privacy.stet has only proofs.

The page uses Stet's look, data tables, dialogs, menus, comboboxes, toasts, tooltips and icons. It leaves tabs, since each section has its own address, and the data table's grid, whose paste fills existing rows and can't add new ones. The timetable is a data table, but a judge's printed sheet is a plain list, since paper has nothing to sort or scroll. A stand-in is chosen from a plain select and not a combobox, since a panel is short enough to scroll through, and a blank search could be taken for no stand-in. The two charts are drawn by hand, as there's no part for charts.
