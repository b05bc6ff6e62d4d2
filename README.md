# Science Fair Judging

A scorebook for a science fair. It deals overlapping visits to the judges, takes their scores in private, and corrects each judge's marks for harshness or generosity, so that a child's result depends less on who stopped by.

## Starting it
You need Stet, and Node 22.15 or later.

    ADMIN_EMAIL=you@example.com ADMIN_PASSWORD=a-long-password stet run --watch

Open http://127.0.0.1:8081 and sign in with those, as the coordinator. Invitations and other mail are printed, and not sent.

1. **List the projects** and their schools, one at a time or pasted from a spreadsheet.
2. **Choose the panel.** Invite judges, or add volunteers who have made their own accounts, and say which schools are theirs.
3. **Deal the visits and open judging.** Each judge gets a list on their phone, and gives each project five marks out of 10. The overview shows what's left, and helps when a judge arrives late, leaves or steps aside.
4. **Make a timetable,** if you want one, before or after you open judging. Each judge's list then has their times, and you can print a sheet for each judge and a slip for each table.
5. **Close judging** to see the raw and adjusted rankings, for the fair or for one category, with close places flagged. You can download or print them, or reopen judging to settle a close place. The results then say that you did, and list any score that's struck out, project that's removed or moved to another category, edit of a project's title, students or school, and change of the minimum. The download ends with that list, and with any warnings about links.

[NOTES.md](NOTES.md) has the rules.

## Pasting a list
The columns are the title, the students, the school and perhaps a category. A first row that has a heading that the app knows, such as "Title", "Students" or "Schools", is a header. It's refused unless its third cell, and no other, has "school" in it. Before you add anything, the form says which lines it skips as headers, and shows the first project under the columns' names. Check that, since **a header with no known heading is taken for a project,** and then nothing checks the order of the columns.

## Own schools
A judge is kept from the schools that are listed as theirs, whatever the case, accents, spaces or punctuation. "Oak" and "Oak School" may be two schools, so a judge from one can be dealt the other. But where every word of one name is among the other's, the Judges page names the school beside the judge, and the overview warns while they have a project from it. **Misspellings and abbreviations aren't caught,** so "Saint Mary's" isn't taken to be like "St. Mary's".

A comma ends a name in a judge's list, so they're also kept from a school whose name at least two different ones of theirs make together, such as "PS 1, New York, New York". **One name over and over doesn't count.** A judge from "1" can be dealt "11", and one whose school is typed as "New York, New York" can be dealt that school, with the warning about names that are alike. Type such a name without its comma.

## The timetable
On the Timetable page, set the hours and make the timetable. It takes only as many slots as the busiest judge or project has visits to make, so 60 projects and 18 judges take ten. After that, no visit changes its slot unless you move it, remake or drop the timetable, or even out the loads. A visit that's dealt or sent later has no time yet, and the overview offers to **time the rest** in the gaps. To move one visit, choose its number in the grid.

The app doesn't look at the clock, so on the day, choose a slot that's still to come.

## Stand-ins
When a judge leaves, mark them as away on the Judges page and choose a **stand-in**, who takes over their unscored visits at the same times. The slips stay right, so only the stand-in needs a new sheet. With no stand-in, those visits are taken back for you to deal again.

The stand-in has to be able to take every one of the visits. If a project is from their school, they have it or may not have it again, or they have another visit at that time, even a scored one, nothing changes and the form names the projects. Choose someone else, or take those visits back on their projects' pages and try again.

## How scores are corrected
A judge's *lean* is how far they run above or below colleagues on the projects that they share. The leans are found together, by a least-squares fit, so a judge isn't taken to be harsh for drawing weak projects, or generous for being paired with a harsh colleague. A project's adjusted score is the average of its scores, each less its judge's lean. That corrects a judge who marks high or low, but not one who spreads their marks more widely than the rest.

## Keeping judges linked
Two judges can only be compared if they're *linked* by a chain of shared projects. "Even them out" keeps every link, a deal joins groups that would be apart, and a later one links newcomers to the judges at work, even if the loads are then uneven. Both buttons mix latecomers among the earlier judges.

Errors add up along a long chain, so a deal also mixes the judges about as well as a random shuffle would. In simulated fairs of 120 projects and 40 judges at two visits each, that leaves an adjusted score about 2.6 points from its project's worth, where a raw one is 3.0 from it. At three visits it's 1.9.

These can still leave judges unlinked:
- Schools, or projects that a judge may not have again, which keep groups apart. A deal joins two groups wherever moving one of its visits will do it, but may miss a link that needs several to move at once.
- A first deal with too few visits to link everyone, such as two projects for six judges, since it leaves no judge idle for the sake of a link.
- Too few judges to give a project more than one.
- Visits that are picked by hand.
- Losing the visit that made a link: it's taken back or struck out, its judge steps aside or leaves (even with a stand-in), a school is corrected, or its project is removed.

The overview warns of all those, and you can mend it by sending a judge across by hand, if any may go. Neither button rearranges a hall that's already full and even. A link also only counts once both its visits are scored, so the results warn if judging closes without one. They also name any project that's the only link between two groups, since one odd score there would move a whole group's projects.

## What's proved
The proofs trust Stet's libraries, such as the store, and that sign-in finds the right person. They're about what the server saves and sends, and not what the page draws or prints. They don't rule out a panic, which ends a call and saves nothing. That a valid call is accepted is only tested, unless a rule below says so.

### Every change
These are proved of every call that changes the fair, and also checked as each change is saved (src/rules.stet):
- Only a coordinator changes the projects, the panel, the settings or the stage, assigns a visit, strikes out a score, or sets someone else's name.
- A coordinator isn't put on the panel.
- No judge has a project whose saved school is listed as theirs. Reading that school from a pasted list is only tested. So is matching two spellings of it, or a name that was split at its commas, though it's proved that a judge with just one school is kept from no other (share/schools.stet).
- A score is written only by its own judge, for a visit that's assigned to them, while judging is open.
- A judge never gets a project back once they've stepped aside from it, or their score for it is struck out.
- A project's number never changes, and isn't given out again until a new fair is started.
- While judging stays closed, the projects, scores and settings don't change. The panel and unscored visits still can, and it's only tested that this leaves the results alone.
- A reopening is recorded. From then on, the results gain a line with the coordinator's name whenever a score is struck out, a project is removed or moved to another category, its title, students or school are edited, or the minimum is changed. An edit's line has the project as it was before and after. That leaves out an edit of only case or spacing, or of a school's accents or punctuation.
- Those lines are only added at the end, and both they and the record of the reopening stay until a new fair starts.

**The lines don't show every change that could decide a prize.** A new or changed score adds none. It's only tested that just the five changes above add a line, and that an edit's line comes before its move's.

No judge can hold a project twice, since a visit is stored under its project and its judge. That the same title, students and school aren't listed again as another project is checked as each change is saved. It's proved, starting from an empty store, that no two projects ever share a number.

That a judge on the panel isn't made a coordinator is checked as each change is saved. It's proved of the one function that may change a role (src/people.stet, src/main.stet).

### The timetable
These too are proved of every call, and checked as each change is saved (src/rules.stet):
- No judge has two visits in one slot, no project has two judges in one, and no visit ends after midnight.
- Only a coordinator makes or drops the timetable, sets the hours or gives a visit a slot, and not while judging stays closed.
- Working on the timetable never changes a project, a judge, a setting, who visits what, a score or a line of the results. That the results don't depend on the times is only tested.
- A visit that's taken back frees its slot. One that stays with its judge is left with no slot only when the timetable is made or dropped. One that evening out gives to another judge may lose its slot.
- A scored visit is never given another slot.

These are proved of each button (src/timetable.stet, src/booking.stet, share/hours.stet):
- Making the timetable leaves just the unscored visits with a slot, and dropping it leaves none.
- Changing the hours keeps every visit in its slot. Whatever the hours, no two slots overlap, and none overlaps the break.
- Timing the rest gives each unscored visit that had no slot one from the chosen slot on, and moves no other.
- Moving a visit puts it in the chosen slot, and moves no other.

Only those buttons, evening out and a hand-over to a stand-in call the function that gives a slot, and only making, dropping and a new fair call the one that wipes them, which the compiler checks (src/main.stet).

It's only tested that a new timetable starts at the chosen slot and takes as few as there can be, that the rest are timed in the right order and as early as they can be, and that slots follow one another with no gap. So is that the grid, the sheets and the slips show the times that are saved.

### Stand-ins
This is proved of a hand-over that's saved (src/stand_ins.stet):
- Judging wasn't closed, and the two are different judges who were both here. The one who leaves is now away.
- Each visit that they hadn't scored is now the stand-in's, who didn't have that project before. It has the same slot, or still none, and one that was picked by hand still is.
- No other visit or slot changes, and nor does any score, any other judge, the hours or any line of the results.
- Every project is due at just the times that it was.

The proof about slots assumes that no slot is left over from a visit that's gone, which is proved separately (src/rules.stet). It's only tested that a hand-over is accepted whenever it breaks no rule, and that the count and the reasons for a refusal are right.

### Former coordinators
An account that was a coordinator's while the fair was closed can't judge it. It's proved that reopening records every coordinator, and that changing a coordinator's role while judging is closed records that one. It's also proved that a recorded account stays so until a new fair starts, and isn't put on the panel (src/rules.stet, src/people.stet). That other accounts can be seated is only tested.

**A second account gets round this.** The app can't tell that two addresses are one person's, so check who each judge is.

### Judging
A judge's list and scorecards show only projects that are assigned to them, each with their own time for it. While judging is open, their card for one of those is accepted and saved as they sent it, unless it's from a stale screen. They can step aside from a project just when it's theirs, they haven't scored it, and judging isn't closed (src/judging.stet). That their list leaves nothing out is only tested.

### Evening out
This is proved of the visits that it saves (src/visits.stet):
- Judges who were linked still are, and whoever takes over a visit is linked to the judge who gave it up. That counts unscored visits, but the results can only use a link once it's scored.
- Scored and hand-picked visits stay as they are.
- Each project has as many visits as before, and nothing but visits and their slots changes.
- A visit that stays with its judge stays in its slot, and no project is due at a time when it wasn't before.

Moving nothing would meet all that, so that it does even the loads is only tested. So is that a moved visit keeps its slot if its new judge is free then. **Otherwise the project loses that time,** and its slip is out of date.

### Results
This is proved of the rankings that the server sends, for the fair or for a category (src/results.stet, src/ranking.stet):
- A coordinator gets them just when judging is closed and they aren't on the panel.
- Each project's count of scores is the number of scorecards that are saved for it.
- Every project with at least the minimum is ranked, once. Every other is listed as unranked, and has no place.
- In both rankings, a project's place is one more than the number that scored higher. So a higher score has a better place, and equal scores share one.
- A place is flagged just when another ranked project is within the fair's margin. The flag names the nearest, with the true gap.
- They say whether judging was reopened, and have every line that was saved since, in order.

Working out the raw and adjusted scores that the places go by is only tested.

### Private scores
- Only five calls can read a saved score, which the compiler checks. A judge's list, their scorecard and saving a score read only the caller's own. The results and a project's breakdown read nothing until judging is closed (src/main.stet, src/access.stet).
- A judge gets the same replies and refusals whatever another judge has scored, and whether or not they have. That covers their list, a scorecard, saving a score, stepping aside, the fair's status and their own name (src/privacy.stet).
- While judging isn't closed, a coordinator gets the same replies and refusals whatever a score's marks and note are. That covers everything that they can look up, apart from the list of people. Of the changes that they can make, it covers only sending a judge and taking a visit back. They're meant to see which visits have been scored.

A timetable that's made on the day goes by which visits are unscored, so a judge's new times can depend on whether others have scored, though never on their marks. Likewise, a stand-in's new list shows which visits the judge who left hadn't scored.

No other call can read a score, but one could still give something away by comparing two. That none does is only tested. Nothing checks how long a reply takes.

## What's only tested
- The correction and the averages, against fairs worked out by hand and generated ones.
- That a deal only adds visits, links the judges as described above, and is even if no judge has a school. Also that both buttons mix latecomers in.
- That a deal serves the correction about as well as a shuffle of the same loads, in simulated fairs of 16 to 64 judges who have five visits or more each.
- The warnings about judges who are unlinked or linked by only one project, and about schools whose names are alike.
- Which spellings count as the same title, students or category. The proofs about categories and the results' lines take that as given.
- Reading a pasted list, telling its headers from its projects, and that the form names each line that it skips.
- That evening out goes on while any visit can move, and gives a true reason when none can.
- That visitors, volunteers and judges are refused a coordinator's queries, and can't change other people's accounts. Also that a judge can't see what was changed after a reopening, or another judge's times.
- That a coordinator's valid calls are accepted. Generated days of judging compare the server with a plain model after every step (src/any_day.tests).
- The screens, with their figures, charts and printouts, the order of a judge's list, and what happens with stale screens, races, lost replies and crashes.
- A fair of 1,000 projects and 100 judges, half of them late, with its timetable, 1,000 changes after a reopening and a hand-over of every list, through the built server (test/large_fair.py).

`stet prove --thorough` and `stet test --thorough --scripts` run all of that. The tests need Chromium and Python 3.

## Reading the code
Start with src/state.stet for the data, src/rules.stet for how it may change, and src/access.stet for who may see it. dealer.stet, scheduler.stet, leans.stet and ranking.stet are plain calculations, and the dealer uses swaps.stet to keep links, mixing.stet to spread latecomers and moves.stet to list what changed. halls.stet reads the store for it, and privacy.stet has only proofs. booking.stet gives visits their slots, and stand_ins.stet passes them from one judge to another. insiders.stet and amendments.stet record who could have read the scores, and what was changed afterward. Most other files in src/ export what the screens in site/src/ call, and share/ has what both sides use.

The page uses Stet's look, data tables, dialogs, menus, comboboxes, toasts, tooltips and icons. It leaves tabs, since each section has its own address, and the data table's grid, whose paste fills existing rows and can't add new ones. The timetable is a data table, but a judge's printed sheet is a plain list, since paper has nothing to sort or scroll. A stand-in is chosen from a plain select and not a combobox, since a panel is short enough to scroll through, and a blank search could be taken for no stand-in. The two charts are drawn by hand, as there's no part for charts.

## Putting it online
Stet's pages are experimental, and `stet doc KNOWN.pages` lists their known bugs.

For a hosting service, run `stet release --verify --target x86_64-linux-gnu` and then `stet deploy docker`, which adds a Dockerfile and out/backup. Ship everything in out/, and give it these settings. `stet doc DEPLOY BACKUPS` has the rest.
- HOST=0.0.0.0 serves other machines, and PORT is 8080 by default. HOSTS lists the names that people call it by, separated by commas, such as notes.example.com or a router's nas.lan or nas.fritz.box. The server refuses any other, apart from an address or a local name such as localhost.
- STET_BEHIND_PROXY=https says that a proxy in front of it handles TLS. With no proxy, as on a local network, set it to `none`. Passwords and cookies then travel unencrypted.
- DATA is the folder that it saves in, which has to be on a disk that lasts. After the first start, set DATA_THERE=1, so that it won't start empty if that disk is missing. Back it up with `out/backup --from FOLDER --to NEW_FOLDER`, and never with cp.
- ADMIN_EMAIL and ADMIN_PASSWORD add a coordinator. Use an address that's yours, since its mail can reset the password. If no coordinator can sign in, a new address adds another. Coordinators can appoint, demote and disable each other.
- SMTP is the mail relay's HOST:PORT, and SMTP_LOGIN is user:password@HOST if it needs a login. MAIL_FROM is the sender's address, and SITE_URL is where a mail's links lead.

A new release won't start if, by its own matching of names, a saved visit pairs a judge with their own school. Its log gives the ids of the project and the judge. Take that visit back at /projects/ID in the release that's running, and deploy again.

A fair that was saved before reopenings were recorded still loads, but its earlier reopenings, changes and demotions aren't known. Once a reopening or a former coordinator has been recorded, a release from before that won't start on the data unless it's told to drop them (`stet doc STORE-MIGRATIONS.back`).

Edits that were made before they had lines aren't listed. Once one has a line, a release from before that won't start on the data.

A fair that was saved before there were timetables loads with none. Once the hours have been changed, a timetable made or a new fair started, a release from before that likewise won't start unless it's told to drop the timetable and the hours.
