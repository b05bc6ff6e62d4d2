# Notes

## Open questions
There are none.

## Rules that always hold

### Who may see and do what
- A **visitor** can only sign in, create an account or reset a password.
- A **volunteer** has an account but isn't on the panel. They see the fair's name and stage, and no projects.
- A **judge** is on the panel. They see the projects assigned to them, score those, and may step aside from one that they haven't scored.
- A **coordinator** lists projects, chooses the panel, deals visits, sets the timetable, opens and closes judging, and sees the results. Nobody else can.
- A coordinator can't judge too, since they'd see the other judges' scores.
- No account that could have read everyone's scores then judges that fair. Anyone who was a coordinator at any moment while it was closed is refused a seat, with the reason, until a new fair starts.

### Projects
- A project's number is never changed, or given to another project in the same fair.
- No project is added, or edited, to have the same title, students and school as another.
- Spacing alone never makes a second category, or a second project.
- No pasted row is skipped as a header without the form saying so.

### Scores
- Judges see only their own scores.
- A judge can score only the projects assigned to them, and only while judging is open.
- Nobody can write or alter a score in someone else's name. A coordinator can only strike one out.
- A coordinator sees no scores unless judging is closed. They may reopen it, as to send another judge to a close place, though they then know the standings.

### Visits
- No judge gets the same project twice. A visit that's taken back before it's made doesn't count, and may be dealt to them again.
- No judge gets a project from their own school, even if a school is corrected after the deal.
- A judge who stepped aside from a project, or whose score for it was struck out, never gets it back.
- Two judges are *linked* when a chain of shared projects joins them. Evening out never separates judges who were linked, and whoever it gives a visit ends up linked to the judge who gave it up, even if the loads then stay uneven.
- None of these rules is broken for the sake of a link.

### Stand-ins
- A coordinator who marks a judge as away may choose a *stand-in*, who is another judge on the panel and isn't away. That's a *hand-over*, in which the stand-in takes every visit that the leaving judge hasn't scored.
- A visit that's handed over keeps its time, or still has none. One that was picked by hand still counts as such.
- A hand-over changes no score, and no visit of any third judge.
- It's refused while judging is closed, if the leaving judge is already away, or if giving the stand-in any of the visits would break another rule here. It's then refused whole, even if they could take the other visits. A refusal gives its reason, names each project that's in the way, and changes nothing.

### The timetable
- No judge has two visits in one slot, and no project has two judges in one. A scored visit that has a slot still fills it.
- Working on the timetable never changes who visits what, a score or a result.
- No visit ends after midnight. Whatever would end one later is refused whole, with the reason.
- A visit's slot changes only in these ways:
  - Making the timetable wipes all times, and gives every unscored visit a slot, even one that was put in its slot by hand. It uses just as many consecutive slots as the busiest judge or project has unscored visits.
  - Dropping the timetable, or starting a new fair, wipes all times.
  - A visit that's taken back, in any way, frees its slot.
  - A visit that evening out moves keeps its slot if its new judge is free then, and otherwise loses it. If two would clash, just one keeps it.
  - A visit that's handed over takes its slot to the stand-in.
  - Timing the rest gives a slot to each unscored visit that has none. By project number and then judge's name, each gets the earliest, from the chosen one on, in which its judge and project are both free.
  - A coordinator puts one unscored visit in a slot in which its judge and project are both free.
- So a visit that's dealt or sent later has no time yet, and neither scoring nor changing the hours moves a visit to another slot.
- While judging is closed, the timetable can be seen, but its buttons and hours are refused.
- Only a coordinator gets the whole timetable, or changes it. A judge sees only their own times. A table's slip names no judge, and nothing in the timetable shows marks.

### Results
- A project with fewer scored visits than the minimum is never ranked. Every other project is.
- A higher score never gets a worse place, and equal scores share a place.
- A place is flagged as close whenever another ranked project is within the fair's margin of it, and only then.
- While judging stays closed, nothing that the results depend on can change.
- Once judging has been reopened, the results say so. They list each *amendment* since the first closing, oldest first, with the coordinator who made it. That's a score struck out (without its marks), a project removed, a project's title, students or school edited, a project moved to another category, or the minimum changed.
- So after a reopening, no project becomes someone else's without a line. An edit adds one, with the project's number and its title, students and school before and after, unless all three still count as the same. If it also moves the project, that line follows.
- No amendment is saved without its line, and no line is altered or lost until a new fair starts. Changing something back adds a line, and a refused change adds none.
- Nothing else adds a line. That includes adding a project, sending a chosen judge, narrowing the margin, a new or changed score, a hand-over and any work on the timetable.
- Every category's results show the whole list, and it prints. Judges never see it.

## Other rules
- Titles, students and categories are compared without their case, invisible characters or the spaces round them, and any run of spaces or line breaks, of any kind, counts as one space. Accents and punctuation count, and "Lifesciences" isn't "Life sciences".
- Copies of a project that an earlier release saved stay, each with its own scores, until a coordinator edits or removes them.
- The form that edits a project shows each line break as a space, and saves it as one. The Projects page and the results' menu give a category the spelling of its first project.
- Two schools are the same if their names differ only in case, accents, spaces or punctuation. "Oak" and "Oak School" are different.
- A comma ends a name in a judge's list of schools, so a judge is also from any school whose name at least two different ones of theirs make together, in any order and however often each comes. "Oak, Leeds" keeps them from Oak, from Leeds and from "Oak, Leeds". One name over and over doesn't, so "1" and "3" keep them from "13", but not from "11".
- A form that takes a judge's schools marks one of over 100 characters as too long, and saves and mails nothing until it's shortened or removed.
- Two names are *alike* when every word of one is among the other's. Words end at spaces, and case, accents and punctuation are ignored. A name with no words, such as "-", is alike to none.
- A school that's only alike to one of a judge's is still dealt to them. The Judges page names it beside them, and the overview warns while they hold a visit to one of its projects, even once that's scored or judging is closed. The warning can't be dismissed, and stays for as long as the names do.
- A coordinator who was disabled, or hadn't accepted their invitation, is kept off the panel like any other. Once demoted they're listed as a volunteer, and the reason is given when someone tries to add them.
- Marking a judge as away with no stand-in, or disabling their account, takes back the visits that they haven't scored. Their scores still count, and a judge who has any can't be taken off the panel.
- A hand-over takes whichever visits are unscored when it's saved, even if that's none, and the page says how many went to whom. Coming back doesn't return them.
- A hand-over ignores links and loads, and the overview warns of those as usual. A visit that evening out gave to a latecomer makes the stand-in count as one.
- Correcting a project's school or a judge's takes back any visit that it rules out. If that visit has been scored, the correction is refused until the score is struck out.
- A deal only adds visits, to projects that are short of them, so it can be repeated at any time. Evening out moves only visits that are unscored and weren't picked by hand.
- Evening out weighs one visit at a time, for a judge who has at least two fewer. If none can move, the page says why: links, visits that are scored or picked by hand, or no judge who may take one.
- A deal, even the first, sends a judge across to a group that it would otherwise leave apart, if one may go without breaking another link. The loads may then differ by two or more.
- A first deal serves the correction about as well as a random shuffle of the same loads. Where judges are equally good for a visit, any deal chooses as if by lot, though the same hall always gets the same deal.
- If schools leave a first deal's loads uneven, it levels them as evening out would.
- A first deal leaves no judge idle for the sake of a link. Two projects dealt to six judges give each a visit, and the overview warns of the two groups.
- One shared project is enough to link two groups of judges, so a deal doesn't add a second.
- Once any judge has a visit, even one picked by hand, a deal links newcomers to the judges at work, though that may cost one of those an extra visit. It also joins groups that were apart, where a project that's short lets it.
- Both buttons spread latecomers among the other judges. A *latecomer* is a judge who has no visits, or is a whole visit below the average. Evening out also counts anyone who still has a visit that they took over as one, and may move an extra visit to keep latecomers apart.
- A deal sends an earlier judge to each project that would have only latecomers. That costs each of those at most one extra visit, or brings them up to an even share, and beyond that latecomers do go together.
- The first row of a pasted list that isn't blank is a *header* if any cell is a known heading, and a later row is one if two are. Those are Title, Project, Project title, Project name, Student, Student name, School, School name and Category, and their plurals, whatever the case, spaces or punctuation.
- A pasted list is refused if a header has a known heading in the wrong column, or unless each header's third cell, and no other, has "school" in it. It's also refused if a quotation mark seems to run past its cell, or if it uses commas and its rows differ in length.
- A pasted project is left out if one with the same title, students and school is already listed. So pasting a list again brings back any project that has since been removed, and the old version of any that was corrected.
- The server holds one fair at a time. Starting a new one erases the projects, scores and timetable, keeps the hours, and is refused while judging is open.
- A judge can change a score while judging is open, but not erase it.
- A locked scorecard shows just what's saved, or that there's no score, and tells the judge if they had changes that weren't saved. Those are back if judging is reopened. Locked settings also show just what's saved, and drop what was being typed.
- A judge with few shared projects is corrected in full, like any other. The results warn when a judge shares fewer than three projects, and when one project is all that links two groups of judges.
- After its projects and an empty row, the download has the results' warnings about groups of judges that are unlinked or linked by one project, and then the notice of a reopening and the amendments. It leaves out the chart's "Unsure" beside a judge.
- Only high or low marking is corrected. A judge who spreads their marks widely isn't, and so has more say in a place.
- Places are close when their scores are within a margin that the coordinator sets, which starts at 0.25 of the 50 points. It isn't a test of statistical significance.
- Places are decided on scores rounded to two decimals, as they're shown. An adjusted score isn't capped, so it can pass 50.
- An unranked project's scores still help to measure its judges. Within a category, the places are that category's own, and the corrections are the whole fair's.
- An amendment keeps the names and the title that there were when it was saved. Removing a project adds one line, however many scores go with it. Changing only a category's case or spacing isn't a move.
- A line gives only its coordinator's name. Everyone whom ADMIN_EMAIL adds is called "Coordinator", and nobody can rename themselves, so two may look the same.
- The hours are a start (9:00 at first), a slot's length (5 to 60 minutes, 10 at first) and at most one break (5 to 120 minutes). Slots follow one another, and one that would overlap the break begins at its end instead.
- Times are on a 24-hour clock, and the actual time of day plays no part. A visit may end at midnight, which is shown as 24:00.
- Remaking or dropping the timetable asks first. Changing the hours doesn't, and its form only says to print the slips again. A press is refused if someone else has made or dropped it, or changed the hours, since the page showed it. So is moving a visit that someone else has just moved.
- Timing the rest and moving a visit need a timetable. One lasts until it's dropped, even if no visit has a time.
- Whether a judge is free for a visit that evening out gives them is decided once all the moved visits have left their old judges.
- A judge's list has their visits to make in order of time, and then the rest by number, marked "No time yet". They may score in any order.
- A printed sheet or slip includes scored visits that have a time. It counts its own judge's or project's unscored visits with no time yet, and says nothing of that if there are none. One with nothing to list says "No visit is due."
- The overview stops counting visits with no time while judging is closed, like its other next steps. The Timetable page and the printouts still show them.
