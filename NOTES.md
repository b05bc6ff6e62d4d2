# Notes

## Open questions
There are none.

## Rules that always hold

### Who may see and do what
- A **visitor** can only sign in, create an account or reset a password. A **volunteer** has an account but isn't on the panel, and sees just the fair's name and stage.
- A **judge** is on the panel. They see only the projects assigned to them, with their own scores and times. They can score those while judging is open, and may step aside from one that they haven't scored.
- Only a **coordinator** lists projects, chooses the panel, deals visits, sets the timetable or sees all of it, opens and closes judging, and sees the results. They see no scores unless judging is closed, though they may then reopen it.
- Nobody writes or alters a score in someone else's name. Its judge can change it but not erase it, and a coordinator can only strike it out.
- A coordinator can't judge. Anyone who was one at any moment while the fair was closed, even if disabled or only invited, is refused a seat, with the reason, until a new fair starts.

### Projects
- A project's number is never changed, or given to another project in the same fair.
- No project is added, or edited, to have the same title, students and school as another.
- Titles, students and categories are compared without their case, invisible characters or the spaces round them, and any run of spaces or line breaks counts as one space. Accents and punctuation count, and "Lifesciences" isn't "Life sciences".
- No pasted row is skipped as a header without the form saying so.

### Visits
- No judge gets the same project twice. A visit that's taken back before it's made doesn't count, but a judge who stepped aside, or whose score was struck out, never gets that project back.
- No judge gets a project from their own school. Correcting a project's school or a judge's takes back any visit that it rules out, and is refused while such a visit has a score.
- Evening out moves only visits that are unscored and weren't picked by hand. It never separates judges who were linked, and whoever it gives a visit ends up linked to the judge who gave it up. No other rule here is broken for the sake of a link.
- In a *hand-over*, a stand-in takes every visit that the leaving judge hasn't scored when it's saved, even if that's none. One that was picked by hand still counts as such, and no score or third judge's visit changes.
- A hand-over needs two different judges on the panel who aren't away, and judging not to be closed. If any of its visits would break another rule here it's refused whole, with the reason and each project that's in the way.

### The timetable
- No judge has two visits in one slot, and no project has two judges in one. A scored visit that has a slot still fills it.
- No visit ends after midnight. Whatever would end one later is refused whole, with the reason.
- Working on the timetable never changes who visits what, a score or a result. While judging is closed it can be seen, but its buttons and hours are refused.
- A table's slip names no judge, and nothing in the timetable shows marks.
- A visit's slot changes only in these ways:
  - Making the timetable wipes all times, and gives every unscored visit a slot. It uses just as many consecutive slots as the busiest judge or project has unscored visits.
  - Dropping the timetable, or starting a new fair, wipes all times.
  - A visit that's taken back, in any way, frees its slot.
  - A visit that evening out moves keeps its slot if its new judge is free then, once all the moved visits have left their old judges, and otherwise loses it. If two would clash, just one keeps it.
  - A visit that's handed over takes its slot to the stand-in, or still has none.
  - Timing the rest gives a slot to each unscored visit that has none. By project number and then judge's name, each gets the earliest, from the chosen one on, in which its judge and project are both free.
  - A coordinator puts one unscored visit in a slot in which its judge and project are both free.

### Results
- A project with fewer scored visits than the minimum is never ranked. Every other project is.
- A higher score never gets a worse place, and equal scores share one. A place is flagged as close just when another ranked project is within the fair's margin of it.
- While judging stays closed, nothing that the results depend on can change.
- Once judging has been reopened, every category's results say so, on paper too. They list each *amendment* since the first closing, oldest first, with the coordinator who made it. No amendment is saved without its line, and no line is altered or lost until a new fair starts. Just these changes are amendments, even if they only change something back:
  - A score is struck out. The line doesn't give its marks.
  - A project is removed. That's one line, however many scores go with it.
  - A project's title, students or school is edited, unless all three still count as the same. The line has its number, and all three before and after.
  - A project is moved to another category. If it's edited too, this line comes second.
  - The minimum is changed.

## Other rules

### Schools
- Two schools are the same if their names differ only in case, accents, spaces or punctuation.
- A judge is also from any school whose name at least two different ones of theirs make together, in any order and however often each comes. So "Oak, Leeds" keeps them from Oak, from Leeds and from "Oak, Leeds", and "1" and "3" keep them from "13" but not from "11".
- Two names are *alike* when every word of one is among the other's, ignoring case, accents and punctuation. Words end at spaces, and a name with none, such as "-", is alike to nothing. The Judges page names a school that's alike to a judge's own. The overview warns while they hold a visit to it, even once that's scored or judging is closed, and the warning can't be dismissed.
- A form that takes a judge's schools marks one of over 100 characters as too long, and saves and mails nothing until it's shortened or removed.

### Listing projects
- The first row of a pasted list that isn't blank is a *header* if any cell is a known heading, and a later row is one if two are. Those are Title, Project, Project title, Project name, Student, Student name, School, School name and Category, and their plurals, whatever the case, spaces or punctuation.
- A pasted list is refused if a header has a known heading in the wrong column, or unless each header's third cell, and no other, has "school" in it. It's also refused if a quotation mark seems to run past its cell, or if it uses commas and its rows differ in length.
- A pasted project that's already listed is left out. So pasting a list again brings back any project that has since been removed, and the old version of any that was corrected.
- The form that edits a project shows each line break as a space, and saves it as one. The Projects page and the results' menu give a category the spelling of its first project.
- The server holds one fair at a time. Starting a new one erases the projects, scores and timetable, keeps the panel, the settings and the hours, and is refused while judging is open.

### Judges
- Marking a judge as away with no stand-in, or disabling their account, takes back the visits that they haven't scored. Their scores still count, and a judge who has any can't be taken off the panel. Coming back doesn't return the visits that were taken back or handed over.
- A hand-over ignores links and loads, and the page says how many visits went to whom.
- A former coordinator is listed as a volunteer, even if they can't be seated. Someone whose account is disabled isn't listed, and can't be seated.
- A judge's list has their visits to make in order of time, and then the rest by number, marked "No time yet". They may score in any order.
- A locked scorecard shows just what's saved, or that there's no score, and tells the judge if they had changes that weren't saved. Those are back if judging is reopened. Locked settings also show just what's saved, and drop what was being typed.

### Dealing and evening out
- A deal only adds visits, to projects that are short of them, so it can be repeated at any time. Where judges are equally good for a visit it chooses as if by lot, though the same hall always gets the same deal.
- A first deal levels the loads as evening out would, and leaves no judge idle for the sake of a link. Once any judge has a visit, even one picked by hand, a deal links newcomers to the judges at work, though that may cost one of those an extra visit.
- Any deal sends one judge across to a group that it would otherwise leave apart, if one of its own visits can move without breaking another link. The loads may then differ by two or more.
- Evening out weighs one visit at a time, for a judge who has at least two fewer. If none can move, the page says why: links, visits that are scored or picked by hand, or no judge who may take one.
- Dealing and evening out both spread latecomers among the other judges. A *latecomer* is a judge who has no visits, or is a whole visit below the average. Evening out also counts whoever now holds a visit that it gave to a latecomer, even a stand-in, and may move an extra visit to keep latecomers apart.
- A deal sends an earlier judge to each project that would have only latecomers. That costs each of those at most one extra visit, or brings them up to an even share, and beyond that latecomers do go together.

### Times
- The hours are a start (9:00 at first), a slot's length (5 to 60 minutes, 10 at first) and at most one break (5 to 120 minutes). Slots follow one another, and one that would overlap the break begins at its end instead. Times are on a 24-hour clock, on which midnight is 24:00.
- Remaking or dropping the timetable asks first. Changing the hours doesn't, and its form only says to print the slips again. A press is refused if someone else has made or dropped it, or changed the hours, since the page showed it. So is moving a visit that someone else has just moved.
- Timing the rest and moving a visit need a timetable. One lasts until it's dropped, even if no visit has a time.
- A printed sheet or slip includes scored visits that have a time, and counts its unscored ones with no time yet, if there are any. One with nothing to list says "No visit is due."
- The overview stops counting visits with no time while judging is closed. The Timetable page and the printouts still show them.

### Scores and places
- The margin for a close place starts at 0.25 of the 50 points. It isn't a test of statistical significance.
- Places are decided on scores rounded to two decimals, as they're shown. An adjusted score isn't capped, so it can pass 50.
- A judge is corrected in full however few projects they share, and an unranked project's scores still help to measure its judges. Within a category, the places are that category's own, and the corrections are the whole fair's.
- After its projects and an empty row, the download has the results' warnings about links, and then the notice of a reopening and the amendments. It leaves out the chart's "Unsure" beside a judge.
- An amendment's line keeps the names and the title that there were when it was saved. It gives only its coordinator's name. Everyone whom ADMIN_EMAIL adds is called "Coordinator", and nobody can rename themselves, so two may look the same.
