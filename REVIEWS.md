# Reviews

## 2027-01-08, at e8aae70

### Bugs
Both are in "Paste a list", and were seen in Chromium against the built server. Below, `|` stands for a tab. Ann is a judge from Oak, and Bo has no school.

**1. A header with its columns in the wrong order is accepted, and a judge is then dealt their own school.** Paste either of these, add it, and deal:

    Title of project | School | Name of student
    Kites            | Oak    | Mia

    Title | Students | Grade | Home school
    Kites | Mia      | 7     | Oak

- *Right answer:* each is refused. NOTES.md says that a list is refused "if its header has the columns in another order", and README.md excused only a list with no header. SPEC.md gives no judge a project from their own school.
- *What it did:* the first adds the header as project 1, and Kites with "Oak" as its students and "Mia" as its school. The second skips the header, and adds Kites with "7" as its school and "Oak" as its category. Either way Ann is dealt Kites, and the overview doesn't warn of it. The only signs are the schools that the paste form lists, and "Oak (matches no project)" on the Judges page.

**2. A header in plain English is added as a project.** Paste:

    Projects | Students | Schools
    Kites    | Mia      | Oak

- *Right answer:* one project, Kites, as number 1. NOTES.md says that a header "is skipped if it has the usual English words".
- *What it did:* it adds two. "Projects", from the school "Schools", is number 1 and is dealt to both judges. Kites is number 2, and removing the header's project can't mend that, since numbers never change. `Title | Names | Schools` is read as a project too.

### For the owner to decide
I saw each of these. They look deliberate, or no rule forbids them, but they could hurt someone.
- **After a reopening, a coordinator can change who won, and the results list no change.** Editing two projects to swap their titles and students moved first place from Mia to Leo. Inviting a second address of one's own as a judge, and scoring two projects 5 and 50, also changed the winner. The results say only that judging was reopened. Should an edited title or student, or a score that's given after a reopening, add a line?
- **A stand-in who has a school will often be refused.** With 60 projects from six schools and 18 judges, 17 of the lists had a project from the spare judge's school. This bears on the open question in NOTES.md.
- **Evening out can make slips stale, and doesn't ask first.** In a fair of that size with no own schools, evening out for one latecomer moved nine visits, and six tables each lost a time. The overview then counts six visits with no time, but doesn't say to print those slips again.
- **A judge from "Saint Mary's" can be sent to "St. Mary's",** with no warning on the overview.
- **Pasting a list again brings back a corrected project under its old school,** as a second project.
- **A judge who spreads their marks can outvote two who don't.** Scores of 45, 30 and 30 beat the same judges' 20, 35 and 35 by five points, with no flag.
- **Printing can leave things out without saying so.** With "Kites" in the results' search box, the printed table has only that project, and the box isn't printed. A timetable grid of 30 slots prints only its first 20 on upright paper. The slips and sheets aren't affected.
- **An old link to a category that no longer exists** says "No project has enough scores to be ranked", though the fair has results.
- **Inviting a judge again from the Judges page is refused** with "They're already on the panel", so a lost or expired invitation can't be sent from there. It can from the People page, but nothing says so.

### What else I tried, and found right
- 570 random fairs through the built server, mixing hand-overs, leaving, coming back, stepping aside, deals, evening out and timetables. A separate model agreed on which hand-overs are accepted, their counts, every slot and slip after one, links, the length of a new timetable, who is ranked and every adjusted score.
- 2,484 first deals with no own schools, for 2 to 24 judges, 1 to 27 projects and 2 to 5 visits. All were even, and linked wherever there were enough visits.
- A hand-over by a stranger, by a judge, by two callers at once, and before the server was killed and restarted. Also stale settings and schools, inviting an existing account, and a judge's address as ADMIN_EMAIL.
- In Chromium: a hand-over while the judge's card is half filled in, the stand-in then signing in on the same phone, one card on two phones, lists that change under an open form, remaking the timetable, odd category names, and the download. All 1,200 rows of a large ranking print.
- Schools' names in several scripts, and quotation marks, blank cells and line endings in a pasted list.
- Up to 2,000 projects and 600 judges, with half of them late. The slowest call was evening out, at 3.5 s.
