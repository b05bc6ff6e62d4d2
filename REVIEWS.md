# Reviews

## 2027-01-08, at e8aae70

### Bugs
Both are in "Paste a list", and were seen in Chromium against the built server. Below, `|` stands for a tab. Ann is a judge from Oak, and Bo has no school.

**1. A header with its columns in the wrong order is accepted, and a judge is then dealt their own school.** Paste either of these, add it, and deal:

    Title of project | School | Name of student
    Kites            | Oak    | Mia

    Title | Students | Grade | Home school
    Kites | Mia      | 7     | Oak

- *Right answer:* each is refused. NOTES.md says that a list is refused "if its header has the columns in another order", and README.md excused only a list with no header. SPEC.md gives no judge a project from their own school.
- *What it did:* the first adds the header as project 1, and Kites with "Oak" as its students and "Mia" as its school. The second skips the header, and adds Kites with "7" as its school and "Oak" as its category. Either way Ann is dealt Kites, and the overview doesn't warn of it. The only signs are the schools that the paste form lists, and "Oak (matches no project)" on the Judges page.

**2. A header in plain English is added as a project.** Paste:

    Projects | Students | Schools
    Kites    | Mia      | Oak

- *Right answer:* one project, Kites, as number 1. NOTES.md says that a header "is skipped if it has the usual English words".
- *What it did:* it adds two. "Projects", from the school "Schools", is number 1 and is dealt to both judges. Kites is number 2, and removing the header's project can't mend that, since numbers never change. `Title | Names | Schools` is read as a project too.

### For the owner to decide
I saw each of these. They look deliberate, or no rule forbids them, but they could hurt someone.
- **After a reopening, a coordinator can change who won, and the results list no change.** Editing two projects to swap their titles and students moved first place from Mia to Leo. Inviting a second address of one's own as a judge, and scoring two projects 5 and 50, also changed the winner. The results say only that judging was reopened. Should an edited title or student, or a score that's given after a reopening, add a line?
- **A stand-in who has a school will often be refused.** With 60 projects from six schools and 18 judges, 17 of the lists had a project from the spare judge's school. This bears on the open question in NOTES.md.
- **Evening out can make slips stale, and doesn't ask first.** In a fair of that size with no own schools, evening out for one latecomer moved nine visits, and six tables each lost a time. The overview then counts six visits with no time, but doesn't say to print those slips again.
- **A judge from "Saint Mary's" can be sent to "St. Mary's",** with no warning on the overview.
- **Pasting a list again brings back a corrected project under its old school,** as a second project.
- **A judge who spreads their marks can outvote two who don't.** Scores of 45, 30 and 30 beat the same judges' 20, 35 and 35 by five points, with no flag.
- **Printing can leave things out without saying so.** With "Kites" in the results' search box, the printed table has only that project, and the box isn't printed. A timetable grid of 30 slots prints only its first 20 on upright paper. The slips and sheets aren't affected.
- **An old link to a category that no longer exists** says "No project has enough scores to be ranked", though the fair has results.
- **Inviting a judge again from the Judges page is refused** with "They're already on the panel", so a lost or expired invitation can't be sent from there. It can from the People page, but nothing says so.

### What else I tried, and found right
- 570 random fairs through the built server, mixing hand-overs, leaving, coming back, stepping aside, deals, evening out and timetables. A separate model agreed on which hand-overs are accepted, their counts, every slot and slip after one, links, the length of a new timetable, who is ranked and every adjusted score.
- 2,484 first deals with no own schools, for 2 to 24 judges, 1 to 27 projects and 2 to 5 visits. All were even, and linked wherever there were enough visits.
- A hand-over by a stranger, by a judge, by two callers at once, and before the server was killed and restarted. Also stale settings and schools, inviting an existing account, and a judge's address as ADMIN_EMAIL.
- In Chromium: a hand-over while the judge's card is half filled in, the stand-in then signing in on the same phone, one card on two phones, lists that change under an open form, remaking the timetable, odd category names, and the download. All 1,200 rows of a large ranking print.
- Schools' names in several scripts, and quotation marks, blank cells and line endings in a pasted list.
- Up to 2,000 projects and 600 judges, with half of them late. The slowest call was evening out, at 3.5 s.

## 2027-01-08, a second look, at 1d5122f

The code is as it was, so the two bugs above are still open.

### Bugs
Each was seen in Chromium against the built server. Below, `|` stands for a tab.

**1. With two visits to each project, a large deal makes the adjusted ranking less accurate than the raw one, with no warning.** Set the visits to 2. List 120 projects, invite 40 judges with no schools, and deal. Give every visit 30, except that the 14th judge to be invited gives project 28 a 40.

- *Right answer:* the other 119 projects, which all got 30 and 30, stay near 30, or the results warn that they can't be trusted. README.md says that the correction makes a result depend "less on who stopped by". With the same loads shuffled at random and sent by hand, all but ten of them stayed within 0.4 of 30.
- *What it did:* that one score split the hall. Most projects ended near 31.0 or near 28.5, which is ten times the margin apart, though that judge saw only six. There was no warning about links, and no judge was "Unsure". The settings say only that three visits are "steadier".
- *With ordinary marks:* I ran 30 fairs of that size for each row below. Projects' worths had a standard deviation of 5 points, judges' leans of 3, and each score's luck of 3. The error is a score's typical distance from its project's worth. None of the 90 fairs had a warning. The default of three visits is fine, and so were 60 projects and 18 judges at two.

| Visits | Raw error | Adjusted error | Fairs in which adjusted was worse |
|-|-|-|-|
| Two, as dealt | 2.9 | 3.4 | 19 of 30 |
| Two, shuffled | 2.9 | 2.6 | 2 of 30 |
| Three, as dealt | 2.4 | 1.9 | 0 of 30 |

**2. A space that can't be seen splits a category, and gives it two winners.** Paste this, in which Bees has two spaces in its category. Have two judges each give Beans 35, Bees 45 and Mould 25, and close judging.

    Beans | Mia | Oak | Life sciences
    Bees  | Leo | Elm | Life  sciences
    Mould | Zoe | Ash | Life sciences

- *Right answer:* one category, with Bees first and Beans second, as there is if Bees has "life Sciences". The Projects page shows all three as "Life sciences", so the coordinator can't see a difference there.
- *What it did:* one "Life sciences" has Beans first and Mould second, and leaves Bees out. Bees is first in another, by itself. The only sign is that the results' menu has the name twice. A no-break space, or a line break in the cell, does the same.
- *Likewise,* pasting "Kites" from Oak by "Mia Okafor" three times, with a plain, a double and a no-break space in her name, adds three projects that look the same. NOTES.md says that no project is added with the same title, students and school as another.

**3. A judge from school "1" is taken to be from school "11".** In a fair whose schools go by number, give Ann the one school "1", and Bo none. Set the visits to 2, paste `Kites | Mia | 11`, and deal.

- *Right answer:* both get Kites. NOTES.md keeps a judge from their own schools, and from a name that "several of theirs make together". Ann has only one.
- *What it did:* only Bo gets it, so it can't reach the minimum. Sending Ann by hand is refused with "This project is from that judge's own school." So is "2" for "22", and "Walla" for "Walla Walla".

### For the owner to decide
- **Disabling a judge, or withdrawing their invitation, takes back their unscored visits without asking.** One click on the People page does it, and enabling them doesn't bring the visits back. On the Judges page, marking them as away asks first, and offers a stand-in.
- **Two judges with one name can't be told apart** on the Judges page or in the choice of a stand-in, which show no address. Their own schools and loads are the only clue.
- **A judge's list doesn't say that a changed card wasn't saved.** After changing a saved score's marks and going back without saving, it says "That's all of them", with the old total.
- **Editing a pasted cell that had two lines runs them together.** The form shows "Mia OkaforLeo Tanaka", and saves that if the field is changed.
- **A first pasted row whose school is just "School" is skipped as a header,** and nothing says so.

### What else I tried, and found right
- 1,000 random fairs with latecomers and late projects, half of them with own schools. Each first deal filled every seat that it could, and no deal missed a link that one move would make. The overview's warning about links was right, and a second press of either button did nothing.
- Saving a card while offline, while the server was killed and restarted, and as judging closed after the judge had left the card. It was saved, or the judge was told. Drafts stayed with their own projects through Back and Forward.
- Settings and a project edited from a stale form, odd margins, suggested schools, a chosen judge or time while others were working, and sorting, searching and printing a category's results.
- Upgrading a scored fair from the release at 6e385dd kept its rankings, and going back was refused. So were a second server on the same folder, a data file that was cut short, and joining with an invited address.
- Up to 1,400 projects with 1,000 judges, and 1,000 projects at ten visits each. The slowest deal or evening out took 2 s.
