// The example in README.md, step by step. If one changes, change the other.
import test_tabs { BrowserTab, css, open_tab }
import server/scenarios { checkpoint }
import ../share/rubric { Criterion }
import ./account { mailed_code, sign_in_by_form, signed_in }
import ./main { play }

with scenarios

const rows = """
  Title,Students,School
  Kites,Mia,Oak
  Bees,Leo,Elm
  Mould,Zoe,Ash
  """

// Invites a judge, who follows the mailed link on their own phone, and signs in there.
fn invite(office: BrowserTab, name: Str, school: Str) -> BrowserTab {
  since = checkpoint()
  office.click("Invite a judge")
  office.type("Their name", name)
  office.type("Their email", "{name.lower_ascii()}@example.com")
  office.type("Own schools", school)
  office.click("Invite")

  phone = open_tab("/reset#{mailed_code(name, since)}", browser: name)
  phone.type("Password", "a-long-password")
  for step in ["Set password", "Sign in with it"] { phone.click(step) }
  sign_in_by_form(phone, name.lower_ascii(), "a-long-password")
  phone
}

fn score(phone: BrowserTab, title: Str, marks: [Int]) {
  phone.visit("/")
  phone.click(css("strong", text: title))
  for i, mark in marks { phone.click("{Criterion.all[i].label}: {mark}") }
  phone.click("Save score")
}

test "the README's example gives the places that it says" with test_tabs {
  set_time_limit(2m)
  play(() => {
    office = signed_in("admin").open_tab("/")
    office.click("Settings")
    office.type("Visits to each project", "2")
    for step in ["Save", "Projects", "Paste a list"] { office.click(step) }
    office.type("Rows", rows)
    for step in ["Add 3 projects", "Judges"] { office.click(step) }
    (ann, bo, cy) =
      (invite(office, "Ann", "Oak"), invite(office, "Bo", "Elm"), invite(office, "Cy", "Ash"))
    for step in ["Overview", "Deal visits", "Open judging"] { office.click(step) }

    score(ann, "Bees", [7, 7, 7, 7, 7])
    score(ann, "Mould", [9, 9, 8, 8, 8])
    score(bo, "Kites", [8, 8, 8, 8, 8])
    score(bo, "Mould", [8, 8, 7, 7, 7])
    score(cy, "Kites", [7, 7, 7, 7, 7])
    score(cy, "Bees", [5, 5, 5, 5, 5])
    for step in ["Close judging", "Close it"] { office.click(step) }

    expect office.texts(css(".leans .name, .leans b"))
      == ["Ann", "+5.00", "Bo", "0.00", "Cy", "−5.00"]
    expect office.texts(css(".leans small")).all(note => note == "Unsure: 2 shared projects")
    expect office.texts(css("tbody strong, tbody tr > :nth-child(n + 2):nth-child(-n + 5)")) == [
      "Kites", "1st", "40.00", "2nd", "37.50",
      "Mould", "2nd", "37.00", "1st", "39.50",
      "Bees", "3rd", "30.00", "3rd", "30.00",
    ]
  })
}
