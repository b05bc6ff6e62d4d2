import tasks
import test_tabs { BrowserTab, css }
import server/scenarios { TestClient, checkpoint, kill, start, wait }
import ../share/stages { Stage }
import ./account { joined, signed_in }
import ./main { play }
import ./people { id_of, invited }
import ./scenes {
  NarrowWin, card_of, close_fair, deal_and_open, listed, make_timetable, open_fair, seated,
  start_new_fair, status_seen, times,
}
import ./visits
import ./overview
import ./judging
import ./fair

with scenarios

test "a coordinator invites one judge, seats a volunteer and mends a misspelled school"
    with test_tabs {
  play(() => {
    admin = signed_in("admin")
    (_, _) = (listed(admin, "Volcano", "Oak"), joined("bo"))
    tab = admin.open_tab("/judges")
    tab.click("Invite a judge")
    tab.type("Their name", "Cy")
    tab.type("Their email", "cy@example.com")
    tab.paste("Own schools", "Oka,")
    tab.click("Invite")
    tab.click("Add bo to the panel")
    tab.click("Add")
    expect tab.texts(css("tbody strong")) == ["bo", "Cy"] and not tab.is_visible("Volunteers")
    expect tab.texts(css("tbody .badges")) == ["None", "Oka (matches no project)"]

    tab.click("Change Cy")
    tab.click("Edit their schools")
    tab.click(css(".chip-remove"))
    tab.paste("Own schools", "oak,")
    tab.click("Save")
    expect tab.texts(css("tbody .badges")) == ["None", "Oak"]  // The known spelling wins.
  })
}

test "a coordinator marks a judge as away and back, and takes them off the panel" with test_tabs {
  play(() => {
    admin = signed_in("admin")
    _ = seated(admin, "ann")
    tab = admin.open_tab("/judges")
    for step in ["Change ann", "Mark as away", "They're away"] { tab.click(step) }
    expect tab.is_visible("Away")
    for step in ["Change ann", "Mark as back"] { tab.click(step) }
    expect not tab.is_visible("Away")
    for step in ["Change ann", "Take off the panel", "Take them off"] { tab.click(step) }
    expect admin.send(Server.panel.list()).is_empty() and tab.is_visible("Add ann to the panel")
  })
}

test "nobody is both a judge and a coordinator" {
  play(() => {
    admin = signed_in("admin")
    expect admin.send(Server.panel.seat(id_of(admin, "admin"), [])) fails e
      and e.message.contains("can't judge")
    admin.send(Server.panel.invite("bo", "bo@example.com", []))
    expect admin.send(Server.people.set_role(id_of(admin, "bo"), :coordinator)) fails e
      and e.message.contains("off the panel")
    expect admin.send(Server.people.invite("bo", "bo@example.com", :coordinator)) fails e
      and e.message.contains("off the panel")
  })
}

test "if one coordinator seats a volunteer as another promotes them, just one of those is saved" {
  play(() => {
    (admin, (cora, _), (_, id)) = (signed_in("admin"), invited("cora", :coordinator), invited("bo"))
    simulate(only: [], () => {
      statuses = tasks.map_index(2, i => {
        if i == 0 { return admin.post_call(Server.panel.seat(id, [])).status() }
        cora.post_call(Server.people.set_role(id, :coordinator)).status()
      })

      is_seated = admin.send(Server.panel.list()).size == 1
      coordinators = admin.send(Server.people.list()).count(person => person.role is :coordinator)
      expect statuses == if is_seated { [200, 400] } else { [400, 200] }
      expect coordinators == if is_seated { 2 } else { 3 }
    })
  })
}

test "seating or inviting a judge again can't wipe their schools" {
  play(() => {
    admin = signed_in("admin")
    admin.send(Server.panel.invite("bo", "bo@example.com", ["Oak"]))
    expect admin.send(Server.panel.invite("bo", "bo@example.com", [])) fails e
      and e.message == "They're already on the panel."
    expect admin.send(Server.panel.seat(id_of(admin, "bo"), [])) fails e
      and e.message == "They're already on the panel."
    expect admin.send(Server.panel.list())[0].schools == ["Oak"]
  })
}

test "a disabled judge is away, and a withdrawn invitation leaves the panel" {
  play(() => {
    admin = signed_in("admin")
    ann = seated(admin, "ann")
    admin.send(Server.panel.invite("bo", "bo@example.com", []))
    admin.send(Server.people.set_disabled(ann.id, true))
    admin.send(Server.people.withdraw(id_of(admin, "bo")))
    expect admin.send(Server.panel.list()).map(judge => "{judge.name} {judge.is_away}")
      == ["ann true"]
    expect admin.send(Server.panel.set_away(ann.id, false)) fails e
      and e.message.contains("disabled")
  })
}

test "a judge who was disabled keeps their scores, and only a deal gives their visits back" {
  play(() => {
    admin = signed_in("admin")
    (kites, _) = (listed(admin, "Kites"), listed(admin, "Bees"))
    (ann, _) = (seated(admin, "Ann"), seated(admin, "Bo"))
    deal_and_open(admin)
    make_timetable(admin)
    ann.score(kites, 40)
    expect times(admin).size == 4
    kept_times = times(admin).filter(line => not line.starts_with("Ann 2 "))

    for is_disabled in [true, false] { admin.send(Server.people.set_disabled(ann.id, is_disabled)) }
    phone = signed_in("Ann")
    round = phone.send(Server.judging.my_round())
    expect round.seat is :away
    expect round.visits.map(visit => (visit.number, visit.card)) == [(1, some(card_of(40)))]

    admin.send(Server.panel.set_away(ann.id, false))
    expect phone.send(Server.judging.my_round()).visits == round.visits
    expect admin.send(Server.visits.deal()) == 1
    expect admin.send(Server.panel.list())[0].to_visit == [2]
    expect times(admin) == kept_times and admin.send(Server.overview.get()).untimed == 1
  })
}

test "someone who is disabled isn't listed as a volunteer, and can't be seated" with test_tabs {
  play(() => {
    (admin, (_, id), _) = (signed_in("admin"), invited("Cy"), invited("Di"))
    admin.send(Server.people.set_disabled(id, true))
    expect admin.open_tab("/judges").texts(css(".list small")) == ["di@example.com"]
    expect admin.send(Server.panel.seat(id, [])) fails e
      and e.message == "That person's account is disabled."
  })
}

test "a volunteer can't put themselves on the panel" {
  play(() => {
    (mal, id) = invited("mal")
    expect mal.send(Server.panel.seat(id, [])) fails e and e.kind is :forbidden
  })
}

test "a school that's typed but never entered is saved all the same" with test_tabs {
  play(() => {
    (admin, _) = (signed_in("admin"), joined("bo"))
    tab = admin.open_tab("/judges")
    tab.click("Add bo to the panel")
    tab.type("Own schools", "Oak")
    tab.click("Add")
    for step in ["Change bo", "Edit their schools"] { tab.click(step) }
    tab.type("Own schools", "Elm")
    tab.click("Save")
    expect admin.send(Server.panel.list())[0].schools == ["Oak", "Elm"]
  })
}

test "a judge isn't dealt their own school when its name has a comma" with test_tabs {
  school = each("Martin Luther King, Jr. Middle", "PS 1, New York, New York")
  play(() => {
    (admin, _) = (signed_in("admin"), joined("bo"))
    _ = listed(admin, "Volcano", school)
    tab = admin.open_tab("/judges")
    tab.click("Add bo to the panel")
    tab.type("Own schools", school)
    tab.click("Add")
    expect admin.send(Server.visits.deal()) == 0
    expect tab.count(css("tbody .badge.warning")) == 0
  })
}

test "whatever punctuation is typed in a judge's schools, they're dealt just the other schools"
    with test_tabs {
  set_time_limit(2m)
  mark = Char(each('!'..='~'))
  if mark is 'a'..='z' | 'A'..='Z' | '0'..='9' { return }
  play(() => {
    (admin, bo) = (signed_in("admin"), joined("bo"))
    tab = admin.open_tab("/judges")
    tab.click("Add bo to the panel")
    for school in ["Oak{mark} Leeds", "Elm{mark} North{mark} Leeds"] {
      tab.type("Own schools", school)
      tab.press("enter")
    }

    tab.click("Add")
    others = ["Oak{mark} York", "Pine{mark} Leeds"]
    for school in others[..] + ["Oak{mark} Leeds", "Elm{mark} North{mark} Leeds", "Oak Leeds"] {
      _ = listed(admin, "From {school}", school)
    }

    _ = admin.send(Server.visits.deal())
    expect bo.send(Server.judging.my_round()).visits.map(it => Text(it.entry.school)) == others
  })
}

test "inviting a judge doesn't demote a coordinator who has yet to accept" {
  play(() => {
    admin = signed_in("admin")
    admin.send(Server.people.invite("cora", "cora@example.com", :coordinator))
    expect admin.send(Server.panel.invite("cora", "cora@example.com", [])) fails e
      and e.message.contains("can't judge")
    expect admin.send(Server.people.list()).all(person => person.role is :coordinator)
  })
}

// ## Former coordinators

const could_have_read = "They were a coordinator while judging was closed, so they could have read everyone's scores. They can't judge until a new fair starts."

test "whoever was a coordinator while judging was closed is refused a seat until the next fair" {
  play(() => {
    admin = NarrowWin.judged().admin
    (cora, dev) = (invited("cora", :coordinator).1, invited("dev", :coordinator).1)
    admin.send(Server.people.set_role(dev, :judge))
    close_fair(admin)
    admin.send(Server.people.invite("eve", "eve@example.com", :coordinator))
    eve = id_of(admin, "eve")
    admin.send(Server.people.set_role(eve, :judge))
    open_fair(admin)
    admin.send(Server.people.set_role(cora, :judge))

    for _ in 0..2 {
      for id in [cora, eve] {
        expect admin.send(Server.panel.seat(id, [])) fails e and e.message == could_have_read
      }

      expect admin.send(Server.panel.invite("eve", "eve@example.com", [])) fails e
        and e.message == could_have_read
      kill()
      start([])
    }

    admin.send(Server.panel.seat(dev, []))
    close_fair(admin)
    start_new_fair(admin)
    for id in [cora, eve] { admin.send(Server.panel.seat(id, [])) }
    expect admin.send(Server.panel.list()).size == 6
  })
}

type Turn = promote | demote | close | reopen | new_fair

// The stage, and what one account has been.
data Career { stage: Stage = :judging, is_coordinator: Bool = false, could_read: Bool = false }

fn Career.take_turn(edit self, admin: TestClient, id: Str, turn: Turn) {
  match turn {
    :promote | :demote => {
      @is_coordinator = turn is :promote
      admin.send(Server.people.set_role(id, if @is_coordinator { :coordinator } else { :judge }))
    }
    :close if @stage is :judging => {
      close_fair(admin)
      @stage = :closed
    }
    :reopen => {
      open_fair(admin)
      @stage = :judging
    }
    :new_fair if @stage is :closed => {
      start_new_fair(admin)
      _ = (listed(admin, "Volcano"), admin.send(Server.visits.deal()))
      (@stage, @could_read) = (:setup, false)
    }
    else => {}
  }

  if @is_coordinator and @stage is :closed { @could_read = true }
}

test "after any turns, an account is seated just if it isn't a coordinator's and couldn't have read the scores" (
  turns: [Turn; 16],
) {
  set_time_limit(2m)
  play(() => {
    admin = NarrowWin.judged().admin
    admin.send(Server.people.invite("eve", "eve@example.com", :judge))
    eve = id_of(admin, "eve")
    var career = Career {}
    for turn in turns {
      career.take_turn(admin, eve, turn)
      expect admin.post_call(Server.panel.seat(eve, [])).status()
        == if career.is_coordinator or career.could_read { 400 } else { 200 }
      admin.send(Server.panel.remove(eve))
    }
  })
}

test "a coordinator is refused a seat however they came and went while judging was closed"
    with test_tabs {
  play(() => {
    admin = NarrowWin.judged().admin
    close_fair(admin)
    start(["ADMIN_EMAIL=flo@example.com"])
    admin.send(Server.people.set_role(id_of(admin, "flo"), :judge))
    admin.send(Server.people.invite("eve", "eve@example.com", :coordinator))
    admin.send(Server.people.invite("eve", "eve@example.com", :judge))

    tab = admin.open_tab("/judges")
    tab.click("Add {each("Coordinator", "eve")} to the panel")
    tab.click("Add")
    expect tab.is_visible(could_have_read)
  })
}

test "a coordinator who closes judging as they're demoted is refused a seat just if it closed" {
  play(() => {
    (admin, (cora, id)) = (NarrowWin.judged().admin, invited("cora", :coordinator))
    closing = Server.fair.close_judging(status_seen(admin))
    simulate(only: [], () => {
      statuses = tasks.map_index(2, i => {
        if i == 0 { return cora.post_call(closing).status() }
        admin.post_call(Server.people.set_role(id, :judge)).status()
      })

      seating = admin.post_call(Server.panel.seat(id, [])).status()
      expect (statuses[0], statuses[1], seating) is (200, 200, 400) | (403, 200, 200)
    })
  })
}

// ## A school that's too long

test "a school of 101 characters is refused, and not dropped" with test_tabs {
  play(() => {
    (admin, _) = (signed_in("admin"), joined("bo"))
    tab = admin.open_tab("/judges")
    tab.click("Add bo to the panel")
    tab.paste("Own schools", "Oak,{"x".repeat(101)},")
    tab.click("Add")
    expect admin.send(Server.panel.list()).is_empty()
    expect tab.has_text(css("dialog"), "up to 100 characters")
  })
}

table SchoolsForm | accept: Str {
  invite          | "Invite"
  seat            | "Add"
  change          | "Save"
}

fn SchoolsForm.open(self, admin: TestClient) -> BrowserTab {
  if self is :seat { _ = joined("bo") }
  if self is :change { _ = seated(admin, "bo") }
  tab = admin.open_tab("/judges")
  match self {
    :invite => {
      tab.click("Invite a judge")
      tab.type("Their name", "bo")
      tab.type("Their email", "bo@example.com")
    }
    :seat => tab.click("Add bo to the panel")
    :change => for step in ["Change bo", "Edit their schools"] { tab.click(step) }
  }

  tab
}

fn saved_schools(admin: TestClient) -> List<Text> {
  admin.send(Server.panel.list()).flat_map(judge => judge.schools.map(it => Text(it)))
}

test "each form saves every school that's entered, or says why it saves nothing" with test_tabs {
  set_time_limit(2m)
  (form, presses_enter, shortens) = (each(SchoolsForm.all), each(true, false), each(true, false))
  longest = "é".repeat(100)
  play(() => {
    admin = signed_in("admin")
    tab = form.open(admin)
    (panel_before, since) = (admin.send(Server.panel.list()), checkpoint())
    tab.paste("Own schools", "Oak,")
    tab.type("Own schools", "{longest}s")
    if presses_enter { tab.press("enter") }
    tab.click(form.accept)
    expect tab.has_text(css("dialog"), "too long")
    expect tab.has_text(css("dialog"), "up to 100 characters")
    wait(20s)
    expect admin.send(Server.panel.list()) == panel_before
    expect since.outgoing_calls("MAIL bo@example.com").is_empty()

    tab.click(css(".chip:has(.too-long) .chip-remove"))
    if shortens { tab.paste("Own schools", "{longest},") }
    tab.click(form.accept)
    expect saved_schools(admin).join(",") == if shortens { "Oak,{longest}" } else { "Oak" }
  })
}
