import calls { Edit, Seen }
import test_tabs { css }
import server/scenarios
import ../share/hours { Break, ClockTime, Hours, Slot }
import ./account { signed_in }
import ./judging
import ./main { play }
import ./panel
import ./people
import ./scenes {
  EvenFair, edit_entry, grid, listed, make_timetable, open_fair, plan_seen, remove_project, seated,
  set_hours, strike_out, times,
}
import ./timetable
import ./visits { Assignment }

with scenarios

test "a coordinator sets the hours, and is told which are refused" with test_tabs {
  play(() => {
    tab = signed_in("admin").open_tab("/")
    tab.click("Timetable")
    expect tab.is_visible("Slots of 10 minutes from 9:00, with no break.")
    for step in ["Change the hours", "Have a break"] { tab.click(step) }
    for (field, wrong, reason, right) in [
      ("Start", "1 pm", "24-hour clock, such as", "13:00"),
      ("Minutes in a slot", "4", "Choose from 5 to 60 minutes.", "5"),
      ("Minutes in a slot", "61", "Choose from 5 to 60 minutes.", "60"),
      ("Minutes in the break", "4", "Choose from 5 to 120 minutes.", "5"),
      ("Minutes in the break", "121", "Choose from 5 to 120 minutes.", "120"),
    ] {
      tab.type("Start of the break", "14:30")
      tab.type(field, wrong)
      tab.click("Save")
      expect tab.has_text(css("form"), reason)
      tab.type(field, right)
    }

    tab.click("Save")
    expect tab.is_visible("Slots of 60 minutes from 13:00, with a break from 14:30 to 16:30.")
    for step in ["Change the hours", "Have a break", "Save"] { tab.click(step) }
    expect tab.is_visible("Slots of 60 minutes from 13:00, with no break.")
  })
}

fn at(hour: Int, minute: Int) -> ClockTime { ClockTime { minutes: hour * 60 + minute } }

test "in an even fair nobody is idle, and no project has two judges at once" {
  (project_count, judge_count, slot_count) = each((Size(3), Size(3), 3), (60, 18, 10))
  play(() => {
    judges =
      EvenFair.timetabled(project_count, judge_count).admin.send(Server.timetable.get()).judges
    for judge in judges {
      expect judge.stops.filter_map(stop => stop.slot).sorted()
        == List.filled_by(slot_count, i => Slot(i))
    }

    stops = judges.flat_map(judge => judge.stops)
    expect Set.of(stops.map(stop => (stop.number, stop.slot))).size == 3 * project_count
  })
}

fn with_break(start: ClockTime) -> Hours {
  Hours { slot_length: 15, pause: Break { start, length: 20 } }
}

test "changing the hours shifts the times, unless a visit would end after midnight" {
  play(() => {
    admin = EvenFair.timetabled(4, 1).admin
    order = admin.send(Server.timetable.get()).judges[0].stops.sorted_by(stop => stop.slot else 0)
    for (chosen, expected) in [
      (with_break(at(9, 40)), ["9:00", "9:15", "10:00", "10:15"]),
      (with_break(at(9, 45)), ["9:00", "9:15", "9:30", "10:05"]),
      (Hours { start: at(23, 20) }, ["23:20", "23:30", "23:40", "23:50"]),
    ] {
      set_hours(admin, chosen)
      for i, stop in order {
        expect times(admin).has("Judge00 {stop.number} {expected[i]}")
      }
    }

    before = times(admin)
    late_break = Hours { start: at(23, 20), pause: Break { start: at(23, 50), length: 5 } }
    for chosen in [Hours { start: at(23, 21) }, late_break] {
      expect set_hours(admin, chosen) fails e
        and e.message == "That would end a visit after midnight."
    }

    expect make_timetable(admin, from: 1) fails e
      and e.message == "That would end a visit after midnight. The timetable needs 4 slots."
    expect times(admin) == before
  })
}

test "a late Make or Drop doesn't wipe a timetable that it hasn't seen" {
  play(() => {
    admin = EvenFair.timetabled(3, 3).admin
    stale = plan_seen(admin)
    make_timetable(admin, from: 2)
    expect admin.send(Server.timetable.drop(stale)) fails e and e.code == "changed_elsewhere"
    expect admin.send(Server.timetable.make(stale, 0)) fails e and e.code == "changed_elsewhere"
    admin.send(Server.timetable.drop(plan_seen(admin)))
    expect times(admin).is_empty() and not plan_seen(admin).value.is_made
  })
}

type Loss =
  | taken_back
  | struck_out
  | stepped_aside
  | away
  | disabled
  | unseated
  | withdrawn
  | own_school
  | moved_school
  | removed

test "however a visit is taken back, its slot is freed and no other moves" {
  loss = Loss.all[each(0..Loss.all.size)]
  play(() => {
    admin = signed_in("admin")
    (volcano, kites) = (listed(admin, "Volcano"), listed(admin, "Kites"))
    (ann, bo) = (seated(admin, "Ann", ["Elm"]), seated(admin, "Bo"))
    admin.send(Server.panel.invite("Cy", "cy@example.com", []))
    id = if loss is :withdrawn { people.id_of(admin, "cy") } else { copy ann.id }
    admin.send(Server.visits.send(volcano, id))
    admin.send(Server.visits.send(kites, bo.id))
    open_fair(admin)
    make_timetable(admin)
    expect times(admin).size == 2

    visit = Assignment { project_id: volcano, judge_id: id, is_scored: false }
    match loss {
      :taken_back => admin.send(Server.visits.take_back(Seen.of(visit)))
      :struck_out => {
        ann.score(volcano, 30)
        strike_out(admin, volcano, id)
      }
      :stepped_aside => ann.client.send(Server.judging.step_aside(volcano))
      :away => admin.send(Server.panel.set_away(id, true))
      :disabled => admin.send(Server.people.set_disabled(id, true))
      :unseated => admin.send(Server.panel.remove(id))
      :withdrawn => admin.send(Server.people.withdraw(id))
      :own_school => _ = admin.send(Server.panel.set_schools(id, Edit.of(["Elm"], ["Oak"])))
      :moved_school => edit_entry(admin, volcano, entry => { entry.school = "Elm" })
      :removed => remove_project(admin, volcano)
    }

    _ = admin.send(Server.visits.deal())
    expect times(admin) == ["Bo 2 9:00"]
  })
}

// ## Through the page

test "a coordinator makes a timetable, and is asked before remaking or dropping it" with test_tabs {
  play(() => {
    admin = signed_in("admin")
    ids = ["A", "B", "C"].map(title => listed(admin, title))
    (ann, bo) = (seated(admin, "Ann"), seated(admin, "Bo"))
    for (project, judge) in [(0, ann.id), (2, ann.id), (1, bo.id), (2, bo.id)] {
      admin.send(Server.visits.send(ids[project], judge))
    }

    tab = admin.open_tab("/timetable")
    tab.click("Make the timetable")
    expect grid(tab)[0] == "Judge|9:00|9:10"
    expect grid(tab)[1..].join(" ") is "Ann|1|3 Bo|3|2" | "Ann|3|1 Bo|2|3"
    expect tab.is_visible("The last visit ends at 9:20.")

    tab.type("First slot", "9:30")
    for step in ["Remake the timetable", "Cancel", "Drop the timetable", "Cancel"] {
      tab.click(step)
    }

    expect grid(tab)[0] == "Judge|9:00|9:10"
    for step in ["Remake the timetable", "Remake it"] { tab.click(step) }
    expect grid(tab)[0] == "Judge|9:30|9:40" and tab.is_visible("The last visit ends at 9:50.")

    for step in ["Change the hours", "Have a break"] { tab.click(step) }
    tab.type("Start of the break", "9:45")
    tab.type("Minutes in the break", "20")
    tab.click("Save")
    expect grid(tab)[0] == "Judge|9:30|Break|10:05"
    expect grid(tab)[1..].join(" ") is "Ann|1||3 Bo|3||2" | "Ann|3||1 Bo|2||3"
    expect tab.is_visible("The last visit ends at 10:15.")

    for step in ["Drop the timetable", "Drop it"] { tab.click(step) }
    expect tab.is_visible("There's no timetable, so judges go by project number.")
  })
}

test "the page says when an even fair's last visit ends" with test_tabs {
  (project_count, judge_count, end) = each((Size(3), Size(3), "9:30"), (60, 18, "10:40"))
  play(() => {
    tab = EvenFair.timetabled(project_count, judge_count).admin.open_tab("/timetable")
    expect tab.is_visible("The last visit ends at {end}.")
  })
}

test "forty judges and twenty slots fit on a laptop, and scroll under their headings"
    with test_tabs {
  set_time_limit(2m)
  play(() => {
    admin = EvenFair.timetabled(266, 40).admin
    set_hours(admin, Hours { pause: Break { start: at(10, 30), length: 20 } })
    tab = admin.open_tab("/timetable")
    tab.resize(1280, 800)
    expect tab.count(css("thead th")) == 22 and not tab.overflows_horizontally(css(".timetable"))

    tab.resize(390, 800)
    expect not tab.overflows_horizontally(css("body"))
    tab.scroll_by(css(".timetable"), 5000.0, 5000.0)
    box = tab.bounding_box(css(".timetable"))
    for target in [css("strong", text: "Judge39"), css("thead th:last-child")] {
      expect tab.bounding_box(target).overlaps(box)
    }
  })
}
