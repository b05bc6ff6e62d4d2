// The timetable on paper: a sheet for each judge, and a slip for each table.
import browser
import icons { Icon }
import ../../share/hours { Hours }
import ../../src/timetable { JudgeDay, Slip }
import ./layout { Shell }
import ./parts { BackLink }
import ./wording { no_time_yet }

view SheetsScreen() at "/timetable/sheets" in Shell {
  live shown = await Server.timetable.get()

  <Printout title="Judges' sheets" is_made={@shown.plan.is_made}>
    <div>
      for judge in @shown.judges { <Sheet judge={judge} day={@shown.plan.hours}/> }
    </div>
  </Printout>
}

view SlipsScreen() at "/timetable/slips" in Shell {
  live shown = await Server.timetable.slips()

  <Printout title="Table slips" is_made={@shown.plan.is_made}>
    <div class="slips">
      for slip in @shown.slips { <TableSlip slip={slip} day={@shown.plan.hours}/> }
    </div>
  </Printout>
}

view Printout(title: Str, is_made: Bool, children: view()) {
  <title>{title}</title>
  <main class="flow medium">
    <BackLink href="/timetable" label="The timetable"/>
    <header class="screen-only">
      <h1>{title}</h1>
      if is_made {
        <button class="primary" on.click={Window.print()}>
          <Icon name={icons.printer}/>"Print"
        </button>
      }
    </header>
    if is_made { children() } else { <p class="empty">"There's no timetable to print."</p> }
  </main>
}

view Sheet(judge: JudgeDay, day: Hours) {
  live listed = judge.stops
    .filter(stop => stop.slot is not none or not stop.is_scored)
    .sorted_by(stop => (stop.slot is none, stop.slot else 0))

  <article class="sheet stack">
    <h2>{judge.name}</h2>
    <ul class="list">
      for stop in @listed {
        <li>
          if stop.slot is some(slot) {
            <b class="time">{day.time_of(slot)}</b>
          } else {
            <span class="time">"No time yet"</span>
          }
          <span class="table-number">"{stop.number}"</span>
          <div class="title">{stop.title}</div>
        </li>
      }
    </ul>
    <Remainder
      timed={@listed.count(stop => stop.slot is not none)}
      untimed={@listed.count(stop => stop.slot is none)}
    />
  </article>
}

view TableSlip(slip: Slip, day: Hours) {
  <article class="slip stack">
    <div class="titled">
      <span class="table-number">"{slip.number}"</span>
      <div><strong>{slip.title}</strong><small>{slip.students}</small></div>
    </div>
    if not slip.slots.is_empty() {
      <p class="row times">
        "Be at your table at"
        for slot in slip.slots { <b>{day.time_of(slot)}</b> }
      </p>
    }
    <Remainder timed={slip.slots.size} untimed={slip.untimed}/>
  </article>
}

view Remainder(timed: Int, untimed: Int) {
  if untimed > 0 {
    <p class="remainder"><strong>"{no_time_yet(untimed)}."</strong></p>
  } else if timed == 0 {
    <p class="remainder">"No visit is due."</p>
  }
}
