// The timetable, and the buttons that change it.
import icons { Icon }
import ../../share/hours { Hours, clock }
import ../../src/fair
import ../../src/timetable
import ./hours_dialog { HoursDialog }
import ./layout { Shell }
import ./parts { ClosedNotice }
import ./timetable_controls { MakeForm }
import ./timetable_grid { TimetableGrid }

view TimetableScreen() at "/timetable" in Shell {
  live shown = await Server.timetable.get()
  live status = await Server.fair.status()
  live may_change = @status.stage is not :closed

  <title>"Timetable"</title>
  <main class="flow">
    <header>
      <hgroup><h1>"Timetable"</h1><p class="hours">{describe(@shown.plan.hours)}</p></hgroup>
      <div class="row screen-only">
        if @may_change { <HoursButton saved={@shown.plan.hours}/> }
        if @shown.plan.is_made {
          <a class="button" href="/timetable/sheets">
            <Icon name={icons.printer}/>"Judges' sheets"
          </a>
          <a class="button" href="/timetable/slips"><Icon name={icons.printer}/>"Table slips"</a>
        }
      </div>
    </header>
    if @may_change { <MakeForm plan={@shown.plan}/> } else { <ClosedNotice/> }
    if @shown.plan.is_made {
      <TimetableGrid shown={@shown} may_change={@may_change}/>
    } else {
      <p class="empty">"There's no timetable, so judges go by project number."</p>
    }
  </main>
}

fn describe(day: Hours) -> Text {
  slots = "Slots of {day.slot_length} minutes from {day.start}"
  pause = day.pause else return "{slots}, with no break."
  "{slots}, with a break from {pause.start} to {clock(pause.end())}."
}

view HoursButton(saved: Hours) {
  var is_editing = false

  <button on.click={@is_editing = true}>
    <Icon name={icons.clock}/>"Change the hours"
  </button>
  if @is_editing {
    <HoursDialog saved={saved} on.close={@is_editing = false}/>
  }
}
