// Judges against times.
import icons { Icon }
import extra/data_table
import ../../share/hours { Hours, Slot, clock }
import ../../src/timetable { JudgeDay, Stop, Timetable }
import ./timetable_controls { MoveDialog }

pub view TimetableGrid(shown: Timetable, may_change: Bool) {
  live stops = shown.judges.flat_map(judge => judge.stops)
  live columns = columns_for(@stops, shown.plan.hours)
  live table = data_table.table(shown.judges, judge => judge.id, @columns, is_paged: false)
  var moving: (Text, Text)? = none  // a judge's id and a project's

  <div class="row summary">
    if @stops.filter_map(stop => stop.slot).max() is some(last) {
      <strong>"The last visit ends at {clock(shown.plan.hours.end_of(last))}."</strong>
    } else {
      <strong>"No visit has a time."</strong>
    }
    <small class="muted">
      "Each number is a project's. A tick means that the visit is scored."
      if may_change { " Choose any other to move it." }
    </small>
  </div>
  <data_table.Table
    table={@table}
    label="Timetable"
    class="timetable pin-first"
    style.max-width="calc({@columns.sum(it => Int(it.width else 0))}px + 1rem)"
    cards={false}
    empty="Nobody is on the panel."
  >
    view cell(judge, field) {
      match field {
        "name" => <strong class="name">{judge.name}</strong>
        "break" => <span class="pause"></span>
        else => <div class="stops">
          for stop in judge.stops.filter(it => field_of(it) == field) {
            <StopTile
              judge={judge.name}
              stop={stop}
              may_move={may_change and not stop.is_scored}
              on.move={@moving = (judge.id, stop.project_id)}
            />
          }
        </div>
      }
    }
  </data_table.Table>
  if may_change
      and @moving is some((judge_id, project_id))
      and shown.judges.first_where(it => it.id == judge_id) is some(judge)
      and judge.stops.first_where(it => it.project_id == project_id) is some(stop) {
    <MoveDialog judge={judge} stop={stop} plan={shown.plan} on.close={@moving = none}/>
  }
}

// Which column a visit goes in.
fn field_of(stop: Stop) -> Text {
  if stop.slot is some(slot) { return "slot_{slot}" }
  if stop.is_scored { "scored" } else { "untimed" }
}

// There's a column for each slot from the first that's used to the last, and for a break among
// them.
fn columns_for(stops: [Stop], day: Hours) -> List<data_table.Column> {
  var columns: List<data_table.Column> = [
    data_table.column("name", "Judge", sortable: false, width: 120, cell_class: "wrap"),
  ]
  if stops.any(stop => field_of(stop) == "untimed") {
    columns.push(column("untimed", "No time yet", 144))
  }

  used = stops.filter_map(stop => stop.slot)
  if (used.min(), used.max()) is (some(first), some(last)) {
    for slot in first..=last {
      if slot > first and is_after_break(slot, day) and not is_after_break(slot - 1, day) {
        columns.push(column("break", "Break"))
      }

      columns.push(column("slot_{slot}", day.time_of(slot)))
    }
  }

  if stops.any(stop => field_of(stop) == "scored") {
    columns.push(column("scored", "Scored, with no time", 240))
  }

  columns
}

fn is_after_break(slot: Slot, day: Hours) -> Bool {
  day.pause is some(pause) and day.start_of(slot) >= pause.end()
}

fn column(field: Str, label: Str, width: data_table.Width = 48) -> data_table.Column {
  data_table.column(field, label, sortable: false, width: width, has_data: false)
}

view StopTile(judge: Str, stop: Stop, may_move: Bool, on.move) {
  if may_move {
    <button
      class="stop"
      class.untimed={stop.slot is none}
      title={stop.title}
      aria-label="Move {judge}'s visit to project {stop.number}"
      on.click={on.move()}
    >
      "{stop.number}"
    </button>
    return
  }

  <span
    class="stop"
    class.scored={stop.is_scored}
    class.untimed={field_of(stop) == "untimed"}
    title={stop.title}
  >
    "{stop.number}"
    if stop.is_scored {
      <Icon name={icons.check}/><span class="sr-only">" scored"</span>
    }
  </span>
}
