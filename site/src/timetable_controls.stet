// The buttons that give visits their times, and take them away.
import calls
import widgets/dialog
import widgets/toasts
import ../../share/hours { Hours, Slot }
import ../../src/timetable { JudgeDay, Placement, Plan, Stop }
import ./parts { DialogButtons }

const stale_slips = "Any slips and sheets that you've printed will be out of date."

pub view MakeForm(plan: Plan) {
  live decision = calls.deciding_on(plan)

  fn make(from: Slot) {
    if plan.is_made {
      is_sure = await dialog.confirm(
        "Remake the timetable from {plan.hours.time_of(from)}?",
        detail: "That wipes all times, and gives each unscored visit a new one. {stale_slips}",
        accept: "Remake it",
        is_destructive: true,
      )
      if not is_sure { return }
    }

    await Server.timetable.make(@decision.seen, from)
  }

  action drop() {
    skip if running

    is_sure = await dialog.confirm(
      "Drop the timetable?",
      detail: "That wipes all times, and judges go by project number again. {stale_slips}",
      accept: "Drop it",
      is_destructive: true,
    )
    if is_sure { await Server.timetable.drop(@decision.seen) }
  }

  <form class="row slot-form screen-only" on.submit={await make(form)}>
    <button class.primary={not plan.is_made}>
      if plan.is_made { "Remake the timetable" } else { "Make the timetable" }
    </button>
    <label>"from" <SlotSelect day={plan.hours} name="from" aria-label="First slot"/></label>
    if plan.is_made {
      <button type="button" class="ghost end" on.click={drop()}>"Drop the timetable"</button>
    }
  </form>
}

pub view TimeRestForm(plan: Plan) {
  live decision = calls.deciding_on(plan)

  <form
    class="row slot-form"
    on.submit={
      timed = await Server.timetable.time_rest(@decision.seen, form)
      toasts.show("Timed {timed.with_noun("visit", "visits")}.", kind: :success)
    }
  >
    <button>"Time the rest"</button>
    <label>"from" <SlotSelect day={plan.hours} name="from" aria-label="Earliest slot"/></label>
  </form>
}

pub view MoveDialog(judge: JudgeDay, stop: Stop, plan: Plan, on.close) {
  live decision = calls.deciding_on(Placement {
    project_id: stop.project_id,
    judge_id: judge.id,
    slot: stop.slot,
    plan,
  })

  live heading = "{judge.name}'s visit to project {stop.number}"

  <dialog.Dialog aria-label={@heading} on.close={on.close()}>
    <form
      on.submit={
        await Server.timetable.put(@decision.seen, form)
        await on.close()
      }
    >
      <hgroup>
        <h2>{@heading}</h2>
        <p>
          if stop.slot is some(slot) {
            "It's at {plan.hours.time_of(slot)}."
          } else {
            "It has no time yet."
          }
        </p>
      </hgroup>
      <label>"New time" <SlotSelect day={plan.hours} name="slot" value={stop.slot else 0}/></label>
      <DialogButtons accept="Put it there" on.cancel={on.close()}/>
    </form>
  </dialog.Dialog>
}

// If no slot ends by midnight, this still offers the first, so that choosing it gives the reason.
view SlotSelect(day: Hours, ...select) {
  live offered: List<Slot> = if day.has(0) { day.slots() } else { [0] }

  <select ...>
    for slot in @offered { <option value={slot}>{day.time_of(slot)}</option> }
  </select>
}
