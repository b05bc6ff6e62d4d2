// The form for the start, a slot's length and the break.
import editing { Draft }
import widgets/dialog
import ../../share/hours { Hours }
import ../../src/timetable
import ./layout { Field }
import ./parts { DialogButtons }

pub view HoursDialog(saved: Hours, on.close) {
  var draft = Draft.of(saved)

  <dialog.Dialog aria-label="Hours" on.close={on.close()}>
    <form
      edits={edit @draft}
      key="hours"
      on.submit={
        await Server.timetable.save_hours(form)
        await on.close()
      }
    >
      <hgroup>
        <h2>"Hours"</h2>
        <p>
          "Times are on a 24-hour clock. Each visit keeps its slot and its time shifts, so print any slips again."
        </p>
      </hgroup>
      <div class="columns fields">
        <Field label="Start" value={edit @draft.start} placeholder="9:00" required/>
        <Field
          label="Minutes in a slot"
          value={edit @draft.slot_length}
          inputmode="numeric"
          required
        />
      </div>
      <label><input type="checkbox" checked={edit @draft.pause}/>"Have a break"</label>
      if @draft.pause.is_on() {
        <div class="columns fields">
          <Field
            label="Start of the break"
            value={edit @draft.pause.start}
            placeholder="12:30"
            required
          />
          <Field
            label="Minutes in the break"
            value={edit @draft.pause.length}
            inputmode="numeric"
            required
          />
        </div>
      }
      <DialogButtons accept="Save" on.cancel={on.close()}/>
    </form>
  </dialog.Dialog>
}
