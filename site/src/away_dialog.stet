// The form that marks a judge as away, with or without a stand-in.
import widgets/dialog
import widgets/toasts
import ../../src/panel { JudgeRow }
import ../../src/stand_ins
import ./parts { DialogButtons }
import ./wording { taken_back }

pub view AwayDialog(judge: JudgeRow, judges: List<JudgeRow>, on.close) {
  // This doesn't follow the panel. If the chosen stand-in dropped off the list, the choice would
  // fall back to none, and the next press would take back the visits and their times.
  var offered = judges.filter(other => other.id != judge.id and not other.is_away)
  var chosen_id = ""
  live chosen = @offered.first_where(other => other.id == @chosen_id)

  fn send_away() {
    if @chosen is some(stand_in) {
      handed = await Server.stand_ins.hand_over(judge.id, stand_in.id)
      toasts.show("{handed.with_noun("visit", "visits")} went to {stand_in.name}.", kind: :success)
    } else {
      await Server.panel.set_away(judge.id, true)
    }

    await on.close()
  }

  <dialog.Dialog aria-label="Is {judge.name} away?" on.close={on.close()}>
    <form on.submit={await send_away()}>
      <h2>"Is {judge.name} away?"</h2>
      <label>
        "Stand-in"
        <select value={edit @chosen_id} data-never-store="">
          <option value="">"No stand-in"</option>
          for other in @offered {
            <option value={other.id}>"{other.name} ({other.to_visit.size} still to visit)"</option>
          }
        </select>
      </label>
      <p class="muted">
        if @chosen is some(stand_in) {
          "{stand_in.name} takes over any visits that {judge.name} hasn't scored, at the same times."
        } else {
          {taken_back}
        }
      </p>
      <DialogButtons accept="They're away" on.cancel={on.close()}/>
    </form>
  </dialog.Dialog>
}
