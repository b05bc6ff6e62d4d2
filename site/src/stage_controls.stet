// Shows the fair's stage, and lets a coordinator move it on.
import calls
import icons { Icon }
import router
import widgets/dialog
import ../../src/fair { Status }

pub view FairHeading(status: Status) {
  <hgroup>
    <h1>{status.name}</h1>
    <p><span class="status" class.success={status.stage is :judging}>{status.stage.label}</span></p>
  </hgroup>
}

pub view StageButton(status: Status, is_ready: Bool, closing_warning: Text) {
  live decision = calls.deciding_on(status)

  action close() {
    skip if running

    if await dialog.confirm("Close judging?", detail: closing_warning, accept: "Close it") {
      await Server.fair.close_judging(@decision.seen)
      router.push("/results")
    }
  }

  match status.stage {
    :setup => <button
      class="primary"
      disabled={not is_ready}
      on.click={await Server.fair.open_judging(@decision.seen)}
    >
      <Icon name={icons.play}/>"Open judging"
    </button>
    :judging => <button class="primary" on.click={close()}>
      <Icon name={icons.lock}/>"Close judging"
    </button>
    :closed => <button on.click={await Server.fair.open_judging(@decision.seen)}>
      <Icon name={icons.lock_open}/>"Reopen judging"
    </button>
  }
}
