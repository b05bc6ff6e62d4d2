// The fair's settings, and starting a new fair.
import calls
import editing { Draft }
import router
import widgets/dialog
import widgets/toasts
import ../../share/rubric { top_total }
import ../../share/settings { Settings }
import ../../src/fair { Status }
import ./layout { Field, Shell }
import ./parts { ClosedNotice }

view SettingsScreen() at "/settings" in Shell {
  live saved = await Server.fair.get_settings()
  live status = await Server.fair.status()

  <title>"Settings"</title>
  <main class="flow narrow">
    <h1>"Settings"</h1>
    if @status.stage is :closed { <ClosedNotice/> }
    <SettingsForm saved={@saved} is_locked={@status.stage is :closed}/>
    if @status.stage is not :judging { <StartOver status={@status}/> }
  </main>
}

// Locking changes the form's key, which puts back what's saved.
view SettingsForm(saved: Settings, is_locked: Bool) {
  var draft = Draft.of(saved)

  <form
    edits={edit @draft}
    key={is_locked}
    on.submit={
      await Server.fair.save_settings(form)
      toasts.show("The settings are saved.", kind: :success)
    }
  >
    <Field label="The fair's name" value={edit @draft.name} disabled={is_locked}/>
    <NumberField
      label="Visits to each project"
      hint="How many judges a deal sends. Three or more make the corrections steadier."
      value={edit @draft.visits_each}
      disabled={is_locked}
    />
    <NumberField
      label="Minimum to be ranked"
      hint="A project with fewer scored visits than this is never ranked."
      value={edit @draft.minimum}
      disabled={is_locked}
    />
    <NumberField
      label="Margin for a close place"
      hint="Places are flagged if their scores, out of {top_total}, are no more than this many points apart."
      value={edit @draft.margin}
      disabled={is_locked}
    />
    if not is_locked { <footer><button class="primary">"Save"</button></footer> }
  </form>
}

view NumberField(label: Str, hint: Str, ...input) {
  <div class="stack small-gap">
    <label>{label} <input class="short" inputmode="decimal" required .../></label>
    <small class="muted">{hint}</small>
  </div>
}

view StartOver(status: Status) {
  live decision = calls.deciding_on(status)

  action start_over() {
    skip if running

    is_sure = await dialog.confirm(
      "Erase every project and score?",
      detail: "This can't be undone, so download the results first if you want to keep them.",
      accept: "Erase them",
      is_destructive: true,
    )
    if not is_sure { return }
    await Server.fair.start_over(@decision.seen)
    router.push("/")
  }

  <section>
    <hgroup>
      <h2>"The next fair"</h2>
      <p>
        "Starting over erases the projects, visits, scores and timetable. The panel, the hours and these settings stay."
      </p>
    </hgroup>
    <div><button on.click={start_over()}>"Start a new fair"</button></div>
  </section>
}
