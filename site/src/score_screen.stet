// The scorecard that a judge fills in at a project's table.
import drafts
import editing { Draft }
import router
import widgets/dialog
import widgets/toasts
import ../../share/rubric { Criterion, Mark, Scorecard, top_mark, top_total }
import ../../src/fair
import ../../src/judging { MyVisit }
import ./layout { Shell }
import ./parts { BackLink, ProjectHeading }

view ScoreScreen(id: Text) at "/visits/{id}" in Shell {
  live visit = await Server.judging.my_visit(id)
  live status = await Server.fair.status()

  <title>{@visit.entry.title}</title>
  <main class="flow medium">
    <BackLink href="/" label="Your projects"/>
    <header><ProjectHeading number={@visit.number} entry={@visit.entry}/></header>
    match @status.stage {
      :setup => <p class="alert">"You can score this as soon as judging opens."</p>
      :judging => {}
      :closed => <p class="alert">"Judging is closed, so scores can't be changed."</p>
    }
    <ScoreForm visit={@visit} is_locked={@status.stage is not :judging}/>
    if @visit.card is none and @status.stage is not :closed { <StepAside visit={@visit}/> }
  </main>
}

view ScoreForm(visit: MyVisit, is_locked: Bool) {
  var draft = Draft.of(visit.card)
  live marks = [
    @draft.question,
    @draft.method,
    @draft.analysis,
    @draft.creativity,
    @draft.presentation,
  ].filter_map(mark => mark.value())

  <form
    edits={edit @draft}
    key={visit.project_id}
    on.submit={
      await Server.judging.score(visit.project_id, form)
      toasts.show("Your score for project {visit.number} is saved.", kind: :success)
      router.push("/")
    }
  >
    <MarkField criterion={:question} mark={edit @draft.question} disabled={is_locked}/>
    <MarkField criterion={:method} mark={edit @draft.method} disabled={is_locked}/>
    <MarkField criterion={:analysis} mark={edit @draft.analysis} disabled={is_locked}/>
    <MarkField criterion={:creativity} mark={edit @draft.creativity} disabled={is_locked}/>
    <MarkField criterion={:presentation} mark={edit @draft.presentation} disabled={is_locked}/>
    <label>
      "Note for the coordinator (optional)"
      <textarea rows="2" value={edit @draft.note} disabled={is_locked}></textarea>
    </label>
    <drafts.Autosave name="scorecard"/>
    <div class="row total-bar">
      <RunningTotal marks={@marks}/>
      if not is_locked { <button class="primary end">"Save score"</button> }
    </div>
  </form>
}

view RunningTotal(marks: List<Mark>) {
  live unmarked = Criterion.all.size - marks.size

  <output>
    <b>"{marks.sum(mark => Int(mark))}"</b>" / {top_total}"
    if @unmarked > 0 { " · {@unmarked} to mark" }
  </output>
}

view MarkField(criterion: Criterion, edit mark: Draft<Mark>, disabled: Bool) {
  <fieldset class="mark-field" disabled={disabled}>
    <legend>{criterion.label}</legend>
    <p class="muted">{criterion.prompt}</p>
    <div class="scale">
      for choice in 1..=top_mark {
        <label>
          <input
            type="radio"
            aria-label="{criterion.label}: {choice}"
            value={choice}
            checked={edit @mark}
          />
          <span aria-hidden="true">"{choice}"</span>
        </label>
      }
    </div>
  </fieldset>
}

view StepAside(visit: MyVisit) {
  action step_aside() {
    skip if running

    is_sure = await dialog.confirm(
      "Step aside from project {visit.number}?",
      detail: "It leaves your list for good, and the coordinator can send someone else.",
      accept: "Yes, step aside",
    )
    if not is_sure { return }
    await Server.judging.step_aside(visit.project_id)
    router.replace("/")
  }

  <p class="muted">
    "Do you know these students, or is this your school? "
    <button class="link" on.click={step_aside()}>"Step aside"</button>
  </p>
}
