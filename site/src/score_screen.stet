// The scorecard that a judge fills in at a project's table.
import drafts
import editing { Draft }
import router
import widgets/dialog
import widgets/toasts
import ../../share/rubric { Criterion, Mark, Scorecard, top_mark, top_total }
import ../../src/fair
import ../../src/judging { MyVisit }
import ./layout { Shell }
import ./parts { BackLink, ProjectHeading }

view ScoreScreen(id: Text) at "/visits/{id}" in Shell {
  live visit = await Server.judging.my_visit(id)
  live status = await Server.fair.status()

  <title>{@visit.entry.title}</title>
  <main class="flow medium">
    <BackLink href="/" label="Your projects"/>
    <header><ProjectHeading number={@visit.number} entry={@visit.entry}/></header>
    match @status.stage {
      :setup => <p class="alert">"You can score this as soon as judging opens."</p>
      :judging => {}
      :closed => <p class="alert">"Judging is closed, so scores can't be changed."</p>
    }
    <ScoreForm visit={@visit} is_locked={@status.stage is not :judging}/>
    if @visit.card is none and @status.stage is not :closed { <StepAside visit={@visit}/> }
  </main>
}

const draft_name = "scorecard"

// A locked form keeps its draft out of sight, so that it can be saved if judging is reopened.
view ScoreForm(visit: MyVisit, is_locked: Bool) {
  var draft = Draft.of(visit.card)

  if is_locked and drafts.exists(draft_name) {
    <p class="alert warning" role="status">"Your changes weren't saved, so they don't count."</p>
  }
  <form
    edits={edit @draft}
    key={visit.project_id}
    on.submit={
      await Server.judging.score(visit.project_id, form)
      toasts.show("Your score for project {visit.number} is saved.", kind: :success)
      router.push("/")
    }
  >
    if is_locked { <SavedFields card={visit.card} key={visit.card}/> }
    <div class="draft" hidden={is_locked}>
      <CardFields draft={edit @draft} disabled={is_locked}/>
      <drafts.Autosave name={draft_name}/>
    </div>
    <div class="row total-bar">
      if not is_locked {
        <RunningTotal draft={@draft}/>
        <button class="primary end">"Save score"</button>
      } else if visit.card is some(card) {
        <output><b>"{card.total()}"</b>" / {top_total}"</output>
      } else {
        <p>"You have no score for this project."</p>
      }
    </div>
  </form>
}

view SavedFields(card: Scorecard?) {
  var saved = Draft.of(card)

  <CardFields draft={edit @saved} disabled={true}/>
}

view CardFields(edit draft: Draft<Scorecard?>, disabled: Bool) {
  <MarkField criterion={:question} mark={edit @draft.question} disabled={disabled}/>
  <MarkField criterion={:method} mark={edit @draft.method} disabled={disabled}/>
  <MarkField criterion={:analysis} mark={edit @draft.analysis} disabled={disabled}/>
  <MarkField criterion={:creativity} mark={edit @draft.creativity} disabled={disabled}/>
  <MarkField criterion={:presentation} mark={edit @draft.presentation} disabled={disabled}/>
  <label>
    "Note for the coordinator (optional)"
    <textarea rows="2" value={edit @draft.note} disabled={disabled}></textarea>
  </label>
}

view RunningTotal(draft: Draft<Scorecard?>) {
  live marks = [
    draft.question,
    draft.method,
    draft.analysis,
    draft.creativity,
    draft.presentation,
  ].filter_map(mark => mark.value())
  live unmarked = Criterion.all.size - @marks.size

  <output>
    <b>"{@marks.sum(mark => Int(mark))}"</b>" / {top_total}"
    if @unmarked > 0 { " · {@unmarked} to mark" }
  </output>
}

view MarkField(criterion: Criterion, edit mark: Draft<Mark>, disabled: Bool) {
  <fieldset class="mark-field" disabled={disabled}>
    <legend>{criterion.label}</legend>
    <p class="muted">{criterion.prompt}</p>
    <div class="scale">
      for choice in 1..=top_mark {
        <label>
          <input
            type="radio"
            aria-label="{criterion.label}: {choice}"
            value={choice}
            checked={edit @mark}
          />
          <span aria-hidden="true">"{choice}"</span>
        </label>
      }
    </div>
  </fieldset>
}

view StepAside(visit: MyVisit) {
  action step_aside() {
    skip if running

    is_sure = await dialog.confirm(
      "Step aside from project {visit.number}?",
      detail: "It leaves your list for good, and the coordinator can send someone else.",
      accept: "Yes, step aside",
    )
    if not is_sure { return }
    await Server.judging.step_aside(visit.project_id)
    router.replace("/")
  }

  <p class="muted">
    "Do you know these students, or is this your school? "
    <button class="link" on.click={step_aside()}>"Step aside"</button>
  </p>
}
