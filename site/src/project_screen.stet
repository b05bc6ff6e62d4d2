// One project, and the judges who visit it.
import avatar { Avatar }
import calls
import icons { Icon }
import router
import widgets/dialog
import ../../src/fair
import ../../src/project_team { Candidate, FormerVisitor, Visitor }
import ../../src/projects { ProjectRow }
import ../../src/visits
import ./layout { Shell }
import ./parts { BackLink, ClosedNotice, ProjectHeading }
import ./project_forms { EditProjectDialog }

view ProjectScreen(id: Text) at "/projects/{id}" in Shell {
  live project = await Server.projects.get(id)
  live team = await Server.project_team.get(id)
  live status = await Server.fair.status()
  live may_change = @status.stage is not :closed

  <title>{@project.entry.title}</title>
  <main class="flow medium">
    <BackLink href="/projects" label="All projects"/>
    <header>
      <ProjectHeading number={@project.number} entry={@project.entry}/>
      if @may_change { <ProjectButtons project={@project}/> }
    </header>
    if not @may_change { <ClosedNotice/> }
    <section>
      <h2>"Visits"</h2>
      if @team.visitors.is_empty() { <p class="empty">"No judge has this project."</p> }
      <ul class="list visitors">
        for visitor in @team.visitors key visitor.assignment.judge_id {
          <VisitorRow visitor={visitor} may_change={@may_change}/>
        }
        for judge in @team.former { <FormerRow judge={judge}/> }
      </ul>
      if @may_change {
        <SendForm project_id={id} candidates={@team.candidates}/>
      }
    </section>
  </main>
}

view ProjectButtons(project: ProjectRow) {
  live decision = calls.deciding_on(project)
  var is_editing = false

  action remove() {
    skip if running

    is_sure = await dialog.confirm(
      "Remove project {project.number}?",
      detail: "That erases its {project.assigned.with_noun("visit", "visits")} and {project.scored.with_noun("score", "scores")}.",
      accept: "Remove it",
      is_destructive: true,
    )
    if not is_sure { return }
    await Server.projects.remove(@decision.seen)
    router.replace("/projects")
  }

  <div class="row">
    <button on.click={@is_editing = true}><Icon name={icons.pencil}/>"Edit"</button>
    <button class="ghost" on.click={remove()}>"Remove"</button>
    if @is_editing {
      <EditProjectDialog project={project} on.close={@is_editing = false}/>
    }
  </div>
}

view VisitorRow(visitor: Visitor, may_change: Bool) {
  live decision = calls.deciding_on(visitor.assignment)
  live is_scored = visitor.assignment.is_scored
  live verb = if @is_scored { "Strike out" } else { "Take back" }

  action take_back() {
    skip if running

    if @is_scored {
      is_sure = await dialog.confirm(
        "Strike out {visitor.name}'s score?",
        detail: "It's erased for good, and they can't be given this project again.",
        accept: "Strike it out",
        is_destructive: true,
      )
      if not is_sure { return }
    }

    await Server.visits.take_back(@decision.seen)
  }

  <li>
    <Avatar name={visitor.name}/>
    <div><strong>{visitor.name}</strong></div>
    if @is_scored {
      <span class="status success">"Scored"</span>
    } else {
      <span class="status">"Not yet"</span>
    }
    if may_change {
      <button
        class="ghost small"
        aria-label="{@verb} {visitor.name}'s visit"
        on.click={take_back()}
      >
        {@verb}
      </button>
    }
  </li>
}

view FormerRow(judge: FormerVisitor) {
  <li>
    <Avatar name={judge.name}/>
    <div><del>{judge.name}</del></div>
    <span class="status warning">
      if judge.stepped_aside { "Stepped aside" } else { "Score struck out" }
    </span>
  </li>
}

view SendForm(project_id: Text, candidates: List<Candidate>) {
  if candidates.is_empty() {
    <p class="muted">"No other judge on the panel can take this project."</p>
    return
  }

  <form
    class="row send-judge"
    on.submit={
      await Server.visits.send(project_id, form)
      form.reset()
    }
  >
    <div>
      <select name="judge_id" aria-label="Another judge" required>
        <option value="">"Choose another judge…"</option>
        for judge in candidates {
          <option value={judge.id}>"{judge.name} ({judge.unscored} still to visit)"</option>
        }
      </select>
    </div>
    <button>"Send them"</button>
  </form>
}
