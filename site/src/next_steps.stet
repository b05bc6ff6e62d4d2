// What needs the coordinator's attention, each with the button that deals with it.
import widgets/toasts
import ../../src/lookalikes { Lookalike }
import ../../src/overview { Overview }
import ../../src/panel { JudgeRow }
import ../../src/people
import ../../src/projects { ProjectRow }
import ../../src/standstill { Hindrance }
import ../../src/timetable { Plan }
import ../../src/visits
import ./timetable_controls { TimeRestForm }
import ./wording { no_time_yet, project_numbers }

pub view NextSteps(now: Overview) {
  live short = now.projects.filter(project => project.assigned < now.settings.visits_each)
  live present = now.judges.filter(judge => not judge.is_away)
  live everyone = Server.people.list()
  live volunteers = @everyone?.count(person => person.is_volunteer) else 0

  <ul class="steps">
    if now.projects.is_empty() {
      <Step
        title="List the projects"
        detail="Add them one at a time, or paste them from a spreadsheet."
      >
        <a class="button" href="/projects">"Go to projects"</a>
      </Step>
    }
    if @present.is_empty() {
      <Step title="Choose the judges" detail="Invite them, and say which schools are their own.">
        <a class="button" href="/judges">"Go to judges"</a>
      </Step>
    } else if not @short.is_empty() {
      <DealStep short={@short} visits_each={now.settings.visits_each}/>
    }
    if @volunteers > 0 {
      <Step
        title="{@volunteers.with_noun("volunteer is", "volunteers are")} waiting"
        detail="They get no projects until they're on the panel."
      >
        <a class="button" href="/judges">"See who"</a>
      </Step>
    }
    <EvenOutStep present={@present}/>
    if now.untimed > 0 { <TimeRestStep untimed={now.untimed} plan={now.plan}/> }
    if not now.unlinked.is_empty() {
      <Step
        title="Some judges can't be compared with the rest"
        detail="No shared project links {now.unlinked.join(", ")} to the other judges. Send one of them to a project that the others visit."
      >
        <a class="button" href="/projects">"Choose a project"</a>
      </Step>
    }
  </ul>
}

// This is shown even when judging is closed, since such a visit's score counts in the results.
pub view LookalikeWarning(visited: List<Lookalike>) {
  if visited.is_empty() { return }

  <ul class="steps">
    <li>
      <div>
        <strong>"A judge may have a project from their own school"</strong>
        for i, it in visited key i {
          <p class="muted lookalike">
            "{it.judge} is from {it.own}, and has a project from {it.school}."
          </p>
        }
        <p class="muted">"If that's the same school, add it to the judge's own."</p>
      </div>
      <a class="button" href="/judges">"Check their schools"</a>
    </li>
  </ul>
}

view Step(title: Str, detail: Str, children: view()) {
  <li><div><strong>{title}</strong><p class="muted">{detail}</p></div>children()</li>
}

view TimeRestStep(untimed: Int, plan: Plan) {
  <Step
    title={no_time_yet(untimed)}
    detail="Each gets the earliest slot in which its judge and project are free. No other visit moves."
  >
    <TimeRestForm plan={plan}/>
  </Step>
}

view DealStep(short: List<ProjectRow>, visits_each: Int) {
  action deal() {
    skip if running

    added = await Server.visits.deal()
    if added == 0 {
      toasts.show(
        "No judge who's here can take those projects. Add one from another school.",
        kind: :warning,
      )
    } else {
      toasts.show("Dealt {added.with_noun("visit", "visits")}.", kind: :success)
    }
  }

  <Step
    title="{short.size.with_noun("project has", "projects have")} fewer than {visits_each} judges"
    detail={project_numbers(short.map(project => project.number))}
  >
    <button on.click={deal()}>"Deal visits"</button>
  </Step>
}

view EvenOutStep(present: List<JudgeRow>) {
  action even_out() {
    skip if running

    moved = await Server.visits.even_out()
    if moved == 0 {
      hindrance = await Server.visits.hindrance()
      toasts.show(why_none_moved(hindrance), kind: :warning)
    } else {
      toasts.show("Moved {moved.with_noun("visit", "visits")}.", kind: :success)
    }
  }

  busiest = present.filter(judge => judge.scored < judge.assigned).max_by(judge => judge.assigned)
    else return
  idlest = present.min_by(judge => judge.assigned) else return

  if busiest.assigned - idlest.assigned >= 2 {
    <Step
      title="The judges' loads are uneven"
      detail="{busiest.name} has {busiest.assigned} visits, and {idlest.name} has {idlest.assigned}."
    >
      <button on.click={even_out()}>"Even them out"</button>
    </Step>
  }
}

table why_none_moved(hindrance: Hindrance?) -> Str {
  some(:links)    => "No visit can be moved without leaving judges who can't be compared."
  some(:fixed)    => "The only visits that would even the loads are scored, or were picked by hand."
  some(:no_taker) => "No judge who's here may take a visit from one who has at least two more."
  none            => "Nothing was moved, but the visits have just changed. Try again."
}
