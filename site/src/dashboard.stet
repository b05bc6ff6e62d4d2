// The coordinator's first screen.
import icons { Icon }
import widgets/tooltips
import ../../share/settings { Settings }
import ../../src/fair { Status }
import ../../src/overview { Overview }
import ../../src/panel { JudgeRow }
import ../../src/projects { ProjectRow }
import ./next_steps { LookalikeWarning, NextSteps }
import ./parts { Progress }
import ./stage_controls { FairHeading, StageButton }

pub view Dashboard(status: Status) {
  live loaded = Server.overview.get()

  now = @loaded else return

  <main class="flow">
    <header class="banner">
      <FairHeading status={status}/>
      <StageButton
        status={status}
        is_ready={assigned(now) > 0}
        closing_warning={closing_warning(now)}
      />
      if status.stage is :closed {
        <a class="button primary" href="/results"><Icon name={icons.award}/>"See the results"</a>
      }
    </header>
    <Figures now={now}/>
    <LookalikeWarning visited={now.lookalikes}/>
    if status.stage is not :closed { <NextSteps now={now}/> }
    <div class="columns">
      if not now.projects.is_empty() { <Hall listed={now.projects} settings={now.settings}/> }
      if not now.judges.is_empty() { <JudgeProgress judges={now.judges}/> }
    </div>
  </main>
}

fn assigned(now: Overview) -> Int { now.projects.sum(project => project.assigned) }
fn scored(now: Overview) -> Int { now.projects.sum(project => project.scored) }

fn rankable(now: Overview) -> Int {
  now.projects.count(project => project.scored >= now.settings.minimum)
}

fn closing_warning(now: Overview) -> Text {
  unscored = (assigned(now) - scored(now)).with_noun("visit is", "visits are")
  unranked = now.projects.size - rankable(now)
  progress: Text = if assigned(now) == scored(now) {
    "Every visit is scored."
  } else {
    "{unscored} still unscored."
  }

  if unranked == 0 { return "{progress} Every project will be ranked." }
  "{progress} {unranked.with_noun("project is", "projects are")} under the minimum, and won't be ranked."
}

view Figures(now: Overview) {
  <dl class="stats">
    <div><dt>"Projects"</dt><dd>"{now.projects.size}"</dd></div>
    <div><dt>"Judges here"</dt><dd>"{now.judges.count(judge => not judge.is_away)}"</dd></div>
    <div><dt>"Visits scored"</dt><dd>"{scored(now)} of {assigned(now)}"</dd></div>
    <div><dt>"Ready to rank"</dt><dd>"{rankable(now)} of {now.projects.size}"</dd></div>
  </dl>
}

table Coverage | label: Str {
  unseen       | "No scores"
  begun        | "Under the minimum"
  enough       | "Can be ranked"
  complete     | "Fully judged"
}

fn coverage(project: ProjectRow, settings: Settings) -> Coverage {
  if project.scored == 0 { return :unseen }
  if project.scored < settings.minimum { return :begun }
  if project.scored < max(project.assigned, settings.visits_each) { :enough } else { :complete }
}

// Each project has a tile, which fills as its scores come in.
view Hall(listed: List<ProjectRow>, settings: Settings) {
  <section class="wide">
    <h2>"The hall"</h2>
    <div class="hall">
      for project in listed {
        tip = "{project.entry.title}: {project.scored} of {project.assigned} scored"
        <a
          class="tile {coverage(project, settings).name}"
          href="/projects/{project.id}"
          aria-label="{project.number}. {tip}"
          data-tip={tip}
        >
          <b>"{project.number}"</b><small>"{project.scored}/{project.assigned}"</small>
        </a>
      }
    </div>
    <div class="row legend muted">
      for kind in Coverage.all {
        <small><span class="swatch {kind.name}"></span>{kind.label}</small>
      }
    </div>
    <tooltips.Tooltips/>
  </section>
}

view JudgeProgress(judges: List<JudgeRow>) {
  <section>
    <h2>"The panel"</h2>
    <ul class="list panel">
      for judge in judges {
        <li>
          <div>
            {judge.name} if judge.is_away { <small>"Away"</small> }
          </div>
          <Progress done={judge.scored} total={judge.assigned}/>
        </li>
      }
    </ul>
  </section>
}
