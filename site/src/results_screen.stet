// The rankings of a closed fair.
import browser
import icons { Icon }
import ../../share/rubric { top_total }
import ../../src/ranking { Standing }
import ../../src/results { Results }
import ./caveats
import ./charts { LeanChart, MovesChart }
import ./layout { Shell }
import ./parts { ProjectLink }
import ./ranking_table { RankingTable }
import ./results_sheet
import ./wording { closeness, ordinal }

view ResultsScreen(edit category: Text = "") at "/results" in Shell {
  live found = await Server.results.get(@category)

  <title>"Results"</title>
  <main class="flow">
    if @found is some(shown) {
      <header>
        <hgroup><h1>"Results"</h1><p>{shown.settings.name}</p></hgroup>
        if not shown.categories.is_empty() {
          <select class="category" aria-label="Category" value={edit @category}>
            <option value="">"The whole fair"</option>
            for name in shown.categories { <option value={name}>{name}</option> }
          </select>
        }
        <TakeAway shown={shown} category={@category}/>
      </header>
      for warning in caveats.about_links(shown) { <p class="alert warning">{warning}</p> }
      <Reopening shown={shown}/>
      <Rankings shown={shown}/>
      if not shown.unranked.is_empty() { <Unranked shown={shown}/> }
      if not shown.ranked.is_empty() {
        <div class="columns">
          <LeanChart judges={shown.judges}/><MovesChart ranked={shown.ranked}/>
        </div>
      }
    } else {
      <h1>"Results"</h1>
      <div class="empty">
        <Icon name={icons.lock}/>
        <p>"Scores stay sealed, even from you, until judging is closed."</p>
        <a href="/">"Go to the overview"</a>
      </div>
    }
  </main>
}

view TakeAway(shown: Results, category: Str) {
  live file_name = "{if category.is_empty() { "All" } else { category }} results.csv"

  <div class="row screen-only">
    <button on.click={Files.download(File([results_sheet.write(shown)], @file_name))}>
      <Icon name={icons.download}/>"Download"
    </button>
    <button on.click={Window.print()}><Icon name={icons.printer}/>"Print"</button>
  </div>
}

view Reopening(shown: Results) {
  notice = caveats.reopening(shown) else return

  <div class="alert warning reopened">
    <p>{notice}</p>
    if not shown.amendments.is_empty() {
      <ol>
        for i, amendment in shown.amendments key i { <li>{caveats.describe(amendment)}</li> }
      </ol>
    }
  </div>
}

view Rankings(shown: Results) {
  if shown.ranked.is_empty() {
    <p class="empty">"No project has enough scores to be ranked."</p>
    return
  }

  <ol class="podium" aria-label="Top places">
    for standing in shown.ranked.filter(it => it.adjusted.place <= 3) key standing.project.id {
      <Winner standing={standing}/>
    }
  </ol>
  <section>
    <hgroup>
      <h2>"Adjusted and raw rankings"</h2>
      <p>
        "Scores are averages out of {top_total}. A place is close if another project is within {shown.settings.margin} of it. To settle one, reopen judging and send a judge to both."
      </p>
    </hgroup>
    <RankingTable ranked={shown.ranked}/>
  </section>
}

view Winner(standing: Standing) {
  live project = standing.project

  <li class="stack place-{standing.adjusted.place}">
    <div class="row">
      <span class="ribbon"><Icon name={icons.award}/>{ordinal(standing.adjusted.place)}</span>
      <b class="end number">"{@project.adjusted}"</b>
    </div>
    <a href="/results/{@project.id}">{@project.entry.title}</a>
    <small class="muted">
      "Project {@project.number} · {@project.entry.students} · {@project.entry.school}"
    </small>
    if standing.adjusted.close_call is some(call) {
      <span class="badge warning">"Close: {closeness(call)}"</span>
    }
  </li>
}

view Unranked(shown: Results) {
  <section class="unranked">
    <hgroup>
      <h2>"Not ranked"</h2>
      <p>"A project needs at least {shown.settings.minimum.with_noun("score", "scores")}."</p>
    </hgroup>
    <ul class="list">
      for project in shown.unranked {
        <li>
          <ProjectLink number={project.number} entry={project.entry} href="/results/{project.id}"/>
          <span class="badge danger">{project.scored.with_noun("score", "scores")}</span>
        </li>
      }
    </ul>
  </section>
}
