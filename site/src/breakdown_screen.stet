// How one project's result was arrived at, judge by judge.
import extra/data_table
import ../../share/rubric { Criterion }
import ../../src/projects
import ../../src/ranking { Tally }
import ../../src/results { CardRow }
import ./layout { Shell }
import ./parts { BackLink, ProjectHeading }
import ./wording { signed }

view BreakdownScreen(id: Text) at "/results/{id}" in Shell {
  live project = await Server.projects.get(id)
  live found = await Server.results.breakdown(id)

  <title>{@project.entry.title}</title>
  <main class="flow">
    <BackLink href="/results" label="All results"/>
    <header>
      <ProjectHeading number={@project.number} entry={@project.entry}/>
      <a class="button" href="/projects/{id}">"Its visits"</a>
    </header>
    if @found is none {
      <p class="empty">"Scores stay sealed until judging is closed."</p>
    } else if @found is some(shown) and shown.tally is some(tally) {
      <Averages tally={tally}/>
      <Scorecards cards={shown.cards}/>
      <Notes cards={shown.cards.filter(row => not row.card.note.is_blank())}/>
    } else {
      <p class="empty">"No judge scored this project."</p>
    }
  </main>
}

view Averages(tally: Tally) {
  <dl class="stats">
    <div><dt>"Raw average"</dt><dd>"{tally.raw}"</dd></div>
    <div><dt>"Correction for its judges"</dt><dd>{signed(tally.adjusted - tally.raw)}</dd></div>
    <div><dt>"Adjusted score"</dt><dd>"{tally.adjusted}"</dd></div>
  </dl>
}

view Scorecards(cards: List<CardRow>) {
  live columns = [data_table.column("judge", "Judge")]
    + Criterion.all.map(it => data_table.column("card.{it.name}", it.label, sortable: false))
    + [
      data_table.column("total", "Total"),
      data_table.column("correction", "Correction"),
      data_table.column("adjusted", "Adjusted"),
    ]
  live table = data_table.table(cards, row => row.judge_id, @columns, is_paged: false)

  <data_table.Table table={@table} label="Scorecards">
    view cell(row, field) {
      match field {
        "correction" => "{signed(row.correction)}"
        "adjusted" => <b>"{row.adjusted}"</b>
        else => "{@table.cell_text(row, field)}"
      }
    }
  </data_table.Table>
}

view Notes(cards: List<CardRow>) {
  if cards.is_empty() { return }

  <section>
    <h2>"Judges' notes"</h2>
    <ul class="list">
      for row in cards {
        <li><div><p class="note">{row.card.note}</p><small>{row.judge}</small></div></li>
      }
    </ul>
  </section>
}
