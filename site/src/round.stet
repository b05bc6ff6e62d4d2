// A judge's first screen, which lists their visits.
import icons { Icon }
import ../../share/hours { clock }
import ../../share/rubric { top_total }
import ../../src/fair { Status }
import ../../src/judging { MyVisit, Round }
import ./stage_controls { FairHeading }

pub view MyRound(round: Round, status: Status) {
  live waiting = round.visits
    .filter(visit => visit.card is none)
    .sorted_by(visit => (visit.time is none, visit.time else 0))
  live scored = round.visits.filter(visit => visit.card is not none)

  <main class="flow medium">
    <div class="banner stack">
      <FairHeading status={status}/>
      if not round.visits.is_empty() {
        <label>
          "You've scored {@scored.size} of {round.visits.size.with_noun("project", "projects")}"
          <progress max={round.visits.size} value={@scored.size}></progress>
        </label>
      }
      <p>{guidance(round, status)}</p>
    </div>
    <VisitList
      heading={if status.stage is :closed { "Not scored" } else { "To visit" }}
      visits={@waiting}
      shows_times={round.has_timetable}
      class="waiting"
    />
    <VisitList heading="Scored" visits={@scored} class="scored"/>
  </main>
}

fn guidance(round: Round, status: Status) -> Literal {
  if round.seat is :volunteer {
    return "Thanks for volunteering. Your projects will be here once the coordinator adds you to the panel."
  }

  if status.stage is :closed { return "Thank you for judging." }
  if round.seat is :away {
    return "You're marked as away. Tell the coordinator when you're back."
  }

  if round.visits.is_empty() { return "You haven't been dealt any projects yet." }
  if status.stage is :setup { return "You can score these as soon as judging opens." }
  if round.visits.all(visit => visit.card is not none) {
    return "That's all of them. You can change a score until judging closes."
  }

  "Mark by your own standard, and keep it steady. No other judge sees your scores."
}

view VisitList(heading: Str, visits: List<MyVisit>, shows_times: Bool = false, ...ul) {
  if visits.is_empty() { return }

  <div class="stack visit-list">
    <h2>{heading}</h2>
    <ul ...>
      for visit in visits {
        <li><VisitLink visit={visit} shows_time={shows_times}/></li>
      }
    </ul>
  </div>
}

view VisitLink(visit: MyVisit, shows_time: Bool) {
  <a class="titled" href="/visits/{visit.project_id}">
    <span class="table-number">"{visit.number}"</span>
    <div><strong>{visit.entry.title}</strong><small>{visit.entry.students}</small></div>
    if shows_time {
      if visit.time is some(time) {
        <b class="time">{clock(time)}</b>
      } else {
        <span class="time muted">"No time yet"</span>
      }
    }
    if visit.card is some(card) {
      <span class="total"><b>"{card.total()}"</b>" / {top_total}"</span>
    } else {
      <Icon name={icons.chevron_right}/>
    }
  </a>
}
