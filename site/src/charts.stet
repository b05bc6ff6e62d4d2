// The two drawings that explain the results.
import ../../share/settings { Points }
import ../../src/ranking { Standing }
import ../../src/results { JudgeLean }
import ./wording { ordinal, signed }

// A lean that rests on fewer projects than this may be only a difference of taste.
const enough_shared = 3

// Each judge has a bar, which goes left of the middle if they're harsh and right if they're
// generous.
pub view LeanChart(judges: List<JudgeLean>) {
  // The scale is never under two points, so that slight leans look slight.
  live scale = max(judges.map(judge => judge.lean.abs()).max() else 0, 2.0)

  <section>
    <hgroup>
      <h2>"How each judge leans"</h2>
      <p>
        "Points above or below colleagues on shared projects. That's undone in the adjusted scores."
      </p>
    </hgroup>
    <div>
      <div class="lean axis muted" aria-hidden="true">
        <span></span>
        <div class="row"><small>"Harsh"</small><small class="end">"Generous"</small></div>
      </div>
      <ul class="leans">
        for judge in judges { <LeanBar judge={judge} scale={@scale}/> }
      </ul>
    </div>
  </section>
}

view LeanBar(judge: JudgeLean, scale: Points) {
  live shared = judge.shared.with_noun("shared project", "shared projects")

  <li class="lean">
    <div>
      <span class="name">{judge.name}</span>
      if judge.shared >= enough_shared {
        <small class="muted">{@shared}</small>
      } else {
        <small class="warning">"Unsure: {@shared}"</small>
      }
    </div>
    <div class="track">
      <div
        class={if judge.lean < 0 { "bar harsh" } else { "bar generous" }}
        style.width="{50 * judge.lean.abs().units / scale.units}%"
      ></div>
    </div>
    <b class="number">{signed(judge.lean)}</b>
  </li>
}

const places_drawn = 10

// A line joins each leading project's raw place, on the left, to its adjusted one.
pub view MovesChart(ranked: List<Standing>) {
  live leaders = ranked.filter(it => min(it.raw.place, it.adjusted.place) <= places_drawn)
  live raw_order = List.filled_by(@leaders.size, i => i).sorted_by(i => @leaders[i].raw.place)

  <section>
    <hgroup>
      <h2>"What the correction changed"</h2>
      <p>"Each project that's in the top {places_drawn}, before the correction or after it."</p>
    </hgroup>
    <div class="moves">
      <small class="muted">"Raw"</small><span></span><small class="muted">"Adjusted"</small>
      <div class="before">
        for i in @raw_order {
          <div class="rung muted">{ordinal(@leaders[i].raw.place)}</div>
        }
      </div>
      <div class="lines">
        <svg viewBox="0 0 100 {@leaders.size * 10}" preserveAspectRatio="none" aria-hidden="true">
          for from, to in @raw_order key to {
            (start, end) = (from * 10 + 5, to * 10 + 5)
            <path class={direction(@leaders[to])} d="M0 {start} C50 {start} 50 {end} 100 {end}"/>
          }
        </svg>
      </div>
      <div class="after">
        for standing in @leaders key standing.project.id {
          <div class="rung">
            <b>{ordinal(standing.adjusted.place)}</b>" {standing.project.entry.title}"
          </div>
        }
      </div>
    </div>
  </section>
}

fn direction(standing: Standing) -> Literal {
  if standing.adjusted.place < standing.raw.place { return "rose" }
  if standing.adjusted.place > standing.raw.place { "fell" } else { "stayed" }
}
