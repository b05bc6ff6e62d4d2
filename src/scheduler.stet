// Fits visits into as few slots as there can be, which is as many as the busiest judge or project
// has visits. That's always enough, by Kőnig's theorem on coloring the edges of a bipartite graph.
import ./state { VisitKey }

// A project or a judge. Each can be in only one visit at a time.
type Party = project(Text) | judge(Text)

fn parties(visit: VisitKey) -> [Party; 2] { [:project(visit.0), :judge(visit.1)] }

pub fn slots_needed(visits: [VisitKey]) -> Int {
  var loads = Map<Party, Int>()
  for visit in visits {
    for party in parties(visit) { loads.get_or_insert(party, 0) += 1 }
  }

  loads.values().max() else 0
}

// Returns each visit's slot, counted from 0.
pub fn arrange(visits: [VisitKey]) -> List<Int> {
  var diary = Diary {}
  for visit in visits {
    [project, judge] = parties(visit)
    slot = diary.first_free(judge)
    diary.clear_slot(project, slot)
    diary.enter(visit, slot)
  }

  visits.map(visit => diary.slots.get(visit) else panic("each visit was entered"))
}

type Diary { slots: Map<VisitKey, Int> = Map(), visits: Map<(Party, Int), VisitKey> = Map() }

fn Diary.first_free(self, party: Party) -> Int {
  var slot = 0
  while @visits.has((party, slot)) { slot += 1 }
  slot
}

fn Diary.enter(edit self, visit: VisitKey, slot: Int) {
  @slots[visit] = slot
  for party in parties(visit) { @visits[(party, slot)] = visit }
}

// Moves the project's visit in this slot to one that it has spare. That visit's judge may be busy
// then, so their other visit moves the opposite way, and so on down the chain. The chain only comes
// to a judge by a visit in `wanted`, so a judge who was free then still is.
fn Diary.clear_slot(edit self, project: Party, wanted: Int) {
  spare = @first_free(project)
  var moved = List<(VisitKey, Int)>(), party = project, from = wanted, to = spare
  while @visits.get((party, from)) is some(found) {
    visit = copy found
    for each_party in parties(visit) { _ = @visits.swap_remove((each_party, from)) }
    party = if party is :project(_) { :judge(visit.1) } else { :project(visit.0) }
    moved.push((visit, to))
    (from, to) = (to, from)
  }

  for (visit, slot) in moved { @enter(visit, slot) }
}
