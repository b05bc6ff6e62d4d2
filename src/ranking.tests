fn tally(number: Int, raw: Points, adjusted: Points, scores: Int = 2) -> Tally {
  entry = Entry { title: "A project", students: "Mia", school: "Oak" }
  Tally { id: "{number}", number, entry, scores, raw, adjusted }
}

test "each ranking has its own places, and a tie shares one" {
  ranked = rank([tally(1, 40.0, 30.0), tally(2, 20.0, 35.0), tally(3, 30.0, 35.0)], Settings {})
  expect ranked.map(it => (it.project.number, it.raw.place, it.adjusted.place))
    == [(2, 3, 1), (3, 2, 1), (1, 1, 3)]
  expect ranked.map(it => it.adjusted.close_call?.rival_number) == [some(3), some(2), none]
  expect ranked.all(it => it.raw.close_call is none)
}

test "a place is close at the margin and not past it, and names its nearest rival" {
  scores: [Points] = [40.0, 39.75, 39.65, 39.39]
  ranked = rank(List.filled_by(4, i => tally(i + 1, 30.0, scores[i])), Settings { margin: 0.25 })
  expect ranked.map(it => it.adjusted.close_call) == [
    some(CloseCall { rival_number: 2, lead: 0.25 }),
    some(CloseCall { rival_number: 3, lead: 0.10 }),
    some(CloseCall { rival_number: 2, lead: -0.10 }),
    none,
  ]
}

test "a project under the minimum takes no place, and makes no other close" {
  ranked = rank([tally(1, 40.1, 40.1, scores: 1), tally(2, 40.0, 40.0)], Settings { minimum: 2 })
  expect ranked.map(it => it.project.number) == [2]
  expect ranked[0].adjusted == Placing { place: 1, close_call: none }
  expect rank([], Settings {}).is_empty()
}

test "with no margin only a tie is close, and a project that's alone never is" {
  tallies = [tally(1, 40.0, 40.0), tally(2, 40.0, 39.99), tally(3, 39.99, 39.99)]
  ranked = rank(tallies, Settings { margin: 0 })
  expect ranked.map(it => it.raw.close_call?.rival_number) == [some(2), some(1), none]
  expect ranked.map(it => it.adjusted.close_call?.rival_number) == [none, some(3), some(2)]

  alone = rank(tallies[..1], Settings { margin: 10 })
  expect alone[0].raw.close_call is none and alone[0].adjusted.close_call is none
}
