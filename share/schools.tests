// Every way to write the text as these names, one after another.
fn ways_to_write(text: Str, names: [Text]) -> List<List<Text>> {
  if text.is_empty() { return [[]] }
  var ways = List<List<Text>>()
  for name in names {
    rest = text.strip_prefix(name) else continue
    for way in ways_to_write(rest, names) { ways.push(way + [name]) }
  }

  ways
}

test "a judge is kept from a school just if it's one of their names, or two different ones make it" {
  // Neither a second spelling of a name nor a name with no letters is a different one.
  known: List<School> = ["1", "2", "11", "12", "111", "1.", "-"]
  for chosen in 0..(1 << known.size) {
    names = known.filter(name => ((chosen >> (known.find(name) else 0)) & 1) == 1)
    plain = names.filter(name => name != "-").map(name => name.replace(".", ""))
    var numbers: List<Text> = [""]
    for _ in 0..6 {
      numbers = numbers.flat_map(number => ["{number}1", "{number}2"])
      for school in numbers {
        expect is_among(school, names)
          == ways_to_write(school, plain).any(way => way.size == 1 or Set.of(way).size >= 2)
      }
    }
  }
}
