// A fair goes through these in order, and a closed one can be reopened.
pub table Stage | label: Str {
  setup         | "Setting up"
  judging       | "Judging is open"
  closed        | "Judging is closed"
}
