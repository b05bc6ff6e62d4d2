// The changes that could sway a result, and were made after the standings were known.
import ../share/entries { Category, Title }
import ../share/settings { Minimum }

// Names and titles are copied, so that a line reads the same whatever is edited or removed later.
pub data Amendment { coordinator: Text, change: Change }

pub type Change =
  | struck_out(number: Int, title: Title, judge: Text)
  | removed(number: Int, title: Title)
  | moved(number: Int, title: Title, from: Category, to: Category)
  | minimum(from: Minimum, to: Minimum)
