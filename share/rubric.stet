// What a judge marks a project on.

pub const top_mark = 10
pub const top_total = 50

pub type Mark = Int where 1 <= it <= top_mark, "Choose a mark from 1 to 10."
pub type Total = Int where 0 <= it <= top_total
pub type Note = Text where it.char_count() <= 2_000, "Keep the note to 2,000 characters."

pub table Criterion | label: Str     | prompt: Str {
  question          | "Question"     | "Is there a clear question or problem that can be tested?"
  method            | "Method"       | "Was it a fair test, with controls and enough trials?"
  analysis          | "Analysis"     | "Do the conclusions follow from the data?"
  creativity        | "Creativity"   | "Is the idea or the approach the students' own?"
  presentation      | "Presentation" | "Can they explain what they did, and why it matters?"
}

// One judge's marks for one project.
pub data Scorecard {
  question: Mark,
  method: Mark,
  analysis: Mark,
  creativity: Mark,
  presentation: Mark,
  note: Note = "",
}

pub fn Scorecard.total(self) -> Total {
  @question + @method + @analysis + @creativity + @presentation
}
