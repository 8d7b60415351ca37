// What an adult says about an occasion. It shares no type with the child's answers, so neither can
// be saved or counted as the other.

pub table Verdict | label: Str {
  went_well       | "Went well"
  so_so           | "So-so"
  went_badly      | "Went badly"
}

// What the adult saw, and went by.
pub table Sign  | label: Str {
  smiling       | "Smiling"
  laughing      | "Laughing"
  flapping      | "Flapping or rocking"
  humming       | "Humming"
  quiet         | "Quiet and still"
  running       | "Running around"
  joining_in    | "Joined in"
  ate_it_all    | "Ate it all"
  covering_ears | "Covering ears"
  moving_away   | "Moving away"
  crying        | "Crying"
}

pub type Note = Text where it.char_count() <= 500, "Keep the note to 500 characters."
pub type Signs = List<Sign> where it.size <= Sign.all.size, "Choose each sign once."

pub data Impression { verdict: Verdict, signs: Signs = [], note: Note = "" }
