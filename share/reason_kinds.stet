// Why the child answered as they did.

// The reasons that every family has, in the order of their buttons.
pub table Standard | label: Str       | emoji: Str {
  fun              | "Fun"            | "😄"
  tasty            | "Tasty"          | "😋"
  calm             | "Calm"           | "😌"
  too_loud         | "Too loud"       | "🔊"
  too_busy         | "Too busy"       | "👥"
  tasted_bad       | "Tasted bad"     | "🤢"
  scary            | "Scary"          | "😨"
  it_hurt          | "It hurt"        | "🤕"
  something_else   | "Something else" | "💭"
}

// Whether pressing it warns the parents.
pub fn Standard.is_alarm(self) -> Bool { self is :it_hurt | :scary }

// A family's own reason goes by its id.
pub type Reason = standard(Standard) | own(Text)

// Where a family's own reasons go, after the standard ones.
pub type Place = Int where 0 <= it <= 2

pub const places: List<Place> = [0, 1, 2]
