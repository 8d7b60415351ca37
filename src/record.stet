// What a Viewer can read of their family's record, apart from the child's answers and reasons.
part of access

pub fn Viewer.activities(self, db: State) -> List<((Text, Text), Activity)> {
  db.activities.all().under(@family).to_list()
}

pub fn Viewer.activity(self, db: State, id: Str) -> Activity {
  db.activities.get((@family, id)) else fail calls.not_found("That activity has been removed.")
}

// Oldest first, including those that are put away.
pub fn Viewer.own_reasons(self, db: State) -> List<((Text, Text), OwnReason)> {
  db.own_reasons.all().under(@family).to_list()
}

pub fn Viewer.own_reason(self, db: State, id: Str) -> OwnReason {
  db.own_reasons.get((@family, id))
    else fail calls.not_found("That isn't one of this family's own reasons.")
}

// Oldest first.
pub fn Viewer.occasions(self, db: State) -> List<(OccasionKey, Occasion)> {
  all = db.occasions.all().under(@family).to_list()
  all.sorted_by(((key, occasion)) => (key.2, occasion.recorded_at))
}

pub fn Viewer.occasion(self, db: State, activity: Str, day: Date) -> Occasion {
  db.occasions.get((@family, activity, day))
    else fail calls.not_found("That's no longer in the diary.")
}

// The latest day that an activity has in the diary.
pub fn Viewer.last_done(self, db: State, activity: Str) -> Date? {
  claim every day: Date {
    if db.occasions.row((@family, activity, day)) is not none {
      result is some(last) and day <= last
    }
  }

  claim if result is some(last) { db.occasions.row((@family, activity, last)) is not none }

  db.occasions.all().under((@family, activity)).reversed().limit(1).keys().first()?.2
}

// Gives each with its adult's id. The child gets none, so that they aren't led.
pub fn Viewer.impressions(
  self,
  db: State,
  activity: Str,
  day: Date,
) -> List<(Text, SavedImpression)> {
  claim if @role == :child { result.is_empty() }

  if not @may(:see_record) { return [] }
  db.impressions.all().under((@family, activity, day)).map(row => (row.key().3, @open(row.value())))
}

// Their own, newest first, with their ids. Only parents have any.
pub fn Viewer.warnings(self, db: State) -> List<(Text, Warning)> {
  if not @may(:manage) { return [] }
  db.warnings.all()
    .under((@family, @id))
    .reversed()
    .to_list()
    .map(((key, row)) => (key.2, @open(row)))
}

fn Viewer.open<T: Copy + Owned>(self, row: Private<T>) -> T {
  row.read(@reader) else panic("a row is owned by the family in its key")
}
