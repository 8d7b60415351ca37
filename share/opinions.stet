// What the child can say, in the order of their buttons. Skipping isn't one of these.
pub table Opinion | label: Str {
  again           | "Again"
  not_sure        | "Not sure"
  no_more         | "No more"
}

pub data Tally { again: Size, not_sure: Size, no_more: Size }

pub fn Tally.new(given: [Opinion]) -> Tally {
  Tally {
    again: given.count(it => it == :again),
    not_sure: given.count(it => it == :not_sure),
    no_more: given.count(it => it == :no_more),
  }
}

pub fn Tally.total(self) -> Int { @again + @not_sure + @no_more }

pub fn Tally.count(self, opinion: Opinion) -> Int {
  match opinion {
    :again => @again
    :not_sure => @not_sure
    :no_more => @no_more
  }
}
