// What became of the child's last press, be it an answer, a reason or a skip. All that their
// screens say about saving comes from here, so a newer press ends every message about an older one.
import calls { CallError }
import notices { Notice }

// An `overdue` press is still on its way. One that's `in_doubt` has ended, and may have been saved.
type Fate = on_its_way | overdue | saved | saved_late | lost | in_doubt | refused

data Press { number: Int, label: Text, fate: Fate = :on_its_way, is_dismissed: Bool = false }

var last: Press? = none

// The number of the press whose buttons are on the screen.
var at_buttons: Int? = none

// Returns the number that the press goes by from here on.
pub fn begin(label: Str) -> Int {
  number = (@last?.number else 0) + 1
  @last = Press { number, label }
  number
}

fn fate_of(number: Int?) -> Fate? {
  if @last?.number == number { @last?.fate } else { none }
}

pub fn is_last(number: Int) -> Bool { fate_of(number) is not none }

pub fn has_failed(number: Int?) -> Bool { fate_of(number) is some(:lost | :in_doubt | :refused) }

fn set_fate(number: Int, fate: Fate) {
  if edit @last is some(press) and press.number == number {
    press.fate = fate
    press.is_dismissed = false
  }
}

pub fn note_saved(number: Int) {
  set_fate(number, if fate_of(number) == :overdue { :saved_late } else { :saved })
}

// A refusal is passed on, so that Stet shows its reason as well.
pub fn note_failed(number: Int, error: CallError) {
  fate: Fate = match error.kind {
    :unreachable => :lost
    :uncertain => :in_doubt
    else => :refused
  }

  set_fate(number, fate)
  if fate == :refused and is_last(number) { fail error }
}

// Stet has given up by now on a press that never arrived. It waits for news of one that may have.
task notice_delay {
  restart on @last?.number

  number = @last?.number else return
  await sleep(35s)
  if fate_of(number) == :on_its_way { set_fate(number, :overdue) }
}

// The line beside a set of buttons, where `number` is the last press of those. Its children say
// what was saved.
pub view PressStatus(number: Int?, children: view()) {
  task show_it_here {
    restart on number

    @at_buttons = number
    _leaving = on_exit(() => if @at_buttons == number { @at_buttons = none })
    await until false
  }

  <p role="status">
    // This can't say "again", which is the name of a button.
    if has_failed(number) {
      "That didn't save. Press “{@last?.label else ""}”."
    } else if fate_of(number) is some(:saved | :saved_late) {
      children()
    }
  </p>
}

// What the top of the screen says, on any of the child's screens.
pub data News { words: Text, is_good: Bool = false }

pub live news: News? = if @last is some(press) and not press.is_dismissed {
  news_of(press.fate, has_left: @at_buttons != press.number)
} else {
  none
}

fn news_of(fate: Fate, has_left: Bool = false) -> News? {
  match fate {
    :saved_late => News { words: "That saved.", is_good: true }
    :overdue => News { words: "A press may not have saved." }
    :in_doubt if has_left => News { words: "A press may not have saved." }
    :lost | :refused if has_left => News { words: "An earlier press didn't save." }
    else => none
  }
}

pub fn dismiss_news() {
  if edit @last is some(press) { press.is_dismissed = true }
}

// Stet's notices don't say which press they're about, and can outlast newer ones. Until the first
// press, they can only be about the page before this one.
pub fn replaces(notice: Notice) -> Bool {
  fate = @last?.fate else return notice.kind is :saved
  match notice.kind {
    :saved | :unreachable | :uncertain | :unsaved_work => true
    :waiting => fate is not (:on_its_way | :overdue)
    :invalid | :forbidden | :not_found | :failed => fate != :refused
    else => false
  }
}
