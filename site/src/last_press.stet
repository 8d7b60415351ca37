// What became of the child's last press, be it an answer, a reason or a skip. All that their
// screens say about saving comes from here, so a newer press ends every message about an older one.
//
// There are three places for it: `PressStatus` beside the buttons, `news` at the top of the screen,
// and Stet's own notices, which `handling_of` rewords or ends.
import calls { CallError }
import notices { Notice }

// An `overdue` press is still on its way. One that's `in_doubt` has ended, and may have been saved.
type Fate = on_its_way | overdue | saved | saved_late | lost | in_doubt | refused

data Press { number: Int, label: Text, fate: Fate = :on_its_way, is_dismissed: Bool = false }

var last: Press? = none

// The number of the press whose buttons are on the screen.
var at_buttons: Int? = none

// ## Following a press

// A press is `overtaken` if it was saved, but the child has made another since.
pub type Outcome = saved | overtaken | failed

// Each set of buttons has one of these, and sends every press through it.
pub helper presses() {
  pub var number: Int? = none  // the last press of these buttons
  pub live has_failed = fate_of(@number) is some(:lost | :in_doubt | :refused)

  // Makes this the last press, and notes how `save` ends. A refusal is passed on, so that Stet
  // shows its reason as well.
  pub fn send(label: Str, save: fn() fails CallError) -> Outcome {
    this = (@last?.number else 0) + 1
    @last = Press { number: this, label }
    @number = this
    await save() catch error {
      set_fate(this, fate_after(error))
      if fate_of(this) == :refused { fail error }
      return :failed
    }

    set_fate(this, if fate_of(this) == :overdue { :saved_late } else { :saved })
    if fate_of(this) is none { :overtaken } else { :saved }
  }
}

fn fate_after(error: CallError) -> Fate {
  match error.kind {
    :unreachable => :lost
    :uncertain => :in_doubt
    else => :refused
  }
}

// Any press but the last has none, and can't be given one.
fn fate_of(number: Int?) -> Fate? {
  if @last?.number == number { @last?.fate } else { none }
}

fn set_fate(number: Int, fate: Fate) {
  if edit @last is some(press) and press.number == number {
    press.fate = fate
    press.is_dismissed = false
  }
}

// Stet has given up by now on a press that never arrived. It waits for news of one that may have.
task notice_delay {
  restart on @last?.number

  number = @last?.number else return
  await sleep(35s)
  if fate_of(number) == :on_its_way { set_fate(number, :overdue) }
}

// ## Beside the buttons

// Its children say what was saved.
pub view PressStatus(of: presses, children: view()) {
  task show_it_here {
    restart on of.number

    number = of.number
    @at_buttons = number
    _leaving = on_exit(() => if @at_buttons == number { @at_buttons = none })
    await until false
  }

  <p role="status">
    // This can't say "again", which is the name of a button.
    if of.has_failed {
      "That didn't save. Press “{@last?.label else ""}”."
    } else if fate_of(of.number) is some(:saved | :saved_late) {
      children()
    }
  </p>
}

// ## At the top of any of the child's screens

const didnt_save = "An earlier press didn't save."
const may_not_have_saved = "A press may not have saved."

pub data News { words: Text, is_good: Bool = false }

pub live news: News? = if @last is some(press) and not press.is_dismissed {
  news_of(press.fate, has_left: @at_buttons != press.number)
} else {
  none
}

fn news_of(fate: Fate, has_left: Bool = false) -> News? {
  match fate {
    :saved_late => News { words: "That saved.", is_good: true }
    :overdue => News { words: may_not_have_saved }
    :in_doubt if has_left => News { words: may_not_have_saved }
    :lost | :refused if has_left => News { words: didnt_save }
    else => none
  }
}

pub fn dismiss_news() {
  if edit @last is some(press) { press.is_dismissed = true }
}

// ## Stet's notices

pub type Handling = offer_reload(Text) | show(Text) | end

// Stet's notices don't say which press they're about, and can outlast newer ones. So one about
// saving is only shown while it fits the last press, and `news` doesn't cover it. Until the first
// press, it can only be about the page before this one.
pub fn handling_of(notice: Notice) -> Handling {
  if notice.choices.any(it => it.choice == :reload) {
    return :offer_reload("This page needs to reload.")
  }

  match (notice.kind, @last?.fate) {
    (:out_of_date | :saved_but_out_of_date, _) => :show("No connection.")
    (:waiting, none | some(:on_its_way | :overdue)) => :show("Still saving.")
    (:unreachable, none) => :show(didnt_save)
    (:uncertain | :unsaved_work, none) => :show(may_not_have_saved)
    (:waiting | :unreachable | :uncertain | :unsaved_work | :saved, _) => :end
    (:invalid | :forbidden | :not_found | :failed, some(fate)) if fate != :refused => :end
    else => :show(fit_for_the_child(notice.text))
  }
}

// Stet's own words often say "try again", and Again is one of the child's answers.
pub fn fit_for_the_child(message: Str) -> Text {
  if message.lower_ascii().contains("again") { "That didn't work." } else { message }
}
