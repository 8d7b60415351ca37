// One question, and the three buttons. They're the same size, never move, and get the same
// response, so that none of them looks like the right answer. Nothing is timed, and nothing moves
// on by itself.
import icons { Icon }
import router
import time { Date }
import ../../share/opinions { Opinion }
import ../../src/questions { Question }
import ../../src/reasons { ReasonCard }
import ./answer_sender { SavedAnswer, answer_sender }
import ./calendar
import ./child_layout { ChildLayout }
import ./double_tap { double_tap_guard }
import ./last_press { PressStatus }
import ./open_question { OpenQuestion }
import ./opinion_views { OpinionIcon }
import ./picture { Picture }
import ./reason_buttons { SayingWhy }
import ./reason_queue { reason_queue }
import ./voice

view OccasionScreen(activity: Text, day: Date) at "/me/about/{activity}/{day}" in OpenQuestion {
  live question = await Server.questions.one(activity, day)
  live offered = await Server.reasons.offered()

  <Asking question={@question} next={open_question.next} offered={@offered} key="{activity} {day}"/>
}

view UnaskedScreen(activity: Text) at "/me/about/{activity}" in ChildLayout {
  live question = await Server.questions.one(activity, none)
  live offered = await Server.reasons.offered()

  <Asking question={@question} next={none} offered={@offered} key={activity}/>
}

pub fn address_of(question: Question) -> Href {
  id = question.activity.id
  if question.day is some(day) { "/me/about/{id}/{day}" } else { "/me/about/{id}" }
}

// Switches between the three buttons and Say why. What has been pressed is kept here, so that it
// outlasts a switch.
view Asking(question: Question, next: Question?, offered: List<ReasonCard?>) {
  live answers = answer_sender(question, on.skipped: go_on())
  live queue = reason_queue(question.activity.id)
  var explaining: SavedAnswer? = none  // the answer that they're saying why about

  task read_aloud { voice.say(question.activity.name) }

  fn go_on() {
    router.replace(if next is some(following) { address_of(following) } else { "/me" })
  }

  <title>{question.activity.name}</title>
  <a class="button home" href="/me"><Icon name={icons.house}/>"Home"</a>
  if @explaining is some(answer) {
    <SayingWhy
      activity={question.activity}
      answer={answer}
      offered={offered}
      queue={@queue}
      on.back={@explaining = none}
    >
      <NextButton is_last={next is none} on.click={go_on()}/>
    </SayingWhy>
  } else {
    <ThreeButtons question={question} answers={@answers} on.say_why={@explaining = @answers.saved}>
      <NextButton is_last={next is none} on.click={go_on()}/>
    </ThreeButtons>
  }
}

// Its children are the button that goes on.
view ThreeButtons(question: Question, answers: answer_sender, children: view(), on.say_why) {
  live guard = double_tap_guard()

  <div class="subject">
    <Picture activity={question.activity}/>
    <div>
      if question.day is some(day) { <p class="day">{calendar.day_name(day)}</p> }
      <h1>{question.activity.name}</h1>
    </div>
  </div>
  <div class="answers" role="group" aria-label="What do you think?">
    for opinion in Opinion.all {
      <button
        class="plain answer {opinion.name}"
        aria-pressed={answers.chosen == opinion}
        disabled={not @guard.is_ready}
        on.click={answers.choose(opinion)}
      >
        <OpinionIcon opinion={opinion}/>
        {opinion.label}
      </button>
    }
  </div>
  <footer>
    if answers.chosen is none {
      <button class="skip" disabled={not @guard.is_ready} on.click={answers.pass_over()}>
        "Skip"
      </button>
    } else if answers.saved is not none and not answers.presses.has_failed {
      // While a press is on its way, a reason would go to the answer before it.
      <button
        class="why"
        disabled={not @guard.is_ready or answers.is_sending}
        on.click={on.say_why()}
      >
        <Icon name={icons.message_circle_more}/>"Say why"
      </button>
    }
    <PressStatus of={answers.presses}>
      if answers.saved is some(answer) { "You said: {answer.opinion.label}" }
    </PressStatus>
    if answers.saved is not none { children() }
  </footer>
}

view NextButton(is_last: Bool, ...button) {
  <button class="primary next" ...>
    if is_last { "Done" } else { "Next" }
    <Icon name={icons.arrow_right}/>
  </button>
}
