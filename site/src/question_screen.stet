// One question, and the three buttons. They're the same size, never move, and get the same
// response, so that none of them looks like the right answer. Nothing is timed, and nothing moves
// on by itself.
import icons { Icon }
import router
import time { Date }
import ../../share/opinions { Opinion }
import ../../src/questions { Question }
import ../../src/reasons { ReasonCard }
import ./calendar
import ./child_layout { ChildLayout }
import ./due_questions { is_due }
import ./last_press { PressStatus }
import ./open_question { OpenQuestion }
import ./opinion_views { OpinionIcon }
import ./picture { Picture }
import ./reason_buttons { SavedAnswer, SayingWhy }
import ./reason_queue { reason_queue }
import ./voice

view OccasionScreen(activity: Text, day: Date) at "/me/about/{activity}/{day}" in OpenQuestion {
  live question = await Server.questions.one(activity, day)
  live left = await Server.questions.unanswered()
  live hour = await Server.questions.hour()
  live offered = await Server.reasons.offered()
  live waiting = @left.waiting.filter(it => is_due(it, calendar.today, @hour))
  live next = @waiting.first_where(other => other.activity.id != activity or other.day != day)

  <Asking question={@question} next={@next} offered={@offered} key="{activity} {day}"/>
}

view UnaskedScreen(activity: Text) at "/me/about/{activity}" in ChildLayout {
  live question = await Server.questions.one(activity, none)
  live offered = await Server.reasons.offered()

  <Asking question={@question} next={none} offered={@offered} key={activity}/>
}

pub fn address_of(question: Question) -> Href {
  id = question.activity.id
  if question.day is some(day) { "/me/about/{id}/{day}" } else { "/me/about/{id}" }
}

view Asking(question: Question, next: Question?, offered: List<ReasonCard?>) {
  var is_ready = false
  var saved: SavedAnswer? = none
  var explaining: SavedAnswer? = none  // the answer that they're saying why about
  live presses = last_press.presses()
  live queue = reason_queue(question.activity.id)
  live pressed = Server.questions.answer.pending_for(question)?.opinion
  live chosen = if @pressed is none { @saved?.opinion } else { @pressed }

  // The second half of a double tap on the last screen mustn't become an answer on this one.
  task get_ready {
    restart on @explaining

    await sleep(700ms)
    @is_ready = true
  }

  task read_aloud { voice.say(question.activity.name) }

  // An earlier press is still sent, but only the last decides what the child is told. With
  // `overlap`, Stet would take a button that's pressed a second time for a retry, and might not
  // send it.
  action choose(activity: Text, opinion: Opinion) {
    restart if running for activity

    outcome = await @presses.send(opinion.label, () => {
      id = await Server.questions.answer(question, opinion, today: calendar.local_today())
      @saved = SavedAnswer { id, opinion }
    })

    if outcome != :failed { voice.say(opinion.label) }
  }

  fn explain(answer: SavedAnswer?) {
    @is_ready = false
    @explaining = answer
  }

  fn go_on() {
    router.replace(if next is some(following) { address_of(following) } else { "/me" })
  }

  action pass_over() {
    skip if running

    outcome = await @presses.send("Skip", () => {
      if question.day is some(day) { await Server.questions.skip(question.activity.id, day) }
    })

    if outcome == :saved { go_on() }
  }

  <title>{question.activity.name}</title>
  <a class="button home" href="/me"><Icon name={icons.house}/>"Home"</a>
  if @explaining is some(answer) {
    <SayingWhy
      activity={question.activity}
      answer={answer}
      offered={offered}
      queue={@queue}
      is_ready={@is_ready}
      on.back={explain(none)}
    >
      <NextButton is_last={next is none} on.click={go_on()}/>
    </SayingWhy>
    return
  }
  <div class="subject">
    <Picture activity={question.activity}/>
    <div>
      if question.day is some(day) { <p class="day">{calendar.day_name(day)}</p> }
      <h1>{question.activity.name}</h1>
    </div>
  </div>
  <div class="answers" role="group" aria-label="What do you think?">
    for opinion in Opinion.all {
      <button
        class="plain answer {opinion.name}"
        aria-pressed={@chosen == opinion}
        disabled={not @is_ready}
        on.click={choose(question.activity.id, opinion)}
      >
        <OpinionIcon opinion={opinion}/>
        {opinion.label}
      </button>
    }
  </div>
  <footer>
    if @chosen is none {
      <button class="skip" disabled={not @is_ready} on.click={pass_over()}>"Skip"</button>
    } else if @saved is not none and not @presses.has_failed {
      // While a press is on its way, a reason would go to the answer before it.
      <button class="why" disabled={not @is_ready or choose.running} on.click={explain(@saved)}>
        <Icon name={icons.message_circle_more}/>"Say why"
      </button>
    }
    <PressStatus of={@presses}>
      if @saved is some(answer) { "You said: {answer.opinion.label}" }
    </PressStatus>
    if @saved is not none { <NextButton is_last={next is none} on.click={go_on()}/> }
  </footer>
}

view NextButton(is_last: Bool, ...button) {
  <button class="primary next" ...>
    if is_last { "Done" } else { "Next" }
    <Icon name={icons.arrow_right}/>
  </button>
}
