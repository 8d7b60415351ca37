// Saying why, which takes the three buttons' place once an answer is saved. As with those, the
// reasons are the same size, never move, and get the same response.
import icons { Icon }
import ../../src/activities { Card }
import ../../src/reasons { ReasonCard }
import ./answer_sender { SavedAnswer }
import ./double_tap { double_tap_guard }
import ./last_press { PressStatus }
import ./opinion_views { OpinionBadge }
import ./picture { Picture }
import ./reason_queue { PressedReason, reason_queue }
import ./reason_views { ReasonPicture }
import ./voice

// Its children are the button that goes on.
pub view SayingWhy(
  activity: Card,
  answer: SavedAnswer,
  offered: List<ReasonCard?>,
  queue: reason_queue,
  children: view(),
  on.back,
) {
  // These don't follow a parent's changes, so that none goes or is swapped under the child's
  // finger.
  var places = offered
  live guard = double_tap_guard()
  live earlier = Server.reasons.current(answer.id, activity.id)
  live latest = if queue.on_its_way is none { queue.saved } else { queue.on_its_way }
  live chosen = if @latest?.answer == answer.id { @latest?.card } else { @earlier else none }

  task read_aloud { voice.say("Why?") }

  <div class="subject">
    <Picture activity={activity}/>
    <div>
      <h1 tabindex="-1" autofocus>{activity.name}</h1><OpinionBadge opinion={answer.opinion}/>
    </div>
  </div>
  <div class="reasons" role="group" aria-label="Why?">
    for i, place in @places key i {
      if place is some(card) {
        <button
          class="plain reason-button"
          aria-pressed={@chosen?.reason == card.reason}
          disabled={not @guard.is_ready}
          on.click={queue.give(PressedReason { answer: answer.id, card })}
        >
          <ReasonPicture reason={card}/>
          <span class="words">{card.words}</span>
        </button>
      } else {
        <div></div>
      }
    }
  </div>
  <footer>
    <button class="back" disabled={not @guard.is_ready} on.click={on.back()}>
      <Icon name={icons.arrow_left}/>"Back"
    </button>
    <PressStatus of={queue.presses}>
      if queue.saved is some(last) { "You said: {last.card.words}" }
    </PressStatus>
    children()
  </footer>
}
