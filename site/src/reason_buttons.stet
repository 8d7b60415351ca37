// Saying why, which takes the three buttons' place once an answer is saved. As with those, the
// reasons are the same size, never move, and get the same response.
import icons { Icon }
import ../../share/opinions { Opinion }
import ../../src/activities { Card }
import ../../src/reasons { ReasonCard }
import ./last_press { PressStatus }
import ./opinion_views { OpinionBadge }
import ./picture { Picture }
import ./reason_views { ReasonPicture }
import ./voice

pub data SavedAnswer { id: Text, opinion: Opinion }

// Its children are the button that goes on.
pub view SayingWhy(
  activity: Card,
  answer: SavedAnswer,
  offered: List<ReasonCard?>,
  is_ready: Bool,
  children: view(),
  on.back,
) {
  // These don't follow a parent's changes, so that none goes or is swapped under the child's
  // finger.
  var places = offered
  var saved: ReasonCard? = none
  var press: Int? = none
  live earlier = Server.reasons.current(answer.id, activity.id)
  live pressed = Server.reasons.give.pending_for(answer.id)?.reason
  live chosen = @pressed else @saved?.reason else (@earlier else none)?.reason

  task read_aloud { voice.say("Why?") }

  // This treats an earlier press, and a failure, as the three buttons do.
  action choose(answer_id: Text, card: ReasonCard) {
    restart if running for answer_id

    number = last_press.begin(card.words)
    @press = number
    await Server.reasons.give(answer_id, activity.id, card.reason) catch error {
      return last_press.note_failed(number, error)
    }

    last_press.note_saved(number)
    @saved = card
    voice.say(card.words)
  }

  <div class="subject">
    <Picture activity={activity}/>
    <div>
      <h1 tabindex="-1" autofocus>{activity.name}</h1><OpinionBadge opinion={answer.opinion}/>
    </div>
  </div>
  <div class="reasons" role="group" aria-label="Why?">
    for i, place in @places key i {
      if place is some(card) {
        <button
          class="plain reason-button"
          aria-pressed={@chosen == card.reason}
          disabled={not is_ready}
          on.click={choose(answer.id, card)}
        >
          <ReasonPicture reason={card}/>
          <span class="words">{card.words}</span>
        </button>
      } else {
        <div></div>
      }
    }
  </div>
  <footer>
    <button class="back" disabled={not is_ready} on.click={on.back()}>
      <Icon name={icons.arrow_left}/>"Back"
    </button>
    <PressStatus number={@press}>
      if @saved is some(card) { "You said: {card.words}" }
    </PressStatus>
    children()
  </footer>
}
