// Sends the reasons that the child presses on one question, one at a time and in order. An It hurt
// or a Scary stays in the queue until it's known to be saved, so no later reason can pass it.
import ../../src/reasons { ReasonCard }
import ./last_press
import ./voice

pub data PressedReason { answer: Text, card: ReasonCard }

fn PressedReason.is_alarm(self) -> Bool { @card.reason is :standard(it) and it.is_alarm() }

pub helper reason_queue(activity: Text) {
  var queue: List<PressedReason> = []
  pub var press: Int? = none
  pub var on_its_way: PressedReason? = none
  pub var saved: PressedReason? = none

  pub action give(pressed: PressedReason) {
    restart if running

    number = last_press.begin(pressed.card.words)
    @press = number
    @on_its_way = pressed
    if @queue.last() != pressed { @queue.push(pressed) }

    // The first may have been sent before, and saved with no reply. But then nothing has followed
    // it, and the server adds nothing for the same reason twice running.
    while not @queue.is_empty() {
      first = copy @queue[0]
      if not first.is_alarm() { _ = @queue.remove(0) }
      await Server.reasons.give(first.answer, activity, first.card.reason) catch error {
        @queue.retain(it => it.is_alarm())
        @on_its_way = none
        return last_press.note_failed(number, error)
      }

      if first.is_alarm() { _ = @queue.remove(0) }
      @saved = first
    }

    @on_its_way = none
    last_press.note_saved(number)
    voice.say(pressed.card.words)
  }
}
