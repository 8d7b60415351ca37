// Sends the reasons that the child presses on one question, one at a time and in order. An It hurt
// or a Scary stays in the queue until it's known to be saved, so no later reason can pass it.
import ../../src/reasons { ReasonCard }
import ./last_press
import ./voice

pub data PressedReason { answer: Text, card: ReasonCard }

fn PressedReason.is_alarm(self) -> Bool { @card.reason is :standard(it) and it.is_alarm() }

pub helper reason_queue(activity: Text) {
  var queue: List<PressedReason> = []
  pub live presses = last_press.presses()
  pub var on_its_way: PressedReason? = none
  pub var saved: PressedReason? = none

  pub action give(pressed: PressedReason) {
    restart if running

    @on_its_way = pressed
    if @queue.last() != pressed { @queue.push(pressed) }
    outcome = await @presses.send(pressed.card.words, () => save_all())
    if outcome != :failed { voice.say(pressed.card.words) }
  }

  // The first may have been sent before, and saved with no reply. But then nothing has followed it,
  // and the server adds nothing for the same reason twice running.
  fn save_all() {
    while not @queue.is_empty() {
      first = copy @queue[0]
      if not first.is_alarm() { _ = @queue.remove(0) }
      await Server.reasons.give(first.answer, activity, first.card.reason) catch error {
        @queue.retain(it => it.is_alarm())
        @on_its_way = none
        fail error
      }

      if first.is_alarm() { _ = @queue.remove(0) }
      @saved = first
    }

    @on_its_way = none
  }
}
