// Sends what the child presses on one question, be it one of the three buttons or Skip.
import ../../share/opinions { Opinion }
import ../../src/questions { Question }
import ./calendar
import ./last_press
import ./voice

pub data SavedAnswer { id: Text, opinion: Opinion }

pub helper answer_sender(question: Question, on.skipped) {
  pub live presses = last_press.presses()
  pub var saved: SavedAnswer? = none
  live on_its_way = Server.questions.answer.pending_for(question)?.opinion
  pub live chosen = if @on_its_way is none { @saved?.opinion } else { @on_its_way }
  pub live is_sending = send_answer.running

  pub fn choose(opinion: Opinion) { send_answer(question.activity.id, opinion) }

  // An earlier press is still sent, but only the last decides what the child is told. With
  // `overlap`, Stet would take a button that's pressed a second time for a retry, and might not
  // send it.
  action send_answer(activity: Text, opinion: Opinion) {
    restart if running for activity

    outcome = await @presses.send(opinion.label, () => {
      id = await Server.questions.answer(question, opinion, today: calendar.local_today())
      @saved = SavedAnswer { id, opinion }
    })

    if outcome != :failed { voice.say(opinion.label) }
  }

  pub action pass_over() {
    skip if running

    outcome = await @presses.send("Skip", () => {
      if question.day is some(day) { await Server.questions.skip(question.activity.id, day) }
    })

    if outcome == :saved { await on.skipped() }
  }
}
