// A question waits until its day has come on the child's device.
import time { Date }
import ../../share/days
import ../../src/questions { Question, Unanswered }
import ./calendar

// The server sends each day that has begun anywhere, so a screen shows only what this returns. It
// takes the results of `questions.unanswered` and `questions.hour`, which only a screen or a layout
// can await.
pub fn due_today(sent: Unanswered, hour: Moment) -> Unanswered {
  Unanswered {
    waiting: sent.waiting.filter(it => is_due(it, calendar.today, hour)),
    skipped: sent.skipped.filter(it => is_due(it, calendar.today, hour)),
  }
}

// `hour` is the server's time, by which a wrong date is corrected as an answer's is.
fn is_due(question: Question, device_date: Date, hour: Moment) -> Bool {
  // A device whose date is right somewhere is asked about that day and those before it.
  claim if question.day is some(day)
      and time.date(hour - 12h) <= device_date <= time.date(hour + 14h) {
    result == (day <= device_date)
  }

  // A clock that has gone back can't hide a day that has come everywhere.
  claim if question.day is some(day) and day <= time.date(hour - 12h) { result }

  day = question.day else return true
  day <= days.local_date(device_date, hour)
}
