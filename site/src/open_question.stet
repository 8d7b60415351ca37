// However the child comes to a question about a day, it's asked only if it's still among their
// waiting or skipped ones. That's decided once, as they arrive, so nothing snatches it away later.
import router
import time { Date }
import ../../src/questions { Question, Unanswered }
import ./child_layout { ChildLayout }
import ./due_questions { due_today }

// The waiting question that comes after the open one. A layout can't pass its screen a parameter.
pub var next: Question? = none

// It's a layout so that it also decides for a question whose activity has been removed.
pub view OpenQuestion(
  activity: Text,
  day: Date,
  children: view(),
) at "/me/about/{activity}/{day}" in ChildLayout {
  live sent = await Server.questions.unanswered()
  live hour = await Server.questions.hour()
  live due = due_today(@sent, @hour)
  live following = @due.waiting.first_where(it => not is_about(it, activity, day))

  task tell_the_screen {
    restart on @following

    @next = @following
  }

  <OnArrival activity={activity} day={day} due={@due} hour={@hour} key="{activity} {day}">
    children()
  </OnArrival>
}

view OnArrival(activity: Text, day: Date, due: Unanswered, hour: Moment, children: view()) {
  // Back and Forward bring the results that the screen had when it was left, so those ask afresh.
  var is_asked = router.arrival != :back_forward and is_open(due, activity, day)

  task ask_or_leave {
    if @is_asked { return }
    fresh = await Server.questions.unanswered() catch _ { return router.replace("/me") }
    if is_open(due_today(fresh, hour), activity, day) {
      @is_asked = true
    } else {
      router.replace("/me")
    }
  }

  if @is_asked { children() }
}

fn is_open(due: Unanswered, activity: Str, day: Date) -> Bool {
  (due.waiting + due.skipped).any(it => is_about(it, activity, day))
}

fn is_about(question: Question, activity: Str, day: Date) -> Bool {
  question.activity.id == activity and question.day == day
}
