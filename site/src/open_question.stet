// However the child comes to a question about a day, it's asked only if it's still among their
// waiting or skipped ones. That's decided once, as they arrive, so nothing snatches it away later.
import router
import time { Date }
import ../../src/questions { Unanswered }
import ./calendar
import ./child_layout { ChildLayout }
import ./due_questions { is_due }

// It's a layout so that it also decides for a question whose activity has been removed.
pub view OpenQuestion(
  activity: Text,
  day: Date,
  children: view(),
) at "/me/about/{activity}/{day}" in ChildLayout {
  live left = await Server.questions.unanswered()
  live hour = await Server.questions.hour()

  <OnArrival activity={activity} day={day} left={@left} hour={@hour} key="{activity} {day}">
    children()
  </OnArrival>
}

view OnArrival(activity: Text, day: Date, left: Unanswered, hour: Moment, children: view()) {
  // Back and Forward bring the results that the screen had when it was left, so those ask afresh.
  var is_asked = router.arrival != :back_forward and is_open(left, activity, day, hour)

  task ask_or_leave {
    if @is_asked { return }
    fresh = await Server.questions.unanswered() catch _ { return router.replace("/me") }
    if is_open(fresh, activity, day, hour) { @is_asked = true } else { router.replace("/me") }
  }

  if @is_asked { children() }
}

fn is_open(left: Unanswered, activity: Str, day: Date, hour: Moment) -> Bool {
  (left.waiting + left.skipped).any(it => {
    it.activity.id == activity and it.day == day and is_due(it, calendar.today, hour)
  })
}
