// The child's first screen. It has their questions, and every activity, to answer about unasked.
import icons { Icon }
import ../../share/opinions { Opinion }
import ../../src/child
import ../../src/favorites { Standing }
import ../../src/questions { Question }
import ./calendar
import ./child_layout { ChildLayout }
import ./due_questions { due_today }
import ./opinion_views { OpinionIcon }
import ./picture { Picture }
import ./question_screen { address_of }
import ./voice { VoiceButton }

view ChildHome() at "/me" in ChildLayout {
  live home = await Server.child.home()
  live sent = await Server.questions.unanswered()
  live hour = await Server.questions.hour()
  live due = due_today(@sent, @hour)

  <title>{@home.name}</title>
  <header><h1>"Hello, {@home.name}"</h1><VoiceButton class="voice"/></header>
  if @due.waiting.first() is some(first) {
    <a class="start" href={address_of(first)}>
      <Picture activity={first.activity}/>
      <span>
        <small>{@due.waiting.size.with_noun("question", "questions")}</small>
        <b>{first.activity.name}</b>
      </span>
      <span class="go">"Start" <Icon name={icons.arrow_right}/></span>
    </a>
  } else {
    <p class="resting">"No questions now. You can press any picture."</p>
  }
  <OpinionShelf
    opinion={:again}
    title="My favorites"
    items={questions_about(@home.lists.favorites, @due.waiting)}
  />
  <OpinionShelf
    opinion={:not_sure}
    title="I'm not sure"
    items={questions_about(@home.lists.not_sure, @due.waiting)}
  />
  <OpinionShelf
    opinion={:no_more}
    title="I said no more"
    items={questions_about(@home.lists.no_more, @due.waiting)}
  />
  <Shelf items={questions_about(@home.lists.unanswered, @due.waiting)}>"Other things"</Shelf>
  <Shelf items={@due.skipped} class="skipped">"Questions I skipped"</Shelf>
  <a class="grown-ups" href="/device">"For grown-ups"</a>
}

// If a question about an activity is waiting, its picture opens that, so they aren't asked twice.
// It has to be the oldest, since an answer closes the days before it.
fn questions_about(standings: [Standing], waiting: [Question]) -> List<Question> {
  standings.map(standing => {
    asked = waiting.first_where(question => question.activity.id == standing.activity.id)
    Question { activity: standing.activity, day: asked?.day }
  })
}

view OpinionShelf(opinion: Opinion, title: Str, items: List<Question>) {
  <Shelf items={items} class="answered {opinion.name}">
    <OpinionIcon opinion={opinion}/>{title}
  </Shelf>
}

view Shelf(items: List<Question>, children: view(), ...section) {
  if items.is_empty() { return }
  <section ...>
    <h2>children()</h2>
    <div class="shelf">
      for item in items key "{address_of(item)}" {
        <a href={address_of(item)}>
          <Picture activity={item.activity}/>
          <b>{item.activity.name}</b>
          if item.day is some(day) { <small>{calendar.day_name(day)}</small> }
        </a>
      }
    </div>
  </section>
}
