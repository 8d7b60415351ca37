// The child's first screen. It has their questions, and every activity, to answer about unasked.
import icons { Icon }
import ../../src/child
import ../../src/questions { Question }
import ./calendar
import ./child_layout { ChildLayout }
import ./picture { Picture }
import ./question_screen { address_of }

view ChildHome() at "/me" in ChildLayout {
  live home = await Server.child.home()
  live left = await Server.questions.unanswered()

  <title>{@home.name}</title>
  <header><h1>"Hello, {@home.name}"</h1></header>
  if @left.waiting.first() is some(first) {
    <a class="start" href={address_of(first)}>
      <Picture activity={first.activity}/>
      <span>
        <small>{@left.waiting.size.with_noun("question", "questions")}</small>
        <b>{first.activity.name}</b>
      </span>
      <span class="go">"Start" <Icon name={icons.arrow_right}/></span>
    </a>
  } else {
    <p class="resting">"No questions now. You can press any picture."</p>
  }
  <Shelf items={@home.activities.map(activity => Question { activity, day: none })}>
    "My things"
  </Shelf>
  <Shelf items={@left.skipped} class="skipped">"Questions I skipped"</Shelf>
}

view Shelf(items: List<Question>, children: view(), ...section) {
  if items.is_empty() { return }
  <section ...>
    <h2>children()</h2>
    <div class="shelf">
      for item in items key "{address_of(item)}" {
        <a href={address_of(item)}>
          <Picture activity={item.activity}/>
          <b>{item.activity.name}</b>
          if item.day is some(day) { <small>{calendar.day_name(day)}</small> }
        </a>
      }
    </div>
  </section>
}
