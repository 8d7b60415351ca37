// The frame around the child's screens. It has no menu, so there's nowhere to get lost.
import icons { Icon }
import notices { Notice, Notices }
import ./layout { Layout }

pub view ChildLayout(children: view()) in Layout {
  task live { await Server.follow_changes() }

  <div class="notices">
    <Notices status={true}>
      view show(notice) { <ChildNotice notice={notice}/> }
    </Notices>
    <Notices>
      view show(notice) { <ChildNotice notice={notice}/> }
    </Notices>
  </div>
  <main>children()</main>
}

view ChildNotice(notice: Notice) {
  <span>{words_for(notice)}</span>
  if notice.choices.any(it => it.choice == :reload) {
    <notices.Button notice={notice} choice={:reload} class="plain" aria-label="Reload">
      <Icon name={icons.refresh_cw}/>
    </notices.Button>
  } else {
    <notices.Button notice={notice} choice={:dismiss} class="plain" aria-label="Dismiss">
      <Icon name={icons.x}/>
    </notices.Button>
  }
}

// Stet's own words often say "try again", and Again is one of the child's answers.
fn words_for(notice: Notice) -> Text {
  if notice.choices.any(it => it.choice == :reload) { return "This page needs to reload." }
  match notice.kind {
    :waiting => "Still saving."
    :out_of_date | :saved_but_out_of_date => "No connection."
    :saved => "That saved."
    :unreachable => "An earlier press didn't save."
    :uncertain | :unsaved_work => "A press may not have saved."
    else => fit_for_the_child(notice.text)
  }
}

pub fn fit_for_the_child(message: Str) -> Text {
  if message.lower_ascii().contains("again") { "That didn't work." } else { message }
}
