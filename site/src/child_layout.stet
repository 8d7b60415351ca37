// The frame around the child's screens. It has no menu, so there's nowhere to get lost.
import icons { Icon }
import notices { Notice, Notices }
import ./last_press { News }
import ./layout { Layout }

pub view ChildLayout(children: view()) in Layout {
  live ended = notices.all.filter(it => last_press.replaces(it) and not needs_reload(it))

  task live { await Server.follow_changes() }

  // A notice that isn't drawn here would be shown in Stet's own way, so it has to be dismissed.
  task end_old_notices {
    restart on @ended

    for notice in @ended { notice.choose(:dismiss) }
  }

  // The later ones lie on top.
  <div class="notices">
    if last_press.news is some(news) and news.is_good { <PressNotice news={news}/> }
    <Notices status={true}>
      view show(notice) { <ChildNotice notice={notice}/> }
    </Notices>
    <Notices>
      view show(notice) { <ChildNotice notice={notice}/> }
    </Notices>
    if last_press.news is some(news) and not news.is_good { <PressNotice news={news}/> }
  </div>
  <main>children()</main>
}

view PressNotice(news: News) {
  <div>
    <div role={if news.is_good { "status" } else { "alert" }}>
      <span>{news.words}</span>
      <button class="plain" aria-label="Dismiss" on.click={last_press.dismiss_news()}>
        <Icon name={icons.x}/>
      </button>
    </div>
  </div>
}

fn needs_reload(notice: Notice) -> Bool { notice.choices.any(it => it.choice == :reload) }

view ChildNotice(notice: Notice) {
  <span>{words_for(notice)}</span>
  if needs_reload(notice) {
    <notices.Button notice={notice} choice={:reload} class="plain" aria-label="Reload">
      <Icon name={icons.refresh_cw}/>
    </notices.Button>
  } else {
    <notices.Button notice={notice} choice={:dismiss} class="plain" aria-label="Dismiss">
      <Icon name={icons.x}/>
    </notices.Button>
  }
}

// Stet's own words often say "try again", and Again is one of the child's answers.
fn words_for(notice: Notice) -> Text {
  if needs_reload(notice) { return "This page needs to reload." }
  if last_press.replaces(notice) { return "…" }  // It's about to go.
  match notice.kind {
    :waiting => "Still saving."
    :out_of_date | :saved_but_out_of_date => "No connection."
    :unreachable => "An earlier press didn't save."
    :uncertain | :unsaved_work => "A press may not have saved."
    else => fit_for_the_child(notice.text)
  }
}

pub fn fit_for_the_child(message: Str) -> Text {
  if message.lower_ascii().contains("again") { "That didn't work." } else { message }
}
