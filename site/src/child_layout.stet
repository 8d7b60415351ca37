// The frame around the child's screens. It has no menu, so there's nowhere to get lost.
import icons { Icon }
import notices { Notice, Notices }
import ./last_press { News }
import ./layout { Layout }

pub view ChildLayout(children: view()) in Layout {
  live ended = notices.all.filter(it => last_press.handling_of(it) == :end)

  task live { await Server.follow_changes() }

  // Leaving a notice undrawn wouldn't hide it, so it has to be dismissed.
  task end_old_notices {
    restart on @ended

    for notice in @ended { notice.choose(:dismiss) }
  }

  // The later ones lie on top.
  <div class="notices">
    if last_press.news is some(news) and news.is_good { <PressNotice news={news}/> }
    <Notices status={true}>
      view show(notice) { <ChildNotice notice={notice}/> }
    </Notices>
    <Notices>
      view show(notice) { <ChildNotice notice={notice}/> }
    </Notices>
    if last_press.news is some(news) and not news.is_good { <PressNotice news={news}/> }
  </div>
  <main>children()</main>
}

view PressNotice(news: News) {
  <div>
    <div role={if news.is_good { "status" } else { "alert" }}>
      <span>{news.words}</span>
      <button class="plain" aria-label="Dismiss" on.click={last_press.dismiss_news()}>
        <Icon name={icons.x}/>
      </button>
    </div>
  </div>
}

view ChildNotice(notice: Notice) {
  match last_press.handling_of(notice) {
    :offer_reload(words) => {
      <span>{words}</span>
      <notices.Button notice={notice} choice={:reload} class="plain" aria-label="Reload">
        <Icon name={icons.refresh_cw}/>
      </notices.Button>
    }
    :show(words) => <DismissibleNotice notice={notice} words={words}/>

    // Stet would show it in its own way if it had no text, even in the moment before it's ended.
    :end => <DismissibleNotice notice={notice} words="…"/>
  }
}

view DismissibleNotice(notice: Notice, words: Str) {
  <span>{words}</span>
  <notices.Button notice={notice} choice={:dismiss} class="plain" aria-label="Dismiss">
    <Icon name={icons.x}/>
  </notices.Button>
}
