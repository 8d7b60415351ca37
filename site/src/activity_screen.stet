// The whole story of one activity.
import locale
import ../../src/diary
import ../../src/families
import ../../src/favorites { Said }
import ../../src/photos
import ./diary_entries { Entries, page_size }
import ./diary_forms { RecordButton }
import ./family_layout { FamilyLayout }
import ./opinion_views { OpinionBadge }
import ./photo_buttons { PhotoButtons }
import ./picture { Picture }
import ./reason_views { ReasonBadge }

view ActivityScreen(
  family: Text,
  id: Text,
  edit count: u16 = page_size,
) at "/family/{family}/activities/{id}" in FamilyLayout {
  live about = await Server.families.about(family)
  live history = await Server.favorites.history(family, id)
  live listed = await Server.diary.newest(family, id, @count)
  live activity = @history.standing.activity
  live child = @about.child_name

  <title>{@activity.name}</title>
  <header>
    <div class="subject">
      <Picture activity={@activity}/>
      <div>
        <h1>{@activity.name}</h1>
        <p class="latest muted">
          if @history.standing.latest is some(opinion) {
            "{@child}'s latest answer: " <OpinionBadge opinion={opinion}/>
            <ReasonBadge reason={@history.standing.reason}/>
          } else {
            "{@child} hasn't given an opinion yet."
          }
        </p>
      </div>
    </div>
    if @about.may_manage {
      <PhotoButtons
        has_photo={@activity.photo is not none}
        on.choose={await Server.photos.set(family, id, value)}
        on.remove={await Server.photos.remove(family, id)}
      />
    }
    <RecordButton family={family} activities={[@activity]}/>
  </header>
  if not @history.answers.is_empty() {
    <details>
      <summary>"Every answer that {@child} has given ({@history.answers.size})"</summary>
      <ul class="list answers">
        for i, said in @history.answers key i { <AnswerRow said={said}/> }
      </ul>
    </details>
  }
  <h2>"Occasions"</h2>
  <Entries family={family} child={@child} listed={@listed} on.more={@count += page_size}/>
}

view AnswerRow(said: Said) {
  <li>
    <div>
      {locale.date_time(said.at)}
      <small>
        if said.day is some(day) {
          "About {locale.date(day, :month_and_day)}"
        } else {
          "Without being asked"
        }
      </small>
      if said.reasons.size > 1 {
        <small class="earlier">
          "Earlier reasons: {said.reasons[1..].reversed().map(it => it.words).join(", then ")}"
        </small>
      }
    </div>
    <span class="said">
      <OpinionBadge opinion={said.opinion}/>
      <ReasonBadge reason={said.reasons.first()}/>
    </span>
  </li>
}
