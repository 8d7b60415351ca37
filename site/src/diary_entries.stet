// A list of occasions. Each has the child's side and the adults' side, which are never mixed.
import avatar { Avatar }
import calls
import icons { Icon }
import widgets/dialog
import ../../src/diary { AdultView, Diary, Entry }
import ../../src/readings { Reading }
import ./calendar
import ./diary_forms { AddImpressionDialog, ChangeImpressionDialog, title_of }
import ./opinion_views { OpinionBadge }
import ./picture { Picture }
import ./reason_views { ReasonBadge }

pub const page_size: u16 = 20

pub view Entries(family: Text, child: Text, listed: Diary, on.more) {
  if listed.entries.is_empty() {
    <p class="empty">
      "There's nothing here yet. Record an outing or a meal, and {child} will be asked about it."
    </p>
  }
  <div class="stack">
    for entry in listed.entries key "{entry.activity.id} {entry.day}" {
      <article class="entry" aria-label={title_of(entry)}>
        <div class="subject">
          <Picture activity={entry.activity}/>
          <div>
            <h3>{entry.activity.name}</h3>
            <small class="muted">{calendar.day_name(entry.day)}</small>
          </div>
          if entry.may_remove { <RemoveButton family={family} entry={entry}/> }
        </div>
        <ChildSide child={child} entry={entry}/>
        <AdultsSide family={family} entry={entry}/>
      </article>
    }
  </div>
  if listed.has_more { <button on.click={on.more()}>"Show earlier ones"</button> }
}

view ChildSide(child: Text, entry: Entry) {
  <div class="child-side">
    <h4 class="eyebrow">"{child}'s answer"</h4>
    <p class="reply">
      match entry.reply {
        :answered(opinion) => <OpinionBadge opinion={opinion}/>
        :skipped => "Skipped, which isn't an opinion"
        :waiting => "No answer yet"
        :unanswered => "No answer"
      }
    </p>
    <ReasonBadge reason={entry.reason}/>
  </div>
}

view AdultsSide(family: Text, entry: Entry) {
  live mine = entry.adults.first_where(adult => adult.is_mine)?.impression
  var is_adding = false
  var is_changing = false

  <div class="adults-side">
    <h4 class="eyebrow">"The adults thought"</h4>
    for adult in entry.adults { <AdultLine adult={adult}/> }
    if @mine is none {
      <button
        class="link"
        aria-label="Add your impression of {title_of(entry)}"
        on.click={@is_adding = true}
      >
        "Add your impression"
      </button>
    } else if entry.reply is not :answered(_) {
      <button
        class="link"
        aria-label="Change your impression of {title_of(entry)}"
        on.click={@is_changing = true}
      >
        "Change your impression"
      </button>
    }
  </div>
  if @is_adding {
    <AddImpressionDialog family={family} entry={entry} on.close={@is_adding = false}/>
  }
  if @is_changing and @mine is some(saved) {
    <ChangeImpressionDialog
      family={family}
      entry={entry}
      saved={saved}
      on.close={@is_changing = false}
    />
  }
}

view AdultLine(adult: AdultView) {
  live impression = adult.impression

  <div class="adult">
    <Avatar name={adult.name}/>
    <div>
      <p class="row">
        <span class="thought">"{adult.name}: " <b>{@impression.verdict.label}</b></span>
        if adult.reading is some(reading) { <ReadingBadge reading={reading}/> }
      </p>
      if not @impression.signs.is_empty() {
        <p class="detail">{@impression.signs.map(sign => Text(sign.label)).join(" · ")}</p>
      }
      if not @impression.note.is_blank() { <p class="detail">"“{@impression.note}”"</p> }
    </div>
  </div>
}

view ReadingBadge(reading: Reading) {
  match reading {
    :matched => <span class="badge">"Matched"</span>
    :agreed_afterward => <span class="badge">"Agreed afterward"</span>
    :too_rosy => <span class="badge primary">"Too rosy"</span>
    :too_gloomy => <span class="badge primary">"Too gloomy"</span>
  }
}

view RemoveButton(family: Text, entry: Entry) {
  live decision = calls.deciding_on(entry)

  <button
    class="ghost icon small"
    aria-label="Remove {title_of(entry)}"
    on.click={
      detail = "Every adult's impression of it will go too."
      if await dialog.confirm(
        "Remove this from the diary?",
        detail,
        accept: "Remove it",
        is_destructive: true,
      ) {
        await Server.diary.remove(family, @decision.seen)
      }
    }
  >
    <Icon name={icons.trash_2}/>
  </button>
}
