// The dialogs in which an adult records an occasion, or their impression of one.
import editing { Draft }
import icons { Icon }
import widgets/dialog
import widgets/toasts
import ../../share/days
import ../../share/impressions { Impression, Note, Sign, Signs, Verdict }
import ../../src/activities { Card }
import ../../src/diary { Entry, Report }
import ./calendar

pub view RecordButton(family: Text, activities: List<Card>) {
  var is_open = false

  if not activities.is_empty() {
    <button
      class="primary"
      on.click={
        calendar.catch_up()
        @is_open = true
      }
    >
      <Icon name={icons.plus}/>"Record an occasion"
    </button>
  }
  if @is_open {
    <RecordDialog family={family} choices={activities} on.close={@is_open = false}/>
  }
}

view RecordDialog(family: Text, choices: List<Card>, on.close) {
  // If the date changes, the chosen day stays, even once it's no longer recent.
  var opened_on = calendar.today
  var draft = Draft<Report>.blank().preset((edit new) => {
    new.day.set(@opened_on)
    new.impression.switch(true)
    if choices is [only] { new.activity.set(only.id) }
  })

  live recent = days.recent(calendar.today)
  live offered = match @draft.day.value() {
    some(chosen) if not @recent.has(chosen) => @recent + [chosen]
    else => @recent
  }

  <dialog.Dialog class="roomy" aria-label="What did you do?" on.close={on.close()}>
    <form
      edits={edit @draft}
      key={family}
      on.submit={
        await Server.diary.record(family, form)
        form.reset()
        toasts.show("It's in the diary.", kind: :success)
        await on.close()
      }
    >
      <h2>"What did you do?"</h2>
      <div class="field-pair">
        <div>
          <label>
            "Activity"
            <select value={edit @draft.activity} required>
              <option value="">"Choose one"</option>
              for activity in choices { <option value={activity.id}>{activity.name}</option> }
            </select>
          </label>
        </div>
        <div>
          <label>
            "When"
            <select value={edit @draft.day}>
              for day in @offered key "{day}" {
                <option value="{day}">{calendar.day_name(day)}</option>
              }
            </select>
          </label>
        </div>
      </div>
      <label>
        <input type="checkbox" role="switch" checked={edit @draft.impression}/>"I was there"
      </label>
      if @draft.impression.is_on() {
        <ImpressionFields
          verdict={edit @draft.impression.verdict}
          signs={edit @draft.impression.signs}
          note={edit @draft.impression.note}
        />
      }
      <Buttons on.cancel={on.close()}/>
    </form>
  </dialog.Dialog>
}

pub view AddImpressionDialog(family: Text, entry: Entry, on.close) {
  var draft = Draft<Report>.blank().preset((edit new) => {
    new.activity.set(entry.activity.id)
    new.day.set(entry.day)
    new.impression.switch(true)
  })

  <dialog.Dialog class="roomy" aria-label="Your impression" on.close={on.close()}>
    <form
      edits={edit @draft}
      key="{entry.activity.id} {entry.day}"
      on.submit={
        await Server.diary.record(family, form)
        await on.close()
      }
    >
      <h2>{title_of(entry)}</h2>
      if entry.reply is :answered(_) {
        <p class="alert">
          "This already has an answer. Say what you thought at the time, even if it differs. You can't change it afterward."
        </p>
      }
      <ImpressionFields
        verdict={edit @draft.impression.verdict}
        signs={edit @draft.impression.signs}
        note={edit @draft.impression.note}
      />
      <Buttons on.cancel={on.close()}/>
    </form>
  </dialog.Dialog>
}

pub view ChangeImpressionDialog(family: Text, entry: Entry, saved: Impression, on.close) {
  var draft = Draft.of(saved)

  <dialog.Dialog class="roomy" aria-label="Your impression" on.close={on.close()}>
    <form
      edits={edit @draft}
      key="{entry.activity.id} {entry.day}"
      on.submit={
        await Server.diary.change_impression(family, entry.activity.id, entry.day, form)
        await on.close()
      }
    >
      <h2>{title_of(entry)}</h2>
      <ImpressionFields
        verdict={edit @draft.verdict}
        signs={edit @draft.signs}
        note={edit @draft.note}
      />
      <Buttons on.cancel={on.close()}/>
    </form>
  </dialog.Dialog>
}

pub fn title_of(entry: Entry) -> Text { "{entry.activity.name}, {calendar.day_name(entry.day)}" }

view ImpressionFields(
  edit verdict: Draft<Verdict>,
  edit signs: Draft<Signs>,
  edit note: Draft<Note>,
) {
  <fieldset>
    <legend>"How did it look to you?"</legend>
    <div class="verdicts">
      for choice in Verdict.all {
        <label class="choice">
          <input type="radio" value={choice.name} checked={edit @verdict}/>
          {choice.label}
        </label>
      }
    </div>
  </fieldset>
  <fieldset>
    <legend>"What did you see?"</legend>
    <div class="signs">
      for sign in Sign.all {
        <label class="choice">
          <input type="checkbox" value={sign.name} checked={edit @signs}/>
          {sign.label}
        </label>
      }
    </div>
  </fieldset>
  <div>
    <label>
      "Note"
      <textarea
        value={edit @note}
        placeholder="Was it loud, crowded, or different from usual?"
      ></textarea>
    </label>
  </div>
}

view Buttons(on.cancel) {
  <footer>
    <button type="button" on.click={on.cancel()}>"Cancel"</button>
    <button class="primary">"Save"</button>
  </footer>
}
