// The dialogs in which a parent adds an activity or changes one.
import editing { Draft }
import widgets/dialog
import ../../share/pictures { Kind, Symbol }
import ../../src/activities { Card, Details }
import ./layout { Field }

pub view NewActivityDialog(family: Text, on.close) {
  var draft = Draft<Details>.blank()

  <dialog.Dialog class="roomy" aria-label="New activity" on.close={on.close()}>
    <form
      edits={edit @draft}
      key={family}
      on.submit={
        _ = await Server.activities.add(family, form)
        form.reset()
        await on.close()
      }
    >
      <h2>"New activity"</h2>
      <ActivityFields details={edit @draft}/>
      <footer>
        <button type="button" on.click={on.close()}>"Cancel"</button>
        <button class="primary">"Add"</button>
      </footer>
    </form>
  </dialog.Dialog>
}

pub view EditActivityDialog(family: Text, activity: Card, on.close) {
  var draft =
    Draft.of(Details { name: activity.name, kind: activity.kind, symbol: activity.symbol })

  <dialog.Dialog class="roomy" aria-label="Change this activity" on.close={on.close()}>
    <form
      edits={edit @draft}
      key={activity.id}
      on.submit={
        await Server.activities.change(family, activity.id, form)
        await on.close()
      }
    >
      <h2>"Change this activity"</h2>
      <ActivityFields details={edit @draft}/>
      <footer>
        <button type="button" on.click={on.close()}>"Cancel"</button>
        <button class="primary">"Save"</button>
      </footer>
    </form>
  </dialog.Dialog>
}

view ActivityFields(edit details: Draft<Details>) {
  <div class="field-pair">
    <Field label="Name" value={edit @details.name} required autocomplete="off"/>
    <label>
      "Kind"
      <select value={edit @details.kind}>
        for kind in Kind.all { <option value={kind.name}>{kind.label}</option> }
      </select>
    </label>
  </div>
  <SymbolField symbol={edit @details.symbol}/>
}

pub view SymbolField(edit symbol: Draft<Symbol>) {
  <fieldset>
    <legend>"Picture"</legend>
    <div class="symbols">
      for choice in Symbol.all {
        <label class="choice" title={choice.label}>
          <input
            type="radio"
            aria-label="{choice.label} picture"
            value={choice.name}
            checked={edit @symbol}
          />
          {choice.emoji}
        </label>
      }
    </div>
  </fieldset>
}
