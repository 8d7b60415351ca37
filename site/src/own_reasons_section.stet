// The part of the Why screen where parents keep the family's own reasons.
import editing { Draft }
import icons { Icon }
import widgets/dialog
import ../../src/own_reasons { Listed, NewReason }
import ../../src/photos
import ./activity_forms { SymbolField }
import ./layout { Field }
import ./photo_buttons { PhotoButtons }
import ./reason_views { ReasonPicture }

pub view OwnReasonsSection(family: Text, child: Text, all: List<Listed>, may_manage: Bool) {
  var is_adding = false

  <section class="own">
    <header>
      <hgroup>
        <h2>"Your family's own reasons"</h2>
        <p>"Parents can offer {child} up to three more, after the nine that are always there."</p>
      </hgroup>
      if may_manage {
        <button on.click={@is_adding = true}><Icon name={icons.plus}/>"Add a reason"</button>
      }
    </header>
    if all.is_empty() {
      <p class="muted">"There are none yet."</p>
    } else {
      <ul class="list">
        for reason in all {
          <ReasonRow family={family} reason={reason} may_manage={may_manage}/>
        }
      </ul>
    }
  </section>
  if @is_adding {
    <NewReasonDialog family={family} on.close={@is_adding = false}/>
  }
}

view ReasonRow(family: Text, reason: Listed, may_manage: Bool) {
  live words = reason.card.words
  var is_changing = false

  <li>
    <ReasonPicture reason={reason.card}/>
    <div>
      <b>{@words}</b>
      <small>
        if reason.is_put_away { "Put away" } else { "On offer" }
      </small>
    </div>
    if may_manage {
      <span class="row">
        <button
          class="ghost small"
          aria-label="Change the picture for {@words}"
          on.click={@is_changing = true}
        >
          "Change the picture"
        </button>
        if reason.is_put_away {
          <button
            class="small"
            aria-label="Bring back {@words}"
            on.click={await Server.own_reasons.bring_back(family, reason.id)}
          >
            "Bring back"
          </button>
        } else {
          <button
            class="small"
            aria-label="Put away {@words}"
            on.click={await Server.own_reasons.put_away(family, reason.id)}
          >
            "Put away"
          </button>
        }
      </span>
    }
  </li>
  if @is_changing {
    <PictureDialog family={family} reason={reason} on.close={@is_changing = false}/>
  }
}

view NewReasonDialog(family: Text, on.close) {
  var draft = Draft<NewReason>.blank()

  <dialog.Dialog class="roomy" aria-label="New reason" on.close={on.close()}>
    <form
      edits={edit @draft}
      key={family}
      on.submit={
        _ = await Server.own_reasons.add(family, form)
        form.reset()
        await on.close()
      }
    >
      <h2>"New reason"</h2>
      <Field label="Words" value={edit @draft.words} required autocomplete="off"/>
      <p class="muted">
        "The words can't be changed later. You can change the picture, or use a photo."
      </p>
      <SymbolField symbol={edit @draft.symbol}/>
      <footer>
        <button type="button" on.click={on.close()}>"Cancel"</button>
        <button class="primary">"Add"</button>
      </footer>
    </form>
  </dialog.Dialog>
}

view PictureDialog(family: Text, reason: Listed, on.close) {
  var draft = Draft.of(reason.symbol)

  <dialog.Dialog class="roomy" aria-label="Change this picture" on.close={on.close()}>
    <h2>"The picture for “{reason.card.words}”"</h2>
    <div class="row photo">
      <ReasonPicture reason={reason.card}/>
      <PhotoButtons
        has_photo={reason.card.photo is not none}
        on.choose={await Server.photos.set_for_reason(family, reason.id, value)}
        on.remove={await Server.photos.remove_for_reason(family, reason.id)}
      />
    </div>
    if reason.card.photo is none {
      <form
        edits={edit @draft}
        key={reason.id}
        on.submit={
          await Server.own_reasons.change_symbol(family, reason.id, form)
          await on.close()
        }
      >
        <SymbolField symbol={edit @draft}/>
        <footer>
          <button type="button" on.click={on.close()}>"Cancel"</button>
          <button class="primary">"Save"</button>
        </footer>
      </form>
    } else {
      <footer><button class="primary" on.click={on.close()}>"Done"</button></footer>
    }
  </dialog.Dialog>
}
