// The child's reasons. Each has a picture, and its words always go beside that.
import ../../src/reasons { ReasonCard }

// It's as wide as --reason-size.
pub view ReasonPicture(reason: ReasonCard) {
  if reason.photo is some(id) {
    <img class="reason-picture" src="/photos/{id}" alt="" draggable="false"/>
  } else {
    <span class="reason-picture" aria-hidden="true">{reason.emoji}</span>
  }
}

// This goes beside an answer, and is nothing if the answer has no reason.
pub view ReasonBadge(reason: ReasonCard?) {
  if reason is some(given) {
    <span class="reason">
      <ReasonPicture reason={given}/><span class="words">{given.words}</span>
    </span>
  }
}
