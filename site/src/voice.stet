// Says each question and answer aloud, if the child wants that. It starts off, since an unexpected
// sound can be distressing.
import browser
import icons { Icon }
import storage

pub port Voice {
  say(words: Str)
}

pub data BrowserVoice {}

pub BrowserVoice is Voice {
  // A browser that has no voice stays silent, and the buttons still work.
  fn say(self, words: Str) {
    window.speech_synthesis.cancel() catch _ { return }
    window.speech_synthesis.speak(SpeechSynthesisUtterance(words))
  }
}

// A notice that this wasn't stored would read as being about the child's answer.
live is_on = storage.slot("voice", false, shows_notice: false)

pub fn say(words: Str) {
  if @is_on.value { Voice.say(words) }
}

pub view VoiceButton(...button) {
  <button aria-pressed={@is_on.value} on.click={@is_on.set(not @is_on.value)} ...>
    <Icon name={if @is_on.value { icons.volume_2 } else { icons.volume_off }}/>
    "Voice"
  </button>
}
