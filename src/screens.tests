// Helpers that work the page and read it, for the scenes. Most are for the child's tablet.
import test_tabs { BoundingBox, BrowserTab, css }
import server/scenarios { wait }
import ../site/src/voice { Voice }
import ./activities { Card }
import ./household { Household }

// ## Setting the tablet up, and signing it out

// `is_signed_in` says that the browser has an account already, so it has to be signed out first.
pub fn set_up_by_link(tablet: BrowserTab, code: Str, is_signed_in: Bool = false) {
  tablet.visit("/join#{code}")
  finish_set_up(tablet, is_signed_in)
}

// Begins on a visitor's first screen, or else on an adult's "Your families".
pub fn set_up_by_form(tablet: BrowserTab, code: Str, is_signed_in: Bool = false) {
  if not is_signed_in { tablet.click("I have a code") }
  tablet.type("Invitation code", code)
  tablet.click("Continue")
  finish_set_up(tablet, is_signed_in)
}

fn finish_set_up(tablet: BrowserTab, is_signed_in: Bool) {
  if is_signed_in { tablet.click("Sign out and continue") }
  for step in ["This is Mia's device", "Finish, and hand it to Mia"] { tablet.click(step) }
}

pub const confirming = "Type “sign out” to confirm"

// Begins on the screen "For grown-ups".
pub fn sign_out(tablet: BrowserTab, typed: Str = "sign out") {
  tablet.type(confirming, typed)
  tablet.click("Sign out")
}

// ## Pressing

// Waits until the buttons are ready.
pub fn press(tablet: BrowserTab, target: Str) {
  wait(1s)
  tablet.click(target)
}

pub fn is_ready(tablet: BrowserTab, target: Str) -> Bool {
  tablet.count(target) == 1 and tablet.is_enabled(target)
}

// An activity on the child's first screen, but not under "Questions I skipped".
pub fn picture(name: Str) -> Text { css("section:not(.skipped) .shelf b", text: name) }

// Leaves the three buttons ready.
pub fn open_picture(tablet: BrowserTab, name: Str) {
  press(tablet, picture(name))
  wait(1s)
}

// Opens the first of Mia's two questions, which are about yesterday's park and today's pizza.
pub fn first_question(home: Household) -> BrowserTab {
  home.parent.send(home.recording(home.activity("Pizza"), 0, :went_well))
  home.parent.send(home.recording(home.activity("Park"), 1, :went_well))
  tablet = home.child().open_tab("/me")
  expect tablet.is_visible("2 questions")
  tablet.click(css(".start"))
  expect tablet.is_disabled("Again")  // A double tap can't answer.
  wait(1s)
  tablet
}

// Records the activity for today, and has Mia answer about it and open Say why.
pub fn saying_why(home: Household, activity: Card, answer: Str) -> BrowserTab {
  home.parent.send(home.recording(activity, 0, :went_well))
  tablet = home.child().open_tab("/me")
  tablet.click(css(".start"))
  for step in [answer, "Say why"] { press(tablet, step) }
  wait(1s)
  tablet
}

// Back or Forward may have to load the page afresh, and so does the next link after a save that
// Stet couldn't settle. With no network, the browser then shows an error page of its own, which
// isn't ours to word. README.md has that as a limit, so a drawn test ends the outage there.
pub fn leave_browser_error_page(tablet: BrowserTab) {
  if tablet.screen().contains("the browser's error page") { tablet.set_network(:ok) }
}

// ## Reading

pub fn is_at_first_screen(tablet: BrowserTab) -> Bool {
  tablet.address() == "/me" and tablet.texts(css("h1")) == ["Hello, Mia"]
}

// The line beside the buttons.
pub fn status(tablet: BrowserTab) -> Text { tablet.texts(css("main footer p")).join("") }

// Stet gives every notice one of these roles, wherever it's drawn.
pub const notice = ":is([role=alert], [role=status]):not(footer > p)"

// Whether the word is anywhere on the screen, other than as that button's name.
pub fn says_again(tablet: BrowserTab) -> Bool {
  var words = tablet.screen()
  for naming in ["[Again", "“Again”", "You said: Again"] { words = words.replace(naming, "") }
  words.lower_ascii().contains("again")
}

// A test reads what it was given from `Voice.say.calls`.
pub data SilentVoice {}

pub SilentVoice is Voice {
  fn say(self, _words: Str) {}
}

// ## Measuring

// Measuring something moves a test there.
pub fn in_chromium(tablet: BrowserTab) -> BrowserTab {
  _ = tablet.bounding_box(css("main"))
  tablet
}

pub fn is_inside(inner: BoundingBox, outer: BoundingBox) -> Bool {
  outer.x <= inner.x
    and outer.y <= inner.y
    and inner.x + inner.width <= outer.x + outer.width
    and inner.y + inner.height <= outer.y + outer.height
}
