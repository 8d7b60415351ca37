// What the child sees when the network fails.
import test_tabs { BoundingBox, BrowserTab, css }
import server/scenarios { wait }
import ./household { Household }
import ./main { play }
import ./questions { first_question, status }

with scenarios

// Whether the word is anywhere on the screen, other than as that button's name.
fn says_again(tablet: BrowserTab) -> Bool {
  var words = tablet.screen()
  for naming in ["[Again", "“Again”", "You said: Again"] { words = words.replace(naming, "") }
  words.lower_ascii().contains("again")
}

// Stet gives every notice one of these roles, wherever it's drawn.
const notice = ":is([role=alert], [role=status]):not(footer > p)"

// Expects these to be inside the window, and clear of each other and of every notice.
fn expect_in_full_view(tablet: BrowserTab, selector: Str, width: Int, height: Int) {
  boxes = tablet.bounding_boxes(css(selector))
  notices = tablet.bounding_boxes(css(notice))
  for box in boxes + notices { expect is_inside(box, width, height) }
  for box in boxes {
    expect (boxes + notices).count(other => other.overlaps(box)) == 1
  }
}

fn is_inside(box: BoundingBox, width: Int, height: Int) -> Bool {
  box.x >= 0.0
    and box.y >= 0.0
    and box.x + box.width <= F64(width)
    and box.y + box.height <= F64(height)
}

const question_parts = "h1, .picture, .day, .home, .answer, footer > *"

test "on a phone, a failed skip names its button, and hides nothing" with test_tabs {
  set_time_limit(120s)
  (width, height) = each((390, 700), (700, 390))
  play(() => {
    home = Household()
    phone = first_question(home)
    phone.resize(width, height)
    phone.set_network(:offline)
    phone.click("Skip")
    wait(1m)
    expect not says_again(phone)
    expect status(phone) == "That didn't save. Press “Skip”."
    expect_in_full_view(phone, question_parts, width, height)

    phone.set_network(:ok)
    phone.click("Skip")
    expect home.diary().map(entry => entry.reply) == [:waiting, :skipped]
    expect phone.texts(css("h1")) == ["Pizza"]
  })
}
