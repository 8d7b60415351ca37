// When the network fails, nothing on the child's screens says "again", and no notice covers
// anything. last_press.tests checks that what they're told is true.
import random
import test_tabs { BoundingBox, BrowserTab, css }
import server/scenarios { wait }
import ./household { Household, add_reason, history }
import ./main { play }
import ./screens {
  first_question, is_inside, is_ready, leave_browser_error_page, notice, saying_why, says_again,
  status,
}

with scenarios

// Expects these to be inside the window, and clear of each other and of every notice.
fn expect_in_full_view(tablet: BrowserTab, selector: Str, width: Int, height: Int) {
  boxes = tablet.bounding_boxes(css(selector))
  notices = tablet.bounding_boxes(css(notice))
  window = BoundingBox { x: 0.0, y: 0.0, width: F64(width), height: F64(height) }
  for box in boxes + notices { expect is_inside(box, window) }
  for box in boxes {
    expect (boxes + notices).count(other => other.overlaps(box)) == 1
  }
}

const question_parts = "h1, .picture, .day, .home, .answer, footer > *"

test "on a phone, an outage's notice covers no button, and doesn't say again" with test_tabs {
  set_time_limit(120s)
  (width, height) = each((390, 700), (700, 390))
  play(() => {
    tablet = first_question(Household())
    tablet.resize(width, height)
    tablet.set_network(:offline)
    tablet.click("No more")
    wait(1m)
    box = tablet.bounding_box(css("div:not(:has(div))", showing: "No connection."))
    expect box.y + box.height <= tablet.bounding_box(css(".answers")).y
    home_button = tablet.bounding_box("Home")
    expect home_button.x + home_button.width <= box.x
    expect not tablet.screen().contains("again")
  })
}

test "on a phone, a failed skip names its button, and hides nothing" with test_tabs {
  set_time_limit(120s)
  (width, height) = each((390, 700), (700, 390))
  play(() => {
    home = Household()
    phone = first_question(home)
    phone.resize(width, height)
    phone.set_network(:offline)
    phone.click("Skip")
    wait(1m)
    expect not says_again(phone)
    expect status(phone) == "That didn't save. Press “Skip”."
    expect_in_full_view(phone, question_parts, width, height)

    phone.set_network(:ok)
    phone.click("Skip")
    expect home.diary().map(entry => entry.reply) == [:waiting, :skipped]
    expect phone.texts(css("h1")) == ["Pizza"]
  })
}

// The four buttons come first. One that isn't there, or isn't ready, isn't pressed.
const controls = [
  ".answer.again", ".answer.not_sure", ".answer.no_more", ".skip", ".home", ".start", ".next",
  ".dead-end .button",
]

// Each run takes a few seconds.
type Seed = Int where 0 <= it <= 19

test "whatever the child presses, as the network comes and goes, no message says again" (seed: Seed)
    with test_tabs {
  set_time_limit(120s)
  play(() => {
    var rng = random.new(seed)
    tablet = first_question(Household())
    tablet.set_network(each(:offline, :lost_request(1_000), :lost_reply(1_000)))
    tablet.click(css(controls[rng.below(4)]))
    for _ in 0..20 {
      match rng.below(10) {
        0 => tablet.set_network(:ok)
        1 => tablet.set_network(:offline)
        2 => if tablet.address() != "/me" { tablet.back() }
        else => {
          control = css(controls[rng.below(controls.size)])
          if is_ready(tablet, control) { tablet.click(control) }
        }
      }

      leave_browser_error_page(tablet)
      wait([1s, 1s, 5s, 45s][rng.below(4)])
      expect not says_again(tablet)
    }
  })
}

test "a press that was left behind is reported, and no notice covers anything on any screen"
    with test_tabs {
  set_time_limit(5m)
  (width, height) = each((320, 568), (568, 320), (390, 700), (700, 390), (1024, 768))
  play(() => {
    home = Household()
    home.parent.send(home.recording(home.activity("Swimming with Gran"), 2, :went_well))
    phone = home.child().open_tab("/me")
    phone.resize(width, height)
    phone.click(css(".start"))
    wait(1s)
    phone.set_network(:offline)
    for step in ["No more", "Home"] { phone.click(step) }
    wait(1m)
    expect_in_full_view(phone, "h1, .dead-end .button", width, height)
    phone.click(css(".dead-end .button"))
    wait(1m)
    expect not says_again(phone)

    phone.set_network(:ok)
    wait(1m)
    expect phone.texts(css(notice)) == ["An earlier press didn't save."]
    expect_in_full_view(phone, "h1, .voice, .start", width, height)

    // The notices pile up, and the buttons stay where they were.
    phone.click(css(".start"))
    wait(1s)
    buttons = phone.bounding_boxes(css(".answer"))
    phone.set_network(:offline)
    phone.click("Skip")
    wait(1m)
    expect_in_full_view(phone, question_parts, width, height)
    expect phone.bounding_boxes(css(".answer")) == buttons
  })
}

// ## Saying why

const reason_parts = "h1, .picture, .opinion, .home, .reason-button, footer > *"

test "on a phone, a reason that fails names its button, hides nothing, and is then saved once"
    with test_tabs {
  set_time_limit(5m)
  (width, height) = each((320, 568), (568, 320), (390, 700), (700, 390), (1024, 768))
  play(() => {
    home = Household()
    pool = home.activity("Swimming with Gran at the big pool today")
    _ = add_reason(home, "Dogs")
    _ = add_reason(home, "Too cold")
    _ = add_reason(home, "Noisy hand dryers on")
    phone = saying_why(home, pool, "No more")
    phone.resize(width, height)
    buttons = phone.bounding_boxes(css(".reason-button"))
    expect buttons.size == 12 and buttons.all(it => {
      (it.width - buttons[0].width).abs() < 0.1 and (it.height - buttons[0].height).abs() < 0.1
    })

    for i, words in phone.bounding_boxes(css(".words")) {
      expect words.y + words.height <= buttons[i].y + buttons[i].height
    }

    phone.set_network(:offline)
    phone.click("Noisy hand dryers on")
    wait(1m)
    expect_in_full_view(phone, reason_parts, width, height)
    phone.click("Too loud")
    wait(1m)
    expect status(phone) == "That didn't save. Press “Too loud”." and not says_again(phone)
    expect_in_full_view(phone, reason_parts, width, height)
    expect phone.bounding_boxes(css(".reason-button")) == buttons
    expect history(home, pool) == ["No more"]

    phone.set_network(:ok)
    phone.click("Too loud")
    expect status(phone) == "You said: Too loud" and history(home, pool) == ["No more, Too loud"]
  })
}
