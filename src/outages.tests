// What the child sees when the network fails.
import random
import test_tabs { BoundingBox, BrowserTab, css }
import server/scenarios { wait }
import ./household { Household, add_reason, history }
import ./main { play }
import ./screens {
  first_question, is_inside, is_ready, leave_browser_error_page, notice, saying_why, says_again,
  status,
}

with scenarios

// Expects these to be inside the window, and clear of each other and of every notice.
fn expect_in_full_view(tablet: BrowserTab, selector: Str, width: Int, height: Int) {
  boxes = tablet.bounding_boxes(css(selector))
  notices = tablet.bounding_boxes(css(notice))
  window = BoundingBox { x: 0.0, y: 0.0, width: F64(width), height: F64(height) }
  for box in boxes + notices { expect is_inside(box, window) }
  for box in boxes {
    expect (boxes + notices).count(other => other.overlaps(box)) == 1
  }
}

const question_parts = "h1, .picture, .day, .home, .answer, footer > *"

test "on a phone, a failed skip names its button, and hides nothing" with test_tabs {
  set_time_limit(120s)
  (width, height) = each((390, 700), (700, 390))
  play(() => {
    home = Household()
    phone = first_question(home)
    phone.resize(width, height)
    phone.set_network(:offline)
    phone.click("Skip")
    wait(1m)
    expect not says_again(phone)
    expect status(phone) == "That didn't save. Press “Skip”."
    expect_in_full_view(phone, question_parts, width, height)

    phone.set_network(:ok)
    phone.click("Skip")
    expect home.diary().map(entry => entry.reply) == [:waiting, :skipped]
    expect phone.texts(css("h1")) == ["Pizza"]
  })
}

test "a skip that failed is saved by the next press, however the network failed" with test_tabs {
  set_time_limit(120s)
  play(() => {
    home = Household()
    tablet = first_question(home)
    tablet.set_network(each(:offline, :lost_request(1_000), :lost_reply(1_000)))
    tablet.click("Skip")
    wait(1m)
    expect status(tablet) == "That didn't save. Press “Skip”."
    tablet.set_network(:ok)
    tablet.click("Skip")
    expect home.diary()[1].reply == :skipped and tablet.texts(css("h1")) == ["Pizza"]
  })
}

// The four buttons come first. One that isn't there, or isn't ready, isn't pressed.
const controls = [
  ".answer.again", ".answer.not_sure", ".answer.no_more", ".skip", ".home", ".start", ".next",
  ".dead-end .button",
]

// Each run takes a few seconds.
type Seed = Int where 0 <= it <= 19

test "whatever the child presses, as the network comes and goes, no message says again" (seed: Seed)
    with test_tabs {
  set_time_limit(120s)
  play(() => {
    var rng = random.new(seed)
    tablet = first_question(Household())
    tablet.set_network(each(:offline, :lost_request(1_000), :lost_reply(1_000)))
    tablet.click(css(controls[rng.below(4)]))
    for _ in 0..20 {
      match rng.below(10) {
        0 => tablet.set_network(:ok)
        1 => tablet.set_network(:offline)
        2 => if tablet.address() != "/me" { tablet.back() }
        else => {
          control = css(controls[rng.below(controls.size)])
          if is_ready(tablet, control) { tablet.click(control) }
        }
      }

      leave_browser_error_page(tablet)
      wait([1s, 1s, 5s, 45s][rng.below(4)])
      expect not says_again(tablet)
    }
  })
}

test "of two presses that fail, the child is told of just the last, be it an answer or a skip"
    with test_tabs {
  set_time_limit(120s)
  (first, gap, last) = each(
    ("Again", 5s, "No more"),
    ("Skip", 5s, "No more"),
    ("Skip", 40s, "Not sure"),
    ("Again", 40s, "Skip"),
  )

  play(() => {
    tablet = first_question(Household())
    tablet.set_network(:offline)
    tablet.click(first)
    wait(gap)
    tablet.click(last)
    wait(1m)
    expect status(tablet) == "That didn't save. Press “{last}”." and not says_again(tablet)
    tablet.set_network(:ok)
    wait(1m)
    expect tablet.count(css(notice)) == 0
  })
}

test "a press that was left behind is reported, and no notice covers anything on any screen"
    with test_tabs {
  set_time_limit(5m)
  (width, height) = each((320, 568), (568, 320), (390, 700), (700, 390), (1024, 768))
  play(() => {
    home = Household()
    home.parent.send(home.recording(home.activity("Swimming with Gran"), 2, :went_well))
    phone = home.child().open_tab("/me")
    phone.resize(width, height)
    phone.click(css(".start"))
    wait(1s)
    phone.set_network(:offline)
    for step in ["No more", "Home"] { phone.click(step) }
    wait(1m)
    expect_in_full_view(phone, "h1, .dead-end .button", width, height)
    phone.click(css(".dead-end .button"))
    wait(1m)
    expect not says_again(phone)

    phone.set_network(:ok)
    wait(1m)
    expect phone.texts(css(notice)) == ["An earlier press didn't save."]
    expect_in_full_view(phone, "h1, .voice, .start", width, height)

    // The notices pile up, and the buttons stay where they were.
    phone.click(css(".start"))
    wait(1s)
    buttons = phone.bounding_boxes(css(".answer"))
    phone.set_network(:offline)
    phone.click("Skip")
    wait(1m)
    expect_in_full_view(phone, question_parts, width, height)
    expect phone.bounding_boxes(css(".answer")) == buttons
  })
}

// ## Saying why

const reason_parts = "h1, .picture, .opinion, .home, .reason-button, footer > *"

test "on a phone, a reason that fails names its button, hides nothing, and is then saved once"
    with test_tabs {
  set_time_limit(5m)
  (width, height) = each((320, 568), (568, 320), (390, 700), (700, 390), (1024, 768))
  play(() => {
    home = Household()
    pool = home.activity("Swimming with Gran at the big pool today")
    _ = add_reason(home, "Dogs")
    _ = add_reason(home, "Too cold")
    _ = add_reason(home, "Noisy hand dryers on")
    phone = saying_why(home, pool, "No more")
    phone.resize(width, height)
    buttons = phone.bounding_boxes(css(".reason-button"))
    expect buttons.size == 12 and buttons.all(it => {
      (it.width - buttons[0].width).abs() < 0.1 and (it.height - buttons[0].height).abs() < 0.1
    })

    for i, words in phone.bounding_boxes(css(".words")) {
      expect words.y + words.height <= buttons[i].y + buttons[i].height
    }

    phone.set_network(:offline)
    phone.click("Noisy hand dryers on")
    wait(1m)
    expect_in_full_view(phone, reason_parts, width, height)
    phone.click("Too loud")
    wait(1m)
    expect status(phone) == "That didn't save. Press “Too loud”." and not says_again(phone)
    expect_in_full_view(phone, reason_parts, width, height)
    expect phone.bounding_boxes(css(".reason-button")) == buttons
    expect history(home, pool) == ["No more"]

    phone.set_network(:ok)
    phone.click("Too loud")
    expect status(phone) == "You said: Too loud" and history(home, pool) == ["No more, Too loud"]
  })
}

test "the last reason pressed is the one that counts, and the child is told of just that"
    with test_tabs {
  set_time_limit(120s)
  play(() => {
    home = Household()
    pool = home.activity("Swimming")
    tablet = saying_why(home, pool, "No more")
    tablet.set_network(each(:offline, :lost_request(1_000), :lost_reply(1_000)))
    tablet.click("Scary")
    wait(each(5s, 1m))
    tablet.click("Fun")
    wait(1m)
    expect status(tablet) == "That didn't save. Press “Fun”." and not says_again(tablet)

    tablet.set_network(:ok)
    for words in ["Fun", "Scary", "Fun"] {
      tablet.click(words)
      wait(1m)
      expect status(tablet) == "You said: {words}" and home.diary()[0].reason?.words == words
    }

    expect tablet.count(css(notice)) == 0
  })
}

test "a reason that was left behind is reported" with test_tabs {
  play(() => {
    home = Household()
    tablet = saying_why(home, home.activity("Swimming"), "No more")
    tablet.set_network(:offline)
    for step in ["It hurt", "Back"] { tablet.click(step) }
    wait(1m)
    expect tablet.texts(css(notice)).has("An earlier press didn't save.") and not says_again(tablet)
  })
}

test "Say why waits for the last answer that was pressed, so that no reason goes to another"
    with test_tabs {
  play(() => {
    tablet = first_question(Household())
    tablet.click("Again")
    tablet.set_network(:offline)
    tablet.click("No more")
    expect tablet.is_disabled("Say why")
    wait(1m)
    expect not tablet.is_visible("Say why")
    tablet.set_network(:ok)
    for step in ["No more", "Say why"] { tablet.click(step) }
    expect tablet.texts(css(".opinion")) == ["No more"]
  })
}
