// An It hurt or a Scary that's lost in an outage is saved along with a later reason.
import test_tabs
import server/scenarios { TestClient, wait }
import ./household { Household }
import ./main { play }
import ./questions { status }
import ./reasons { history, saying_why }
import ./warnings

with scenarios

// Oldest first.
fn warned_of(home: Household, parent: TestClient) -> List<Text> {
  parent.send(Server.warnings.mine(home.id)).reversed().map(it => it.reason.words)
}

test "an It hurt that's lost just before Too loud is saved, and warns each parent" with test_tabs {
  play(() => {
    home = Household()
    (pool, bo) = (home.activity("Swimming"), home.adult("Bo", :parent))
    tablet = saying_why(home, pool, "No more")
    tablet.set_network(:offline)
    tablet.click("It hurt")
    wait(20s)
    tablet.click("Too loud")
    wait(15s)
    tablet.set_network(:ok)
    wait(1m)
    expect status(tablet) == "You said: Too loud" and home.diary()[0].reason?.words == "Too loud"
    expect history(home, pool) == ["No more, Too loud, It hurt"]
    expect warned_of(home, home.parent) == ["It hurt"] and warned_of(home, bo) == ["It hurt"]
  })
}

test "after a long outage, the next press saves Scary and It hurt too, in order" with test_tabs {
  play(() => {
    home = Household()
    (pool, bo) = (home.activity("Swimming"), home.adult("Bo", :parent))
    tablet = saying_why(home, pool, "No more")
    tablet.set_network(:offline)
    for words in ["Scary", "It hurt", "Too loud"] {
      tablet.click(words)
      wait(20s)
    }

    wait(4m)
    expect status(tablet) == "That didn't save. Press “Too loud”."
    tablet.set_network(:ok)
    tablet.click("Too loud")
    expect status(tablet) == "You said: Too loud"
    expect history(home, pool) == ["No more, Too loud, It hurt, Scary"]
    for parent in [copy home.parent, bo] { expect warned_of(home, parent) == ["Scary", "It hurt"] }
  })
}
