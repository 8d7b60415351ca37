import tasks
import test_tabs { css }
import server/scenarios { TestClient, anonymous, becomes_true, kill, start, wait }
import ../share/opinions { Opinion }
import ../share/reason_kinds { Standard }
import ./household { Household, answering, giving, history, warned_of }
import ./invitations
import ./main { play }
import ./people

with scenarios

fn unseen(home: Household, adult: TestClient) -> List<Unseen> {
  adult.send(Server.warnings.mine(home.id))
}

test "each parent is warned once, until they themselves have seen it" with test_tabs {
  set_time_limit(120s)
  play(() => {
    home = Household()
    (ann, bo, di) = (copy home.parent, home.adult("Bo", :parent), home.adult("Di", :sitter))
    (trampoline, mia) = (home.activity("Trampoline"), home.child())
    di.send(home.recording(trampoline, 0, :went_well))
    tab = ann.open_tab("/family/{home.id}")
    answer = mia.send(answering(trampoline, 0, :not_sure))
    wait(2h)
    for reason in [Standard.it_hurt, :fun, :it_hurt, :fun] {
      mia.send(giving(trampoline, answer, reason))
      wait(2m)
    }

    expect home.diary()[0].reason?.words == "Fun"
    expect becomes_true(15s, () => tab.count(css("main > .warnings:first-child")) == 1)
    expect tab.texts(css(".warnings :is(p, small)"))
      == ["Mia said “It hurt” about Trampoline.", "Mar 1, 2027, 11:00 AM"]
    expect warned_of(home, bo) == ["It hurt"] and warned_of(home, di).is_empty()
    expect warned_of(home, home.adult("Gran", :relative)).is_empty()

    tab.click("Mark as seen")
    expect tab.count(css(".warnings")) == 0
    kill()
    start([])
    cy = home.adult("Cy", :parent)
    expect [copy ann, copy bo, copy cy].map(it => warned_of(home, it).size) == [0, 1, 0]

    wait(24h)
    mia.send(giving(trampoline, mia.send(answering(trampoline, none, :no_more)), :scary))
    expect warned_of(home, ann) == ["Scary"] and warned_of(home, cy) == ["Scary"]
    expect bo.open_tab("/family/{home.id}").texts(css(".warnings b")) == ["“Scary”", "“It hurt”"]
  })
}

test "only It hurt and Scary warn, each once for an answer, and a new answer clears neither" {
  play(() => {
    home = Household()
    (pool, mia) = (home.activity("Swimming"), home.child())
    for opinion in [Opinion.no_more, :again] {
      answer = mia.send(answering(pool, none, opinion))
      for reason in Standard.all { mia.send(giving(pool, answer, reason)) }
    }

    expect warned_of(home, home.parent) == ["It hurt", "Scary", "It hurt", "Scary"]
  })
}

test "a warning that has been seen comes back if the child does, and an old screen can't clear it" {
  play(() => {
    home = Household()
    (pool, mia) = (home.activity("Swimming"), home.child())
    answer = mia.send(answering(pool, none, :no_more))
    mia.send(giving(pool, answer, :it_hurt))
    marking = Server.warnings.mark_seen(home.id, unseen(home, home.parent)[0].id)
    home.parent.send(marking)
    mia.send(giving(pool, answer, :it_hurt))
    expect warned_of(home, home.parent).is_empty()

    for reason in [Standard.fun, :it_hurt] { mia.send(giving(pool, answer, reason)) }
    home.parent.send(marking)
    expect warned_of(home, home.parent) == ["It hurt"]
  })
}

test "nobody else can clear a parent's warning, even by removing them for a while" {
  play(() => {
    home = Household()
    (pool, mia, bo) = (home.activity("Swimming"), home.child(), home.adult("Bo", :parent))
    mia.send(giving(pool, mia.send(answering(pool, none, :no_more)), :it_hurt))
    marking = Server.warnings.mark_seen(home.id, unseen(home, bo)[0].id)
    home.parent.send(marking)
    for outsider in [copy mia, Household("Bob", "Leo").parent, anonymous()] {
      expect unseen(home, outsider) fails _ and outsider.send(marking) fails _
    }

    for role in [Role.sitter, :parent] {
      home.parent.send(Server.people.remove(home.id, home.id_of("Bo")))
      _ = bo.send(Server.invitations.accept(home.code(role)))
      expect warned_of(home, bo).size == if role == :parent { 1 } else { 0 }
    }
  })
}

test "a double tap marks just one warning as seen" with test_tabs {
  play(() => {
    home = Household()
    (pool, mia) = (home.activity("Swimming"), home.child())
    answer = mia.send(answering(pool, none, :no_more))
    for reason in [Standard.it_hurt, :scary] { mia.send(giving(pool, answer, reason)) }
    tab = home.parent.open_tab("/family/{home.id}")
    for _ in 0..2 { tab.tap(css(".warnings li:first-child button")) }
    expect warned_of(home, home.parent) == ["It hurt"]
  })
}

test "a reason and its warnings are saved together, and once, even if the server crashes" {
  set_time_limit(120s)
  play(() => {
    home = Household()
    (pool, mia) = (home.activity("Swimming"), home.child())
    hurting = giving(pool, mia.send(answering(pool, none, :no_more)), :it_hurt)
    _ = simulate(() => mia.post_call(hurting))
    expect (history(home, pool) == ["No more, It hurt"]) == (warned_of(home, home.parent).size == 1)
    mia.send(hurting)
    expect history(home, pool) == ["No more, It hurt"]
      and warned_of(home, home.parent) == ["It hurt"]
  })
}

test "two tabs and a parent, all at once, lose no warning and double none" {
  set_time_limit(120s)
  play(() => {
    home = Household()
    (pool, mia, bo) = (home.activity("Swimming"), home.child(), home.adult("Bo", :parent))
    answer = mia.send(answering(pool, none, :no_more))
    mia.send(giving(pool, answer, :scary))
    racers = [
      (copy mia, giving(pool, answer, :it_hurt)),
      (copy mia, giving(pool, answer, :it_hurt)),
      (copy bo, Server.warnings.mark_seen(home.id, unseen(home, bo)[0].id)),
    ]

    _ = simulate(only: [], () => tasks.map_index(3, i => racers[i].0.post_call(racers[i].1)))
    expect history(home, pool) == ["No more, It hurt, Scary"]
    expect warned_of(home, home.parent) == ["It hurt", "Scary"]
      and warned_of(home, bo) == ["It hurt"]
  })
}
