import test_tabs { css }
import server/scenarios { anonymous, becomes_true }
import ./activities { Details }
import ./household { Household, add_reason, sample_photo }
import ./main { play }
import ./screens { saying_why }
import ./own_reasons

with scenarios

test "a parent gives an activity a photo, and takes it away" with test_tabs {
  set_time_limit(120s)
  play(() => {
    home = Household()
    tab = home.parent.open_tab("/family/{home.id}/activities/{home.activity("Park").id}")
    tab.add_file("notes.png", "image/png", "not a picture")
    tab.type(css("input[type=file]"), "notes.png")
    expect becomes_true(
      15s,
      () => tab.screen().contains("That file couldn't be read as a picture."),
    )

    tab.add_file("park.png", "image/png", sample_photo().bytes)
    tab.type(css("input[type=file]"), "park.png")
    expect becomes_true(15s, () => tab.count(css("img.picture")) == 1)
    tab.click("Remove the photo")
    expect tab.count(css("img.picture")) == 0
  })
}

test "only a parent can set a photo, only the family can see it, and an edit keeps it" {
  play(() => {
    home = Household()
    park = home.activity("Park")
    setting = Server.photos.set(home.id, park.id, sample_photo())
    expect home.adult("Sam", :sitter).send(setting) fails e and e.kind is :forbidden
    home.parent.send(setting)
    renaming = calls.Edit.of(Details { name: "Park" }, Details { name: "Big park" })
    _ = home.parent.send(Server.activities.change(home.id, park.id, renaming))

    id = home.parent.send(Server.activities.list(home.id))[0].photo else panic("it has a photo")
    expect home.child().get("/photos/{id}").status() == 200
    expect Household("Bob", "Leo").parent.get("/photos/{id}").status() == 404
    expect anonymous().get("/photos/{id}").status() == 401
  })
}

test "a parent gives a reason a photo, which is on the child's button, and takes it away"
    with test_tabs {
  set_time_limit(120s)
  play(() => {
    home = Household()
    _ = add_reason(home, "Dogs")
    tab = home.parent.open_tab("/family/{home.id}/why")
    tab.click("Change the picture for Dogs")
    tab.add_file("dog.png", "image/png", sample_photo().bytes)
    tab.type(css("input[type=file]"), "dog.png")
    expect becomes_true(15s, () => tab.count(css(".own li img")) == 1)
    expect saying_why(home, home.activity("Park"), "No more").count(css(".reason-button img")) == 1
    tab.click("Remove the photo")
    expect tab.count(css("img")) == 0
  })
}

test "only a parent can set a reason's photo, and only the family can see it, even once it's put away" {
  play(() => {
    home = Household()
    dogs = add_reason(home, "Dogs")
    setting = Server.photos.set_for_reason(home.id, dogs, sample_photo())
    expect home.adult("Sam", :sitter).send(setting) fails e and e.kind is :forbidden
    home.parent.send(setting)
    home.parent.send(Server.own_reasons.put_away(home.id, dogs))

    id = home.parent.send(Server.own_reasons.list(home.id))[0].card.photo
      else panic("it has a photo")
    expect home.child().get("/photos/{id}").status() == 200
    expect Household("Bob", "Leo").parent.get("/photos/{id}").status() == 404
    expect anonymous().get("/photos/{id}").status() == 401
  })
}
