import test_tabs { css, open_blank_tab, wait }
import vectors { vec2 }
import ./helpers {
  expect_on_the_viewpoint, hold_key, open_memory, save_finds, spot_on_plan, start, text_of,
  viewpoint,
}
import ./rules/walker { arrival }
import ./rules/world { World }
import ./village/story { occasions }

with test_tabs

test "the player comes back to where they stopped" {
  set_time_limit(120s)
  tab = start(found: [0, 1])
  expect tab.texts(css("#street")) == ["School Lane"]
  tab.key_down("s")
  wait(2s)
  tab.key_up("s")
  wait(1s)
  tab.reload()
  expect tab.texts(css("#street")) == ["Well Lane"]
}

test "a saved spot that's under water isn't used" {
  set_time_limit(120s)
  tab = start(found: [0], pose: Pose { spot: vec2(0.0, 47.0), heading: 0.0 })
  expect tab.texts(css("#street")) == ["Well Lane"]
}

test "a saved spot that's inside a wall isn't used" {
  set_time_limit(120s)
  cross = World(1).ruins.subject_of(occasions[6]).axes.origin
  tab = start(found: [0, 1, 2, 3, 4], pose: Pose { spot: cross, heading: 0.0 })
  expect (spot_on_plan(tab) - arrival(5).spot).length() < 0.001
}

test "a saved spot that's inside the church tower isn't used" {
  set_time_limit(120s)
  tower = World(1).ruins.structures.first_where(it => it.kind == :tower) else panic("no tower")
  tab = start(found: [0, 1, 2, 3], pose: Pose { spot: tower.axes.origin, heading: 0.0 })
  expect (spot_on_plan(tab) - arrival(4).spot).length() < 0.001
}

test "a save that makes no sense gives a fresh start" {
  set_time_limit(120s)
  expect start(found: [0, 99]).count(css(".thumbnail.drowned")) == 10
}

test "another tab's finds are taken in, but losing the save doesn't flood the village again" {
  set_time_limit(120s)
  tab = start(found: [0])
  save_finds(tab, [1, 2])
  expect tab.count(css(".thumbnail.found")) == 3
  tab.store(:local, "finds", none)
  expect tab.count(css(".thumbnail.found")) == 3 and tab.count(css(".thumbnail.drowned")) == 7
  tab.reload()
  expect tab.count(css(".thumbnail.found")) == 3
}

test "the game goes on when there's no room to save it" {
  set_time_limit(120s)
  tab = start(pose: viewpoint(0))
  tab.set_storage_full(true)
  tab.click("Hold it up")
  wait(1s)
  expect text_of(tab, "#finds") == "1 of 12 found · water down 0.0 m"
}

test "a find that there was no room to save isn't lost if there's room by the time of a reload" {
  set_time_limit(120s)
  tab = start(pose: viewpoint(0))
  tab.set_storage_full(true)
  tab.click("Hold it up")
  wait(1s)
  tab.set_storage_full(false)
  tab.reload()
  expect text_of(tab, "#finds") == "1 of 12 found · water down 1.4 m"
}

type Unsaved = find | new_village | overwritten_find
type Parting = reload | hide | close

test "whatever couldn't be saved at the time is saved when the player goes, however they go" {
  set_time_limit(120s)
  tab = start(found: [1], pose: viewpoint(0))
  tab.set_storage_full(true)
  wanted = match each(Unsaved.all) {
    :find => {
      tab.click("Hold it up")
      `{"village":1,"found":[1,0],"dug":[]}`
    }
    :new_village => {
      for button in ["How to play", "Another village", "Start again"] { tab.click(button) }
      `{"village":2,"found":[],"dug":[]}`
    }
    :overwritten_find => {
      save_finds(tab, [0])
      `{"village":1,"found":[0,1],"dug":[]}`
    }
  }

  wait(1s)
  expect tab.stored(:local, "finds") != wanted
  tab.set_storage_full(false)
  match each(Parting.all) {
    :reload => tab.reload()
    :hide => tab.hide()
    :close => tab.close()
  }

  expect open_blank_tab().stored(:local, "finds") == wanted
}

test "a find that another tab saves over is put back, so a reload doesn't raise the water" {
  set_time_limit(120s)
  tab = start(found: [0])

  // A browser has no lock on its storage, so this is what's left if both save at the same moment.
  save_finds(tab, [1])
  tab.reload()
  expect text_of(tab, "#finds") == "2 of 12 found · water down 2.9 m"
}

test "two tabs that each find a picture at the same time both keep both" {
  set_time_limit(240s)
  (one, other) = (start(pose: viewpoint(0)), start(pose: viewpoint(1)))
  other.click("Haytime, to find")
  one.click("Hold it up")
  other.click("Hold it up")
  wait(1s)
  expect text_of(one, "#finds") == "2 of 12 found · water down 0.0 m"
  other.reload()
  expect text_of(other, "#finds") == "2 of 12 found · water down 2.9 m"
}

test "the bells stay off once they've been turned off" {
  set_time_limit(120s)
  tab = start(found: [0])
  expect tab.attribute("Bells", "aria-pressed") == "true"
  tab.click("Bells")
  tab.reload()
  expect tab.attribute("Bells", "aria-pressed") == "false"
}

test "a keepsake that another tab saves over is put back, and a later village has none" {
  set_time_limit(120s)
  tab = start(found: [0, 1], dug: [0])
  expect text_of(tab, "#keepsakes") == "1 of 12 keepsakes"
  save_finds(tab, [0, 1], dug: [1])
  tab.reload()
  expect text_of(tab, "#tally") == "2 of 12 found · water down 2.9 m 2 of 12 keepsakes"
  save_finds(tab, [0], village: 2)
  expect text_of(tab, "#keepsakes") == "0 of 12 keepsakes"
}

test "a reload in a memory returns to the viewpoint, even if another tab has saved its own spot" {
  set_time_limit(120s)
  tab = open_memory(3)
  hold_key(tab, "a", 2s)
  wait(1s)
  if each(false, true) {
    tab.store(:local, "footprints", `{"village":1,"x":0,"y":311,"heading":0}`)
  }

  tab.reload()
  expect_on_the_viewpoint(tab, 3)
  expect tab.count(css("#past")) == 0
  expect text_of(tab, "#finds") == "4 of 12 found · water down 5.8 m"
}
