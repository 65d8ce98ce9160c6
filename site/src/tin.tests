import test_tabs { css, wait }
import ./helpers {
  face_the_keepsake, first, move_to, open_memory, save_finds, sights, start, text_of,
}
import ./rules/camera { Pose }
import ./rules/world { World }

with test_tabs

test "the tin lists all twelve, and says nothing new about a picture that isn't found" {
  set_time_limit(120s)
  tab = start(found: first(3), dug: [1])
  tab.press("t")
  entries = tab.texts(css(".tin li"))
  expect entries.size == 12 and tab.count(css(".tin canvas")) == 6
  expect entries[0] == "Mam and me, 1935 “{occasions[0].memory}” Still in the silt"
  expect entries[1].starts_with(
    "Haytime, 1937 “{occasions[1].memory}” The sickle “Uncle Seth hunted"
  )
  expect entries[3..5] == ["Miss Ward’s class, 1940 to find", "New shoes for Bonny, 1942 to find"]
  expect entries[5] == "Our Peggy’s wedding, 1944 under water"
  expect tab.count(css(".tin .keepsake")) == 1
    and text_of(tab, ".tin header p") == "1 of 12 keepsakes"
  tab.click("Close the tin")
  expect tab.count(css(".tin")) == 0
}

test "the tin has each print beside what the player sees from its viewpoint" {
  set_time_limit(120s)
  tab = start(found: first(7), pose: World(1).pictures[6].viewpoint)
  wait(2s)

  // In this window the frame is 720 pixels wide, and its corner is at (280, 120).
  shares = [0.1, 0.3, 0.5, 0.7, 0.9]
  seen = shares.map(x => tab.color_at(css("#present"), 280.0 + 720.0 * x, 120.0 + 480.0 * 0.4))
  tab.click("The tin")
  wait(1s)
  (print, today) = (css(".tin li:nth-child(7) .print"), css(".tin li:nth-child(7) .today"))
  (left, right) = (tab.bounding_box(print), tab.bounding_box(today))
  expect left.y == right.y and left.x + left.width < right.x
  for i, x in shares {
    color = tab.color_at(today, right.width * x, right.height * 0.4)
    expect (color.r - seen[i].r).abs() + (color.b - seen[i].b).abs() < 12
  }
}

test "the tin opens in a memory too, and stops a walk" {
  set_time_limit(120s)
  tab = open_memory(0)
  tab.key_down("s")
  tab.click("The tin")
  before = sights(tab, "#past")
  wait(1s)
  expect sights(tab, "#past") == before
  expect text_of(tab, ".tin .buried") == "Still in the silt"
  save_finds(tab, [0], dug: [0])
  expect text_of(tab, ".tin .kept b") == "The scrubbing brush"
  expect text_of(tab, ".guide") == "You have this memory’s keepsake in the tin."
}

test "a save from before keepsakes has all its finds, and can earn them" {
  set_time_limit(240s)
  world = World(7)
  tab = start()
  save_finds(tab, first(12), village: 7)
  move_to(tab, world.pictures[1].viewpoint, village: 7)
  expect text_of(tab, "#tally") == "12 of 12 found · water down 17.3 m 0 of 12 keepsakes"
  tab.click("The tin")
  expect tab.count(css(".pair .print")) == 12 and tab.count(css(".pair .today")) == 12
  expect tab.texts(css(".recalled")) == occasions.map(it => "“{it.memory}”")
  expect tab.texts(css(".buried")) == List.filled(12, "Still in the silt")
  tab.press("escape")

  tab.click("Haytime, found")
  tab.click("Hold it up")
  wait(4500ms)
  face_the_keepsake(tab, world, 1)
  expect tab.count(css(".glint")) == 1
  tab.click("Walk on")
  move_to(tab, Pose { spot: world.keepsakes[1], heading: 0.0 }, village: 7)
  tab.click("Dig")
  wait(1100ms)
  expect text_of(tab, ".unearthed h2") == "The sickle"
  expect text_of(tab, "#keepsakes") == "1 of 12 keepsakes"
}
