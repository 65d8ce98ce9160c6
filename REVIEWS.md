# Reviews

## 2027-01-08, at 54ccd8a

One small bug. No find or keepsake was lost, and the water never rose, except as README.md warns.

### What was tried

- **The built page, in Chromium:** all twelve pictures of village 1, each from half a meter off by Gran's advice. The tin's trips, double clicks, the tin opened during a dig or a match, Space and Enter in a memory, her door from the side, and Enter held on "Another village". Two tabs digging at once, storage that's full or refused, saves that are edited or cut short, and windows from 1 by 1 to 5120 by 1440.
- **About 2,500 random steps,** by mouse, keys and touch, with reloads. The page never panicked, no tally went back, and the player stayed dry.
- **The rules, on more villages:** play to the end, trips and keepsakes up to village 500, distant matches in 601 to 1,500, rings behind rubble up to 200, and sills and Gran's way to a keepsake up to 1,000.

### Bugs

1. **A walk is forgotten if the page goes before the player has rested.** In village 1 with eleven pictures found, stand on the lane at Waterside, facing uphill, and hold W for seven seconds. That's 30 m, to Weavers' Row. Close the tab while walking, or let go and reload 0.2 s later.
   - Right: the player comes back in Weavers' Row, or a step or two short, since README.md says that their position is kept.
   - Seen: they're on Waterside, exactly where they set off, with no warning. Finds are kept.

### For the owner to decide

1. **Does a window survive if only its sill is left?** README.md's Limits says that a sill's end counts as a corner after the wall beside it has fallen. In villages 1 to 1,000, 16 pictures have three features only because of that, which SPEC.md may rule out. The worst is village 81's "Outside the Fleece", where three of the four "window" rings are on such ends, and two of those are low ledges on a toppled wall. The next is village 99's "Miss Ward's class". The dots still lead to a match.
2. **Should Gran lead the player round a corner?** In a memory she points straight at the keepsake, though some lie round one. Doing just as she says never reaches 34 of the 12,000 in villages 1 to 1,000. The first is village 182's "Tom and me", where she goes on saying "Forward, about 29 paces" to a player who's stopped by a building. They can walk round it.
3. **Should a save that can't be read say so?** With the last three characters cut from a save of nine finds, the page opens as a new game, as README.md says, but tells the player nothing. A save that fails for lack of room does give a notice.
4. **Should the letter keys suit other keyboards?** Walking goes by a key's place, and the shortcuts by its letter. With Colemak's key events, the key that turns right also digs a hole, and holds the player for that second. With Russian ones, F, G, N and T do nothing. The buttons work in both.

## 2027-01-08, at cb7d0c5

Two bugs, and neither loses a find. The code hasn't changed since the review above, so its bug and its questions still stand.

### What was tried

This one looked where that one didn't, on the built page in Chromium unless it says otherwise.

- **What a browser can do to a page:** a graphics reset, being killed after a find, Back to a cached page after another tab's find, a frozen tab while another leaves the village, high contrast, larger text, and windows smaller than README.md allows for.
- **The painting, by eye:** all twelve memories of village 1, her door from 0.3 to 1.9 m, the bridge, inside a ruin, and the village's edges.
- **Input:** where the yes to "Another village" falls at 16 window sizes, Caps Lock, a focused button that becomes disabled, keys pressed under a dialog, and walking during a dig.
- **A long visit:** a minute idle and 60 trips from the tin added under 1 MB to the script's heap. Villages 2 to 41 each loaded in under 3 s.
- **The rules alone, on more villages:** her door can be walked to, and every street's starting spot has room, up to village 300. Gran's way to each viewpoint was followed up to village 100.

### Bugs

1. **After a graphics reset, all twelve photographs are blank until a reload.** Open village 1 with three pictures found, in a Chromium that draws canvases through its GPU process, and have that process restart, as it does when a graphics driver resets. I used DevTools' `Browser.crashGpuProcess`, with `--enable-gpu --use-angle=swiftshader --enable-unsafe-swiftshader --ignore-gpu-blocklist --enable-gpu-rasterization`.
   - Right: the view and the prints come back once the browser has restored the canvases, which it did. The game is played by looking at the prints, and README.md says that the canvas comes to show what a reload would paint, after any change.
   - Seen: the view was still black 30 s later, and came back only when the player moved. The prints stayed blank in the hand, in the strip, held up and in the tin, even after walking and choosing another. Nothing tells the player that a reload brings them back.
2. **A player who walks right up to her door sees no room when it opens.** In village 1 at 1280 by 720, with all twelve pictures and keepsakes, choose "Walk it as it was". From the road in front of her house, hold W until the door stops you, 0.35 m from it. Choose "Use her key", and then "Put aside". A click on the door walks to the same spot.
   - Right: the hearth shows, as in TICKET.md's case 4. README.md says that the key works within 2 m, and that the player can look in.
   - Seen: the window is plain orange, with a blue stripe down its left side. No fire shows from 0.8 m or nearer, and only its tip from 1 m. Stepping back to 1.5 m shows the hearth, but nothing suggests that.

### For the owner to decide

1. **Should Gran send the player by the lane in the ruins?** README.md promises her advice only to someone who keeps to the roads, but she points straight at the viewpoint, and her words replace "Follow the lane down". In village 1, walk on from "New shoes for Bonny", ask her the way to "Our Peggy's wedding", and do as she says. The player ends up against a wall, while she goes on saying "Forward, about 15 paces". The same happened on the way to "Miss Ward's class" and "Tom and me". By the rules alone, it stops 2 to 10 of the twelve walks in each of villages 1 to 100, and most often six or seven. The player can walk round. Starting from "Go to its street", just one walk in 1,200 is stopped.
2. **May a crash raise the water?** README.md's Limits says so, but SPEC.md says that it never rises. I found a fourth picture, let the water fall, and killed Chromium 20 s after the find. It reopened with three found and the water 1.4 m higher, and said nothing. A find that was 75 s old was kept.
3. **Should "Start again" keep clear of "Another village"?** At 800 by 280, it opens over the top of the help's "Another village" button. Two taps at (536, 200), about half a second apart, left village 1 for good, with its eleven finds and nine keepsakes. A quicker second tap is ignored, and the buttons don't overlap at the other 15 sizes.
