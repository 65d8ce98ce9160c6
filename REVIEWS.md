# Reviews

## 2027-01-08, at 54ccd8a

One small bug. No find or keepsake was lost, and the water never rose, except as README.md warns.

### What was tried

- **The built page, in Chromium:** all twelve pictures of village 1, each from half a meter off by Gran's advice. The tin's trips, double clicks, the tin opened during a dig or a match, Space and Enter in a memory, her door from the side, and Enter held on "Another village". Two tabs digging at once, storage that's full or refused, saves that are edited or cut short, and windows from 1 by 1 to 5120 by 1440.
- **About 2,500 random steps,** by mouse, keys and touch, with reloads. The page never panicked, no tally went back, and the player stayed dry.
- **The rules, on more villages:** play to the end, trips and keepsakes up to village 500, distant matches in 601 to 1,500, rings behind rubble up to 200, and sills and Gran's way to a keepsake up to 1,000.

### Bugs

1. **A walk is forgotten if the page goes before the player has rested.** In village 1 with eleven pictures found, stand on the lane at Waterside, facing uphill, and hold W for seven seconds. That's 30 m, to Weavers' Row. Close the tab while walking, or let go and reload 0.2 s later.
   - Right: the player comes back in Weavers' Row, or a step or two short, since README.md says that their position is kept.
   - Seen: they're on Waterside, exactly where they set off, with no warning. Finds are kept.

### For the owner to decide

1. **Does a window survive if only its sill is left?** README.md's Limits says that a sill's end counts as a corner after the wall beside it has fallen. In villages 1 to 1,000, 16 pictures have three features only because of that, which SPEC.md may rule out. The worst is village 81's "Outside the Fleece", where three of the four "window" rings are on such ends, and two of those are low ledges on a toppled wall. The next is village 99's "Miss Ward's class". The dots still lead to a match.
2. **Should Gran lead the player round a corner?** In a memory she points straight at the keepsake, though some lie round one. Doing just as she says never reaches 34 of the 12,000 in villages 1 to 1,000. The first is village 182's "Tom and me", where she goes on saying "Forward, about 29 paces" to a player who's stopped by a building. They can walk round it.
3. **Should a save that can't be read say so?** With the last three characters cut from a save of nine finds, the page opens as a new game, as README.md says, but tells the player nothing. A save that fails for lack of room does give a notice.
4. **Should the letter keys suit other keyboards?** Walking goes by a key's place, and the shortcuts by its letter. With Colemak's key events, the key that turns right also digs a hole, and holds the player for that second. With Russian ones, F, G, N and T do nothing. The buttons work in both.
