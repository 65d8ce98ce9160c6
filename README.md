# The Village Comes Back

This is a game of looking closely. A drought is emptying the reservoir that drowned your grandmother's village, and you walk its ruins with her twelve photographs to find where each was taken. When the surviving corners line up, the past fades in and shows where a keepsake was left. The water then gives back another street.

It's a web page that draws on a 2D canvas, and is written in Stet. Stet's pages are experimental, and this one has been tried only in Chromium.

- [Start it and play](#start-it-and-play)
- [The rules, and what's proved](#the-rules-and-whats-proved)
- [Working on it](#working-on-it)

## Start it and play

You need Stet, and Node 22.15 or later. Run this in the project's folder, and open http://127.0.0.1:8080.

    stet run --watch

| To | Use |
|-|-|
| Walk | W A S D, ↑ ↓, or a click or tap on the ground |
| Turn | ← →, Q E, or a drag |
| Make a fine adjustment | A short tap on a key, or on the pad of arrows |
| Hold up or lower the picture | Space. Use Enter to press a button |
| Choose a picture | The strip along the bottom, or N |
| Get directions | Ask Gran, or G |
| Leave a memory | Walk on. Space does nothing in one |
| Dig where you stand | Dig, or F |
| See your finds, or save a walk | The tin, or T |

### Your first picture and keepsake

A new game always begins in the same village. If you've played before, use a private window.

1. Choose "Walk down". You're on Fell Road, with "Mam and me" in your hand.
2. Press G, and Gran says "Turn to your right, love." Do as she says, turning with Q and E and walking with W A S D, until she says "That’s the very spot. Hold it up, and keep still."
3. Press Space, and wait. The past fades in, and the heading says "1 of 12 found".
4. Press G again, and follow her across the lane until she says "It’s at your feet. Remember the stones." You're beside the barn with the big arch. The spot is two paces out from the end wall that faces the lane, and a pace or two downhill of that wall's middle.
5. Choose "Walk on". You're back where the picture was taken, in the ruins, and the water begins to leave Well Lane.
6. Turn left, cross the lane to the ruined barn, and stand on that same spot.
7. Press F, and the scrubbing brush comes up. If Gran says "Close, love", move a pace and dig again. Choose "Put it in the tin", and the heading says "1 of 12 keepsakes".

## The rules, and what's proved

Under each subject, **Proved** is what `stet prove` shows for every village, and **Only tested** is what tests try on examples. Nothing outside a Proved list is proved, and two gaps are common to all of those lists:

- **The geometry is only tested.** The proofs show that the game goes by its own checks, and not that those are right. The checks say how high the ground and each street's water are, what's dry, where a point falls in the frame, what's a corner, what's in sight, where there's room to stand, and what's a clear way.
- **That the player can walk from one place to another is only tested.**

"Many villages" means some fixed ones and 200 generated numbers.

### The water

A match *earns* the next street at once. That street is *uncovered* some seconds later, when the water has left it.

**Proved**
- The water never rises over a place that has been uncovered, and no find or keepsake is forgotten.
- It falls only when the player is in the ruins, and the past has faded.
- The player is never in the water, however they came to be where they are.

The first two hold while the page is open and stays in the same village. It can go on to a later village, but never back.

**Only tested**
- The water does then fall, at one speed however fast the frames come, and is drawn at its level.

**Limits**
- The plan's spoken label says "dry down to" the lowest earned street, even while the water is still leaving it.

### Pictures and matches

A held picture has a ring on each of its three or four features. Near the right spot, a dot shows where each of them is in the ruins. Keeping every dot in its ring for a moment is a match, and the player is then eased onto the true spot. The camera is always level and at eye height, so a viewpoint is just a spot and a heading.

A picture is "to find", and can be held up, as soon as its street is earned. Two are in the top street, so there's a choice of two for most of the game.

A feature survives if the stone's outline bends there, above the silt, both then and now. A step under about 4 cm or a bend under about 15° doesn't count, and nor does a joint between two slabs.

**Proved**
- Each of a village's twelve pictures marks at least three surviving features, at different places in its frame. Each is in sight both then and now, and is above the water once its street is uncovered.
- A picture's viewpoint is dry once its street is uncovered, and has room to stand.
- A view matches exactly when each feature is within 18 units of its place in the photograph, in a frame that's 900 wide. The true viewpoint always matches.
- A match counts exactly when its picture is new and its street is uncovered. It then finds that picture and no other, and earns one more street. Any other try changes no find, and leaves the water alone.
- Until all twelve are found, in whatever order, one is always left that can be matched from dry ground once the earned streets are uncovered.

**Only tested**
- The page judges the picture in the player's hand, from where they stand.
- In many villages, a separate model agrees that each marked feature is a corner, both then and now.
- In many villages, no picture matches from a grid of spots 2 m to 10 m from its viewpoint.

**Limits**
- The rings allow some slack. Each picture has passed a check of 48 spots 1.5 m away, but about one in three matches from somewhere between those. None in villages 1 to 600 does from 2 m.
- The end of a sill counts as a corner even after the wall beside it has fallen lower, so that it now bends the other way. In villages 1 to 200 that's 37 of 9,476 marks.
- A ring needn't be on the picture's subject. In villages 1 to 600, 16 of the 7,200 pictures have all of theirs on other things, such as a neighbor's walls.

### Walking

**Only tested**
- Walls stop the player, even in a slow frame, but a ruin's doorways and low garden walls don't. There's a way out from the middle of any building that they can stand in.
- The briefest tap on a key or an arrow is a nudge, however fast the frames come.

**Limits**
- Under ten frames a second the whole game slows down.
- The letter keys are laid out for QWERTY, though the buttons work with any keyboard.

### Gran's directions

Gran leads to the picture's viewpoint, or in a memory to its keepsake. She takes the shortest way, which may be between two houses or over a garden wall, but never through a ruin. She counts on water that's still falling, so the player may have to wait at the shore.

**Only tested**
- In many villages, someone who does just as she says finds all twelve pictures and their keepsakes, whether they tap the keys, hold them or count her paces, and nothing is in the way of those paces. One longer run passed villages 1 to 2,999, with one of those manners in each.
- Once a picture's street is uncovered, she leads to its viewpoint from any other, or from a keepsake, a road or the lane. She leads to a keepsake from its own viewpoint.

**Limits**
- From elsewhere she may have no way, and then says so. Inside a ruin, she can help only if the player can step straight out, ahead, back or to one side.

### Memories

Lining up a picture opens its memory, even if it was found before, and the player can walk in it once it has faded in. Mist stands where it ends, which may be at today's shore or the village's bounds. A memory has no plan, and Gran's words in it can be put aside.

**Proved**
- A step in a memory never takes the player beyond 35 m from the viewpoint, or from open ground to inside a wall or a shut building.
- Leaving puts them exactly on the viewpoint, if its street is uncovered.

**Only tested**
- The page keeps to those rules from when a memory opens until "Walk on" or a reload, and both return the player to the viewpoint in the ruins.

### Keepsakes and digging

Each picture has a keepsake, which is in the same place then and now, and whenever that village is played. It glints in its own memory, but can't be taken there. No print shows it, and nothing in the ruins or on the plan marks it. The pictures can be finished without digging.

The way to it is straight from the viewpoint, unless there's no such place. It's then along the street, and up or down the hill.

After "Walk on", the guide names the next picture and a keepsake that's still buried. That's the last memory's, or the first buried one if that has been dug up. This reminder lasts until a reload, a walk in the village as it was or another village, and after the last picture it's in the ending.

**Proved**
- Every keepsake is outdoors and off the roads, 8 to 30 m from its viewpoint, and over 6 m from any other, so no dig is close to two. It's within 3 m of a wall or a gatepost that stands a meter above its silt.
- Its place is dry once its picture's street is uncovered. It has room to stand and a clear way from the viewpoint, both then and now.
- A keepsake counts if its picture is found and it isn't yet dug up. A dig brings one up exactly when one that counts is within 1 m, and finds only silt exactly when none is within 3 m. In between, it's close.
- A dig gains that keepsake and no other, finds no picture, and leaves the water alone.

**Only tested**
- In many villages, a separate model agrees with each keepsake's place, and walks to it both then and now.
- A dig takes a second, where the player stands, and they can't walk meanwhile. Gran's "Close, love" or "Only silt" shows for five seconds. The last twenty holes stay until a reload.
- Digging works only in the ruins. In a memory F does nothing, and a tap on the dimmed "Dig" has Gran say to dig in the ruins.

### The tin

The tin lists all twelve pictures. A found one has its print beside the same view in the ruins, its memory, and its keepsake or "Still in the silt". An unfound one gives away nothing new.

**Proved**
- It offers "Go back" for just the found pictures in uncovered streets. That puts the player exactly on the viewpoint, facing as the picture does.
- It offers "Go to its street" for just the pictures that are to find. That puts the player on that street's crossing, or until it's uncovered, on that of the lowest one that is.
- Either trip leaves the player at rest, with room to stand in the ruins, and for "Go back" in the village as it was too. It finds, digs up and loses nothing, and leaves the water where it is.

**Only tested**
- "Go back" opens the memory that lining the picture up gives. "Go to its street" goes to the ruins at once, with no fade, and with that picture in the hand, lowered.
- A crossing is where the lane meets a street's road, facing down the lane.
- Both buttons close the tin, and work wherever it opens. A walk to a tapped spot ends, and a dig that's under way leaves no hole, though older holes stay.
- In many villages, the player can walk from wherever a trip ends, along the road between the lane and the viewpoint, with the water as high as it can be.

### The ending, and her door

After the last picture comes the ending, which can be put aside. It offers a walk in the village as it was, where her key opens her door on Waterside. The player can look in, but not go in.

**Proved**
- Her key is ready exactly when the player is within 2 m of the door and has all twelve keepsakes. With fewer, the number that's missing is right.

**Only tested**
- That door is her front door. The page offers the key or gives that number only there, in the village as it was.
- Using the key stands the player about 1.9 m from the door, facing it. In 200 generated villages and windows, the whole fire is then in view and they can walk away.
- Gran's last word can be put aside. The door is shut again once they leave the village as it was.

### Villages

A village is built from its number. "Another village" begins the next one, with nothing found or dug up. Village 4,294,967,295 is the last, and doesn't offer another.

Leaving throws away every find and keepsake for good, so "Another village" needs a yes. It never takes the player out of a village unless they've said yes to leaving that one.

**Proved**
- The button can't leave without permission, whatever the state of the game, and only the question can give that. A button that makes its own, writes the save or presses the yes itself doesn't compile.
- The question gives permission only after a yes, and only for the village that the player was in when it was asked.

**Only tested**
- "Start again" is the yes, and "Cancel", Escape and a reload keep the game. The question goes if another tab moves on.
- With permission, the page goes just one village on from the one that was asked about. Nothing else moves it but following another tab, which doesn't ask again.
- A second tap is never a yes, in the help or the ending, at 18 sizes. If one lands on "Start again" within 44 pixels and 2.2 seconds of the first, the question is asked again, though the proof would count it as a yes. A yes from anywhere else, or by keyboard, counts at once.
- Many villages can be built. About two attempts in five give a dozen usable pictures, and the page gives up after 1,000. It has as many tries at placing the keepsakes. In one run over villages 1 to 10,000, every keepsake had at least nine places to choose from.
- In four villages, drowning takes every roof, topples some walls and adds silt.

### Saves

The village's number, the finds, the keepsakes and the player's position are kept in the browser's local storage. After a reload, the first picture to find is in the hand.

**Proved**
- Saving a game and loading it floods nothing and loses no keepsake, unless the save already holds a later village, which is then the one that loads.
- A loaded game has just the saved finds and keepsakes, and the water that they've earned.

**Only tested**
- The page does save and load all of these. A save from before there were keepsakes opens with its finds, and nothing dug up.
- Two tabs keep each other's finds and keepsakes, even if one saves over the other's.
- A save that fails is tried again when the tab is hidden, reloaded or closed.

**Limits**
- If there's still no room then, or the browser loses the save while no tab is open, a reload goes back to whatever it does have. A browser that's killed can lose the last minute. The water would then be higher.
- A position is kept only after a trip, or once the player has rested there. A tab that's closed or reloaded in mid-walk comes back to where they last stood still.
- Saves and other tabs are trusted. An edited save can claim any finds or keepsakes, though the game can still be finished. One that can't be read starts again from the first village, at high water, without a word.
- A tab that's still running the game from before keepsakes drops them from the save when it finds a picture, unless a newer tab is open to put them back.

### The screen

In a short upright window, the picture's note is hidden while it's held up.

**Only tested**
- The panels of six screens keep apart at 49 sizes, down to 320 by 550 pixels upright, and 640 by 320 or 800 by 280 sideways.
- After any change, the canvas comes to show what a reload would paint.
- After a graphics reset, the view and the prints come back by themselves, and the game is as it was. test/graphics_reset.py restarts Chromium's graphics process on five screens.
- Tests read back the controls, figures, rings, labels, glint, holes, tin and plan, where the mist begins, the painting of sloping tops, and a few pixels of the canvases.

**Limits**
- The rest of the painting and the heading's backing were checked only by eye, and nothing checks how the bells sound.
- A wall's edges are painted in a fixed order, so when it's seen end on, the foot of a farther step can show through a level top.

## Working on it

    stet prove             # proves the claims
    stet test              # runs the tests, some of them in Chromium
    stet test --scripts    # also runs the scripts in test/, which need Python 3
    stet release           # writes the site to site/dist

To try more villages, run `stet test site/src/rules/world.tests --for 10m`.

The code is in site/src. Its three folders have no vars or views. A file's tests are beside it, and the page's tests share helpers.tests.

| Where | What it has |
|-|-|
| village/ | Building the village, and drowning it |
| rules/ | Taking the pictures, hiding the keepsakes, finding Gran's way and judging the player |
| paint/ | Drawing in perspective |
| current.stet | The game that's being played, and the only two functions that change it |
| game.stet | What the whole page reads, and how much of the past is showing |
| transitions.stet | Every change of scene, and what ends with each |
| frames.stet, matching.stet | What happens in each frame |
| saves.stet, autosave.stet, catching_up.stet | What's stored, when it's stored, and following other tabs |
| leaving.stet, consent.stet | The "Another village" button, and the question that gives it permission |
| app.stet, and the rest | The page, and a file for each part of it, with that part's own state |

Know these three things before you change it:

- **A change to how villages are generated changes the saved ones too,** since a save holds only a village's number. Tests notice if six villages' ruins, photographs or viewpoints move, or the first one's keepsakes. `first_seed` in rules/world.stet would also need choosing again.
- **The water's proofs cover every handler, action and task, including any that you add,** because the two functions in current.stet make each caller prove them. A change to that file itself wouldn't be covered, and the proof rests on Stet's experimental model of a page. `stet prove` calls the rules there "empty", but it does refuse code that floods the village or drops the water.
- **"Another village" has to ask because only consent.stet can make a `Consent`,** and `begin_another_village` takes one. So keep the button out of that file. The limits in package.stet close the ways round, but they trust catching_up.stet, saves.stet and bells.stet with the save or the village's number, and help.stet and stage.stet not to press the yes. test/refused_edits.py edits the button to skip its question in several ways, and expects each to be refused.

The page uses Stet's look, icons, dialog, shortcuts and extra/gestures. It leaves out extra/zoomable, since a held print has to stay at the scale of the view, toasts, since the one line of guidance should last as long as it's true, and extra/data_table, since the tin is twelve cards of pictures with nothing to sort. The walking keys don't go through shortcuts, which doesn't report a key being let go.
