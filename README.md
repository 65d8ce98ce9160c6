# The Village Comes Back

A drought is emptying the reservoir that drowned your grandmother's village. Walk its ruins with her twelve photographs, and find where each one was taken. When the surviving corners line up, the past fades into the view, and then the water falls and gives back another street. After the last picture you can walk the village as it was, or start again in a newly built one.

It's a web page that draws on a 2D canvas, and is written in Stet. Stet's pages are experimental, and this one has been tried only in Chromium.

    stet run --watch    # serves it at http://127.0.0.1:8080, and needs Node 22.15 or later
    stet prove          # proves the claims
    stet test           # runs the tests, some of them in Chromium
    stet release        # writes the site to site/dist

## How to play

| To | Use |
|-|-|
| Walk | W A S D, ↑ ↓, or a click or tap on the ground |
| Turn | ← →, Q E, or a drag |
| Make a fine adjustment | A short tap on a key, or on the pad of arrows |
| Hold up or lower the picture | Space. Use Enter to press a button |
| Choose a picture | The strip along the bottom, or N |
| Get directions | Ask Gran, or G |

A held picture has a ring on each of its three or four features. Near the right spot, a dot shows where each of them is in the ruins. Bring every dot into its ring, and keep it there for a moment. Your finds and your position are kept in the browser.

## Memories and keepsakes

- **A memory can be walked in** once it has faded in, up to 35 m from the viewpoint. Its walls and shut doors stop the player, and so does today's shore. Mist shows where it ends, Gran's words can be put aside, and the water waits. "Walk on", or a reload, returns the player to the viewpoint in the ruins. Lining up a found picture opens its memory again.
- **Each picture has a keepsake,** which is in the same place then and now, and whenever that village is played. It's outdoors, off the roads, 8 to 30 m from its viewpoint, within 3 m of a wall that's still a meter high, and over 6 m from any other keepsake. It glints in its own memory, where Gran points the way, but it can't be taken there. No print shows it, and nothing in the ruins or on the plan marks it.
- **A dig takes a second,** where the player stands, in the ruins only. A keepsake counts if its picture is found and it isn't yet dug up. Within 1 m it comes up, within 3 m Gran says "Close, love", and otherwise "Only silt". The last twenty holes stay until a reload. Digging never moves the water, and the pictures can be finished without it. After "Walk on", the guide mentions a keepsake that's still buried, and the next picture.
- **The tin** lists all twelve. A found picture has its print beside the same view in the ruins, its memory, and its keepsake or "Still in the silt". An unfound one gives away nothing new. Keepsakes are kept as finds are, across reloads and tabs. Another village starts with none, and so does a save from before there were any.
- **Her key** is offered within 2 m of her front door on Waterside, in the village as it was, to a player who has all twelve keepsakes. With fewer, they're told there how many are missing.

## The rules

These are proved, for every village. Each says where its proof stops. They all rest on the small functions that give the ground's height and each street's water level, and that say what's dry or above the water, and those are only tested.

- **A picture is used only if at least three features in it survive.** Each of a village's twelve pictures marks three or more, at different places in its frame. Each of those is above the water once that has left its street, and passes the checks for being a corner and for being in sight, both in the whole village and in its ruins. The geometry of those checks is only tested.
- **Its viewpoint will be dry** once the water has left its street. Until all twelve are found, in whatever order, there's always one left whose viewpoint is dry, and is accepted as a match, at the level that the player has earned. Every viewpoint passes the check for room to stand in the ruins. That the player can walk there is only tested.
- **Matches are judged by where those same features fall in the frame.** A view matches exactly when each is within 18 units of its place in the photograph, in a frame that's 900 wide. The true viewpoint always matches. The perspective that places them is only tested.
- **A match counts exactly when its picture is new and the water has left its street.** It then finds that picture and no other, and earns one more street. Any other try changes nothing. That the page judges the picture in the player's hand, from where they stand, and then lets the water down, is only tested. Finds that come from a save or another tab are taken on trust.
- **The water never rises over a place that has been uncovered,** and no find is forgotten. While the page is open, the only way to higher water is on to a later village. That covers every handler, action and task, including any that's added: the game's var is in current.stet, whose one function makes each caller prove it. package.stet stops other files from calling a second writer there, but a task or a change to that function, inside that file, wouldn't be covered. Drawing the water at that level is only tested.
- **"Another village" needs a yes,** and it's a yes to leaving the village that was asked about. That the page then goes just one village on from there is only tested, and so is following another tab to a later one. Only game.stet and the loading of a save can do either.
- **Saving a game and loading it floods nothing,** whatever was in the save before. A loaded game has just the saved finds, and the water that they've earned. When the page saves, the line that loads, and the trip through the browser's storage are only tested. A save that fails is tried again when the tab is hidden, reloaded or closed. If there's still no room, or the browser loses the save while no tab is open, a reload goes back to whatever it does have.
- **The player is never in the water,** whether they walk, arrive, come back from a save, are eased onto a viewpoint or are moved out of a wall.

The proof about handlers rests on Stet's model of a page, which is experimental. `stet prove` notes that the rule in current.stet is "empty", but it does refuse a function, an action or a task that floods the village.

These are only tested. The first four are tried on some fixed villages and on 200 generated numbers, and `stet test site/src/rules/world.tests --for 10m` tries more.

- A village with a dozen usable pictures is found. About two attempts in five succeed, and the page gives up after 1,000.
- Each marked feature is a true corner, both then and now, according to a separate model of a corner.
- No picture matches from a grid of spots between 2 m and 10 m from its viewpoint. All that's proved is that each has passed a check of 48 spots 1.5 m away, and it may still match between those.
- Someone who keeps to the roads and follows Gran's advice finds all twelve pictures.
- Drowning takes every roof, topples some walls and adds silt, in four villages.
- Walls stop the player, even in a slow frame, and a ruin's doorways don't. There's a way out from the middle of any building that the player can stand in.
- Two tabs keep each other's finds, even if one saves over the other's.
- The briefest tap on a key or an arrow is a nudge, and the water falls at one speed, however fast the frames come.
- The canvas comes to show what a reload would paint, after any change.
- The page's controls, saving, figures, rings and plan, its layout at 50 sizes, the painting of sloping tops, and a few pixels of its canvases. The rest of the painting was checked by eye. Nothing checks how the bells sound.

## Limits

- **The rings allow some slack.** About one picture in three matches from somewhere 1.5 m away, though none in villages 1 to 600 does from 2 m. The player is then eased onto the true spot.
- **The end of a sill counts as a corner** even after the wall beside it has fallen lower, so that it now bends the other way. In villages 1 to 200 that's 37 of 9,476 marks.
- **A ring needn't be on the picture's subject.** In villages 1 to 600, 16 of the 7,200 pictures have all of theirs on other things, such as a neighbor's walls.
- **Saves are trusted.** One that's edited can claim any finds or keepsakes, though the game can still be finished. One that can't be read starts again from the first village, at high water.
- **A crash may lose the last minute.** Saves are in the browser's local storage, where a browser that's killed can lose a minute of them, and the water would then be higher.

## Choices

- Two pictures are in the top street, so there's a choice of two for most of the game. A picture can be held up once its street has been earned, and counts a few seconds later, when the water has left it.
- A feature survives if the stone's outline bends there, above the silt, both in the photograph and in the ruins. A step under about 4 cm or a bend under about 15° doesn't count, and nor does a joint between two slabs.
- The camera is always level and at eye height, so a viewpoint is just a spot and a heading.
- Lining up a picture that's already found brings its memory back, and leaves the water alone.
- The panels keep apart down to 320 by 550 pixels upright, and 640 by 320 sideways. In a short upright window, the picture's note is hidden while it's held up.
- A wall's edges are painted in a fixed order, so when it's seen end on, the foot of a farther step can show through a level top.
- Village 4,294,967,295 is the last, and doesn't offer another.
- A save holds only a village's number. So a change to how villages are generated changes the saved ones too, and `first_seed` in rules/world.stet would need choosing again. A test notices if the first village's viewpoints move.

## The code

In site/src, village/ builds the village and drowns it, rules/ takes the pictures and judges the player, and paint/ draws in perspective. None of those has vars or views. current.stet holds the game that's being played, game.stet has the rest of the state and all that changes it, and the files beside them have the views.

The page uses Stet's look, icons, dialog, shortcuts and extra/gestures. It leaves out extra/zoomable, since a held print has to stay at the scale of the view, and toasts, since the one line of guidance should last as long as it's true. The walking keys don't go through shortcuts, which doesn't report a key being let go.
