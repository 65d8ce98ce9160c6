# The Village Comes Back

A drought is emptying the reservoir that drowned your grandmother's village. Walk its ruins with her twelve photographs, and find where each one was taken. When the surviving corners line up, the past fades into the view, and you can walk in it and see where a keepsake was left. Then the water falls and gives back another street, and you can dig for the keepsake in the ruins. After the last picture you can walk the village as it was, open her door if you have all twelve keepsakes, or start again in a newly built one.

It's a web page that draws on a 2D canvas, and is written in Stet. Stet's pages are experimental, and this one has been tried only in Chromium.

    stet run --watch    # serves it at http://127.0.0.1:8080, and needs Node 22.15 or later
    stet prove          # proves the claims
    stet test           # runs the tests, some of them in Chromium. --scripts also needs Python 3
    stet release        # writes the site to site/dist

## How to play

| To | Use |
|-|-|
| Walk | W A S D, ↑ ↓, or a click or tap on the ground |
| Turn | ← →, Q E, or a drag |
| Make a fine adjustment | A short tap on a key, or on the pad of arrows |
| Hold up or lower the picture | Space. Use Enter to press a button |
| Choose a picture | The strip along the bottom, or N |
| Get directions, to a viewpoint or in a memory to its keepsake | Ask Gran, or G |
| Leave a memory | Walk on. Space does nothing in one |
| Dig where you stand | Dig, or F |
| See what you've found | The tin, or T |
| Save the walk to a picture | Go back, or Go to its street, in the tin |

A held picture has a ring on each of its three or four features. Near the right spot, a dot shows where each of them is in the ruins. Bring every dot into its ring, and keep it there for a moment. Your finds, your keepsakes and your position are kept in the browser.

Gran leads round whatever is in the way. Someone who does just as she says comes to the picture's spot once its street is dry, from any viewpoint, keepsake, road or the lane. In a memory, they come from its viewpoint to its keepsake.

## Memories and keepsakes

- **A memory can be walked in** once it has faded in, up to 35 m from the viewpoint. Its walls and shut doors stop the player, and so does today's shore. Mist shows where it ends, Gran's words can be put aside, and the water waits. "Walk on", or a reload, returns the player to the viewpoint in the ruins. Lining up a found picture opens its memory again.
- **Each picture has a keepsake,** which is in the same place then and now, and whenever that village is played. It's outdoors, off the roads, 8 to 30 m from its viewpoint, within 3 m of a wall that's still a meter high, and over 6 m from any other keepsake. It glints in its own memory, where Gran points the way, but it can't be taken there. No print shows it, and nothing in the ruins or on the plan marks it.
- **A dig takes a second,** where the player stands, in the ruins only. A keepsake counts if its picture is found and it isn't yet dug up. Within 1 m it comes up, within 3 m Gran says "Close, love", and otherwise "Only silt". The last twenty holes stay until a reload. Digging never moves the water, and the pictures can be finished without it. After "Walk on", the guide mentions a keepsake that's still buried, and the next picture.
- **The tin** lists all twelve. A found picture has its print beside the same view in the ruins, its memory, and its keepsake or "Still in the silt". An unfound one gives away nothing new. Keepsakes are kept as finds are, across reloads and tabs. Another village starts with none, and so does a save from before there were any.
- **Her key** is offered within 2 m of her front door on Waterside, in the village as it was, to a player who has all twelve keepsakes. With fewer, they're told there how many are missing. Gran's last word can be put aside.

## Going there from the tin

- **A found picture has "Go back",** once the water has left its street. It opens the memory that lining it up gives, with the player on its viewpoint, facing as it does.
- **A picture that's "to find" has "Go to its street".** It puts the player in the ruins, where the lane crosses that street's road, facing down the lane, with that picture in their hand, lowered. Until the water has left that street, it goes to the crossing of the lowest one that it has left. A reload keeps them there. Any other picture has no button.
- **Both close the tin, and work wherever it opens.** A dig that's under way is dropped and leaves no hole, a walk to a tapped spot ends, and holes that are already dug stay.
- **The tin never finds a picture, digs up a keepsake or moves the water,** and going somewhere loses nothing. Wherever it takes the player, they have room to stand, and can walk away.

## The rules

These are proved for every village, and each says where its proof stops. Two gaps are common to them all:

- **The geometry is only tested.** The proofs show that the game goes by its own checks, and not that those are right. The checks say how high the ground and each street's water are, what's dry, where a point falls in the frame, what's a corner, what's in sight, where there's room to stand, and what's a clear way.
- **That the player can walk from one place to another is only tested,** whether that's to a viewpoint, to a keepsake, or away from where the tin puts them.

The proved rules are:

- **A picture is used only if at least three features in it survive.** Each of a village's twelve pictures marks three or more, at different places in its frame. Each is a corner that's in sight, both in the whole village and in its ruins, and is above the water once that has left its street. The end of a sill can pass for such a corner (see Limits).
- **Its viewpoint will be dry** once the water has left its street, and has room to stand in the ruins. Until all twelve are found, in whatever order, there's always one left that can be matched from dry ground, once the water has fallen as far as the player has earned.
- **Matches are judged by where those same features fall in the frame.** A view matches exactly when each is within 18 units of its place in the photograph, in a frame that's 900 wide. The true viewpoint always matches.
- **A match counts exactly when its picture is new and the water has left its street.** It then finds that picture and no other, and earns one more street. Any other try changes nothing. That the page judges the picture in the player's hand, from where they stand, and then lets the water down, is only tested. Finds that come from a save or another tab are taken on trust.
- **The water never rises over a place that has been uncovered,** and no find or keepsake is forgotten, while the page is open and stays in the same village. It can go on to a later village, but never back. Drawing the water at that level is only tested.
- **The water falls only when the player is in the ruins,** and the past has faded, while the page is open and stays in the same village. That it does fall then, and at one speed, is only tested.
- **"Another village" needs a yes.** What's proved is that its question gives permission only after a yes, and only to leave the village that was asked about. It's only tested that the page then goes just one village on, and that nothing else moves it but following another tab.
- **Saving a game and loading it floods nothing and loses no keepsake,** unless the save already holds a later village, which is then the one that loads. A loaded game has just the saved finds and keepsakes, and the water that they've earned. That the page does save and load them, through the browser's storage, is only tested, and so is keeping the player's position. A save that fails is tried again when the tab is hidden, reloaded or closed. If there's still no room, or the browser loses the save while no tab is open, a reload goes back to whatever it does have.
- **The player is never in the water,** however they came to be where they are.
- **Every keepsake has a place where it can be dug up.** That's dry once the water has left its picture's street. It's in the open, by a wall that's a meter high, 8 to 30 m from its viewpoint and over 6 m from the others. It has room to stand and a clear way from the viewpoint, both then and now. If its picture is found, a dig on that spot brings it up. Drawing the glint there is only tested.
- **A dig brings up a keepsake exactly when one that counts is within 1 m,** and is "Only silt" exactly when none is within 3 m. It gains that keepsake and no other, finds no picture, and leaves the water alone. That the page digs where the player stands, only in the ruins, after a second, and says those words, is only tested.
- **A step in a memory never takes the player beyond 35 m from the viewpoint,** or from open ground to inside a wall, and doesn't move the water. Leaving puts them exactly on the viewpoint, if the water has left its street. It's only tested that a step can't jump a wall, and that the page keeps to these rules from when a memory opens until "Walk on" or a reload.
- **The tin offers "Go to its street" for just the pictures that are to find, and "Go back" for just the found ones in streets that the water has left.** A trip puts the player at rest, exactly on that picture's viewpoint, or on the crossing of its street or else the lowest that the water has left. The spot is dry and has room to stand in the ruins, and for "Go back" in the village as it was too. A trip finds, digs up and loses nothing, and leaves the water where it is. That the crossing is where the lane meets the road is only tested. So is all that the page does with a trip: the buttons, opening the memory, dropping a dig and saving the spot.
- **Her key is ready exactly when the player is within 2 m of the door and has all twelve keepsakes.** With fewer, the number missing is right. Which door that is, and that the page offers the key and opens the door only then, in the village as it was, are only tested.

The rules that the water never rises, and falls only in the ruins, cover every handler, action and task, including any that's added. They can change the game only through the two functions in current.stet, which make each caller prove them. A change to that file itself wouldn't be covered, and the proof rests on Stet's model of a page, which is experimental. `stet prove` calls the rules there "empty", but it does refuse code that floods the village or drops the water.

These are only tested. The first six are tried on some fixed villages and on 200 generated numbers, and `stet test site/src/rules/world.tests --for 10m` tries more.

- A village with a dozen usable pictures is found. About two attempts in five succeed, and the page gives up after 1,000.
- Each marked feature is a true corner, both then and now, according to a separate model of a corner.
- No picture matches from a grid of spots between 2 m and 10 m from its viewpoint. All that's proved is that each has passed a check of 48 spots 1.5 m away, and it may still match between those.
- Someone who does nothing but what Gran says finds all twelve pictures and their keepsakes, whether they tap the keys, hold them or count her paces, and nothing is in the way of those paces. She also leads from places drawn among the viewpoints, keepsakes, roads and lane. One longer run passed villages 1 to 2,999, with one of those manners in each.
- Each village has a place for every keepsake, which is outdoors, off the roads and by a high wall according to a separate model, and can be walked to both then and now. The page gives up after 1,000 tries. In one run over villages 1 to 10,000, every picture had at least nine places to choose from.
- From wherever the tin takes the player, they can walk along the road between the lane and the viewpoint, with the water as high as it can be.
- Six villages have the ruins, photographs and viewpoints that they had before there were keepsakes, and a save from then opens with its finds.
- Wherever her key is used, the whole fire is then in view and the player can walk away, in 200 generated villages and windows.
- Drowning takes every roof, topples some walls and adds silt, in four villages.
- Walls stop the player, even in a slow frame, and a ruin's doorways don't. There's a way out from the middle of any building that the player can stand in.
- A second tap on "Another village" within two seconds isn't a yes, in the help or the ending, at 18 sizes.
- Two tabs keep each other's finds and keepsakes, even if one saves over the other's.
- The briefest tap on a key or an arrow is a nudge, and the water drains at one speed, however fast the frames come. Under ten frames a second the whole game slows down.
- The canvas comes to show what a reload would paint, after any change.
- The view and the prints come back by themselves after a graphics reset, and the game is as it was. test/graphics_reset.py restarts Chromium's graphics process on five screens.
- The page's controls, saving, figures, rings, labels, holes, tin and plan, the layout of six screens at 49 sizes, where the mist begins, the painting of sloping tops, and a few pixels of its canvases. The rest of the painting was checked by eye. So was the heading's backing. Nothing checks how the bells sound.

## Limits

- **The rings allow some slack.** About one picture in three matches from somewhere 1.5 m away, though none in villages 1 to 600 does from 2 m. The player is then eased onto the true spot.
- **The end of a sill counts as a corner** even after the wall beside it has fallen lower, so that it now bends the other way. In villages 1 to 200 that's 37 of 9,476 marks.
- **A ring needn't be on the picture's subject.** In villages 1 to 600, 16 of the 7,200 pictures have all of theirs on other things, such as a neighbor's walls.
- **Gran may have no way from elsewhere,** and then says so. Inside a ruin, she can help only if the player can step straight out, ahead, back or to one side.
- **Saves are trusted.** One that's edited can claim any finds or keepsakes, though the game can still be finished. One that can't be read starts again from the first village, at high water, without a word.
- **A crash may lose the last minute.** Saves are in the browser's local storage, where a browser that's killed can lose a minute of them, and the water would then be higher.
- **A position is kept only once the player has rested there.** A tab that's closed or reloaded in mid-walk comes back to where they last stood still.
- **The letter keys are laid out for QWERTY,** though the buttons work with any keyboard.

## Choices

- Two pictures are in the top street, so there's a choice of two for most of the game. A picture can be held up once its street has been earned, and counts a few seconds later, when the water has left it.
- A feature survives if the stone's outline bends there, above the silt, both in the photograph and in the ruins. A step under about 4 cm or a bend under about 15° doesn't count, and nor does a joint between two slabs.
- Gran takes the shortest way, which may be between two houses or over a garden wall, but never through a ruin. She counts on water that's still falling, so the player may have to wait at the shore.
- The camera is always level and at eye height, so a viewpoint is just a spot and a heading.
- Lining up a picture that's already found brings its memory back, and leaves the water alone.
- "Over 6 m from any other" means any other keepsake, so no dig is close to two. A wall's meter is measured above its silt, and a gatepost counts.
- A keepsake can be walked to in a straight line from its viewpoint, unless there's no such place. It's then along the street, and up or down the hill.
- The player steps over a low garden wall in a memory, as they do elsewhere. Mist also stands at the village's bounds, if they're nearer than 35 m. A memory has no plan.
- "Dig" stays on the screen in a memory, dimmed, where a tap has Gran say to dig in the ruins. F does nothing there. The player can't walk during a dig, and Gran's answer shows for five seconds.
- "Go to its street" leaves a memory at once, without the fade. A reload keeps the spot, and chooses the first picture to find, as it always does.
- The guide's reminder is of the last memory's keepsake, or of the first that's buried if that one's been dug up. It lasts until a reload, or a walk in the village as it was. After the last picture it's in the ending, which can be put aside.
- A picture is "to find" as soon as its street is earned, while its road is still under water, so its button may stop short of it. A picture that an edited save calls found, in a street that isn't earned, has no button.
- Using her key stands the player about 1.9 m in front of the door, facing it, where the fire is in view. They can look in but not go in. It's shut again when they go back to the ruins.
- The panels keep apart down to 320 by 550 pixels upright, and 640 by 320 or 800 by 280 sideways. In a short upright window, the picture's note is hidden while it's held up.
- A wall's edges are painted in a fixed order, so when it's seen end on, the foot of a farther step can show through a level top.
- A second tap on "Another village" is never a yes. If one lands on "Start again", within 44 pixels and 2.2 seconds of the first, the question is asked again. A yes from anywhere else, or by keyboard, counts at once.
- Village 4,294,967,295 is the last, and doesn't offer another.
- A save holds only a village's number. So a change to how villages are generated changes the saved ones too, and `first_seed` in rules/world.stet would need choosing again. Tests notice if the first village's viewpoints or keepsakes move. A tab that's still running the game from before keepsakes drops them from the save when it finds a picture, unless a newer tab is open to put them back.

## The code

In site/src, village/ builds the village and drowns it, rules/ takes the pictures, hides the keepsakes, finds Gran's way and judges the player, and paint/ draws in perspective. None of those has vars or views. current.stet holds the game that's being played, game.stet has the rest of the state and all that changes it, and the files beside them have the views.

The page uses Stet's look, icons, dialog, shortcuts and extra/gestures. It leaves out extra/zoomable, since a held print has to stay at the scale of the view, toasts, since the one line of guidance should last as long as it's true, and extra/data_table, since the tin is twelve cards of pictures with nothing to sort. The walking keys don't go through shortcuts, which doesn't report a key being let go.
