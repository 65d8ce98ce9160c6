# The Village Comes Back

A drought is emptying the reservoir that drowned your grandmother's village. Walk its ruins with her twelve photographs, and find where each one was taken. When the surviving corners line up, the past fades into the view, and then the water falls and gives back another street. After the last picture you can walk the village as it was, or start again in a newly built one.

It's a web page that draws on a 2D canvas, and is written in Stet. Stet's pages are experimental, and this one has been tried only in Chromium.

    stet run --watch    # serves it at http://127.0.0.1:8080, and needs Node 22.15 or later
    stet prove          # proves the claims
    stet test           # runs the tests, some of them in Chromium
    stet release        # writes the site to site/dist

## How to play

| To | Use |
|-|-|
| Walk | W A S D, ↑ ↓, or a click or tap on the ground |
| Turn | ← →, Q E, or a drag |
| Make a fine adjustment | A short tap on a key, or on the pad of arrows |
| Hold up or lower the picture | Space. Use Enter to press a button |
| Choose a picture | The strip along the bottom, or N |
| Get directions | Ask Gran, or G |

A held picture has a ring on each of its three or four features. Near the right spot, a dot shows where each of them is in the ruins. Bring every dot into its ring, and keep it there for a moment. Your finds and your position are kept in the browser.

## The rules

These are proved, in site/src/rules.

- **A picture is used only if at least three features in it survive.** Each of a village's twelve pictures marks three or more, at different places in its frame, and each of those passes the test for survival in that village's ruins. That test, which asks for a corner that still stands above the silt, is itself only tested.
- **Its viewpoint will be dry** once the water has left its street. Until all twelve are found, in whatever order, there's always one left whose viewpoint is dry at the level that the player has earned. Working out the ground's height is only tested.
- **Matches are judged by where those same features fall in the frame.** A view matches exactly when each is within 18 units of its place in the photograph, in a frame that's 900 wide. The true viewpoint always matches. The perspective that places them is only tested.
- **Each new match earns one more street,** and a repeated or wrong one changes nothing.
- **The water never rises over a place that has been uncovered.** No change to a game's progress raises it. Carrying that progress over a reload, or between tabs, is only tested. Starting another village, or reloading after the browser has lost its save, begins a new game at high water.
- **A step from dry ground never ends in the water.**

These are only tested. Those about whole villages are tried on between three and ten of them.

- A village with a dozen usable pictures is found. One that lacks them is thrown away and built again.
- Drowning takes every roof, topples some walls and adds silt.
- Each marked feature is above the water, and in sight both in the photograph and in the ruins.
- No picture matches from a grid of spots between 2 m and 10 m from its viewpoint.
- Someone who keeps to the roads and follows Gran's advice finds all twelve pictures.
- Walls stop the player, and a ruin's doorways don't.
- The page's controls, saving, figures, rings and plan, its layout at five sizes, and a few pixels of its canvases. The rest of the painting was checked by eye. Nothing checks how the bells sound.

## Choices

- Two pictures are in the top street, so there's a choice of two for most of the game. A picture can't be held up until its street is uncovered.
- The camera is always level and at eye height, so a viewpoint is just a spot and a heading.
- Lining up a picture that's already found brings its memory back, and leaves the water alone.
- A save holds only a village's number. So a change to how villages are generated changes the saved ones too, and `first_seed` in rules/world.stet would need choosing again.

## The code

In site/src, village/ builds the village and drowns it, rules/ takes the pictures and judges the player, and paint/ draws in perspective. None of those has vars or views. game.stet has the state, and the files beside it have the views.

The page uses Stet's look, icons, dialog, shortcuts and extra/gestures. It leaves out extra/zoomable, since a held print has to stay at the scale of the view, and toasts, since the one line of guidance should last as long as it's true. The walking keys don't go through shortcuts, which doesn't report a key being let go.
