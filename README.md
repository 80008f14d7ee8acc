# Every Wall a Floor

Explore a terrarium as a gecko. Down is wherever her feet are, so the view rolls over every edge, until the water dish hangs overhead. Find her five hiding places and stalk six crickets, and the faces that she crossed peel off the tank and unfold into a flat strip with her footprints on it, which you can zoom and save.

It's a web page that draws on a 2D canvas, written in Stet. Stet's pages are experimental, and this one has been tried only in Chromium.

    stet run --watch    # serves it on port 8080, and needs Node 22.15 or later
    stet prove
    stet test --scripts # needs Chromium, and Node for the scripts in test/

## How to play

| To | Use |
|-|-|
| Walk, turn, or turn about | The arrow keys, or W, A, S and D. Shift hurries |
| Steer with a mouse or a finger | A held press, where she should go |
| Taste the air, which shows the way to the nearest hiding place, or after the fifth to the nearest cricket | T |
| Pounce on the nearest cricket in reach | P |
| Let her lead, as far as the next hiding place | L |
| See the whole tank, which doesn't roll | V |
| Unfold her walk so far | U |

The walking keys go by their place on the keyboard, and a shortcut by the letter that a key types. A key that types a letter of another alphabet, such as Russian, Greek or Hebrew, acts as the key in its place on a US keyboard. Where a walking key types a shortcut's letter, walking wins, so on the Neo layout V walks her, and the whole tank needs its button.

Each star is a hiding place. She needn't stand on it: she finds it on reaching its own face, or a face that shares an edge with that and is part of the same thing. So the ledge's rim counts, and the bark beside a leaf doesn't. She sticks to anything, and runs across water as house geckos do.

A finger or the mouse steers through a notice or the first prompt, as if it weren't there. Only a notice's × takes a press, which dismisses it and doesn't steer.

On a small screen, the checklist starts folded to five stars and its two counts. Pressing it, by pointer or keyboard, opens the five names, each with its clue or "Found", and pressing again folds it. A press on it never steers her. While it's open, the first prompt is hidden, and on the narrowest screens so are her whereabouts.

The page fits any window of at least 320 by 568 pixels, or 568 by 320, at the usual font size. The first prompt is clear of the checklist and the buttons at every size, and only beyond that limit is it left out for want of room. On a small screen it also gives way to the open checklist or a notice, and then comes back. Other things can overlap there, but the strip is always at least 120 pixels each way, and its screen scrolls to make room. The wheel then scrolls, and zooms only with Ctrl. The saved picture takes its shape from the strip's, but is always at least 1,000 pixels each way.

With a high-contrast theme, Pounce lights up in the theme's highlight. The dot beside the news of a cricket is still green, amber or red, and the list under the strip keeps its colors.

There are 999 terrariums, and the address names the one that you're in, as in `?tank=42`. A walk lasts until you leave the terrarium. It isn't stored, so the page asks before you leave or reload, unless you've saved the picture after the fifth find, and she hasn't walked another face or caught another cricket since. If your device asks for less motion, you start in the whole-tank view, and the strip comes without its animation.

If the browser's graphics restart, the strip comes back by itself. If the picture can't be made just then, the page says so, gives no file, and still asks before you leave.

A face is walked when her snout crosses it, so a footprint that lands on some other face is drawn just off its tile. A face that she walks twice is in the strip twice. Where the strip would lie on itself or leave its row, it's cut, and the next piece is marked with the number of its first face. A fine blue line joins each number to its face, each hiding place's name to its star, and "Cricket 1" and the rest to their marks. A mark is on the tile of the very visit that caught it. Marks and stars that share a tile, or would touch, are drawn smaller and side by side. On a long walk, or where there's no room, the captions are written smaller, to be read by zooming in.

Each entry of the list under the strip has the color of its tiles. Soil, log, bark, branch and coconut are all brown in the tank, but there they're brown, amber, rose, yellow and mauve.

### The crickets

A distance here is the fewest crossings that she'd need, so a cricket through a wall is far away.

- **Their ground** is every face but glass, a pane, the lid, water, and where she'd be upside down. One starts on each of soil, rock, branch, log, bark and leaf, at least ten crossings from her, and always on the same faces of a terrarium.
- **Their habits.** Each feeds for a second and a half, and is about to look up for the last half second of that. Then it watches for two. It potters as it feeds, within two crossings of where it last settled. Their time stops on the title, in Help and behind the strip.
- **Fright.** A watching cricket bolts if she's within six crossings, on cricket ground, and being steered, turned about or led, or pouncing. It outruns her, never over her face, until it's nine crossings from her or as far as its ground allows. There it settles and feeds. With nowhere farther to go, it stays put.
- **Catching.** She catches one when her snout is on its face, unless it's running or she's leading.
- **The page says** what the settled crickets within eight crossings are doing: watching, about to look up or feeding, the first that's true.
- **The end.** The fifth hiding place unfolds the strip, and she can keep walking while a cricket is left, but can't lead. With all five places and six crickets, in any order, it unfolds for good.

Four smaller rules were the programmer's choice:
- A pottering cricket doesn't step onto her face either, so waiting doesn't bring one to her.
- A cricket that's cornered will run past her, if that's the way to get farther off.
- One that would settle in step with another scuffles for a moment first.
- The scent stays with the cricket that was nearest when she tasted the air, and ends when that one is caught.

### Pouncing

- **Her reach** is her own length, 2.1 cubes, from her snout and whichever way she's facing.
- **Her prey** is the nearest cricket in reach that's feeding or about to look up. It has no time to get away. In a quarter of a second she's where it stood, and has caught it. Then she stops, unless she's being steered.
- **Other crickets** take a pounce as they take her being steered, so one that's watching bolts.
- **A pounce ends** her lead or an about-turn as it begins. Until it's done, steering and another P do nothing.
- **The button is lit** while there's a cricket to pounce on. With none, a press only makes the page say "Nothing to pounce on", once however often it's pressed. P does nothing on the title, in Help or behind the strip.
- **Reach is measured over the surfaces,** by the way that she'd go, since she never passes through a solid or leaves a face but by an edge. So a cricket through a leaf or across a gap is out of reach, however close it is. The faces that she springs over are in the strip, with her footprints.
- **Those faces count like any others.** She catches a settled cricket on one, or on her prey's own face, so one pounce may catch two. She finds a hiding place from one as well.

These were the programmer's choice:
- Nothing cuts a pounce short. "Let her lead" does nothing during one, and a find or the game's end waits for her to land. Help and Unfold only pause it.
- The button acts as a finger or the mouse goes down, and not as it's let go, so that a second finger can press it. On the narrowest phones the buttons' names take two lines, and on a low screen they stand in two columns. On a small screen, the first prompt is hidden while a notice shows.

## The rules, and how they're kept

Underneath, the terrarium is a lattice of cubes, and the rules are proved there. Its corners are then moved, by under half a cube along each axis, to make rocks and leaves. The proofs don't rule out a crash or a freeze. They also stop short of the painting, and of passing each key or button on to the game.

**She crosses only between faces that share an edge, and never passes through a solid.**
- Proved, for any arrangement of cubes: each face in her trail shares an edge with the one before, has open air over it inside the tank, and is reached through open air. She can't slip between two solids that touch along an edge, and crossing back always undoes a crossing.
- Proved: inside the tank, a cube starts empty and is solid once it's filled, and filling one changes no other.
- Proved: in every game, her trail is on that terrarium's own cubes and begins at its start, and no move does anything to it but add faces. Each step of her walk adds exactly the faces that it crosses onto, and leaves her on the last.
- Only tested: that a step or a pounce crosses the edge that her snout has really come to. On a few terrariums: no corner moves half a cube, the carved faces still meet at their edges and don't cut through each other, and the tip of her snout stays on her face without jumping.
- The rule is about her path, and not her legs or tail. Those are drawn along her track and over the scenery, so they can overlap it.

**Hiding places are chosen from faces connected to the start.**
- Proved: each hiding place in a game has a route of such crossings from the face that she starts on, over the cubes that she walks. She finds one only from a face of her trail that's part of the same thing, and is either its own face or one such crossing away. None is found twice, or forgotten.
- Checked as each terrarium is made: she starts on a solid, with room to stand.
- Only tested, on all 999 terrariums: five are chosen, each is on the thing that it's named for, and she can really walk to them all and find them. She can also reach a rock, a branch, a pane and each other kind of thing. On a sample, she still can after random play.

**A cricket stays on cricket ground, crosses only between faces that share an edge, and never passes through a solid.**
- Proved: a cricket is never on glass, a pane, the lid or water, or where she'd be "Upside down". It changes face only by a crossing that she could make, one at a time, and never onto her face.
- Proved: one starts on each of soil, rock, branch, log, bark and leaf. Moving the crickets, or catching one, changes nothing about her.
- Proved: her movement frightens only a cricket that's watching. When it does so, and that nothing else makes one run, is only tested.
- Checked as each walk begins, and tested on all 999 terrariums: each of those six things has cricket ground that's connected to her start, and at least ten crossings from it.
- Proved: unless it's running, a cricket is within two crossings of where it last settled, or else of where it started.
- Only tested: its timing, the counting of crossings, how fast and how far it runs, and that it moves at all and doesn't jump. A bolt is tried with her on every face of cricket ground in four terrariums.
- The rule is about where it stands. Its legs and antennae can overlap the scenery.

**She catches a cricket only on its own face. Those caught and those loose always make six, and the strip marks exactly those caught.**
- Proved: caught and loose make six, with one from each starting place. No catch is undone.
- Proved: a cricket that's caught wasn't running, and was on a face that she has walked. That she's there at that moment is only tested.
- Proved: when the game looks for a catch on a face, she gets every settled cricket there, or none if she's leading. That it looks on every face that she comes to is only tested.
- Checked by the compiler: no cricket is made except as a walk begins.
- Proved: the picture has a cricket's caption for each catch, with its place in the order and the tile of that visit, and for no other.
- Only tested: painting a mark for each such caption, and that up to six marks and a star on one tile all show.

**If the button is lit, a pounce catches a cricket.**
- Proved: whenever the game says that she can pounce, a pounce begins, at a loose cricket. Whatever the player then does, that cricket stays on its face and doesn't run, and the pounce ends only with it caught. She gets there by the same crossings as when she walks.
- Proved: her prey is feeding or about to look up, and is the nearest of the crickets that the game finds in reach. By the game's own measure, it's at most 2.1 cubes away.
- Only tested: that measure, and that every such cricket in reach is found, so that the button lights when it should. The measure can be a little long, so at the very end of her reach the button can light late. It's within 0.05 cubes from every face of four terrariums, and has been 0.08 too long in another.
- Only tested: that she lands at all, in a quarter of a second and where it stood, through whole games in 200 terrariums. So are what the other crickets do, what's ignored until she lands, and that the button shows what the game says.

**With nothing to pounce on, a press neither moves her nor frightens anything. A game without a pounce goes just as before.**
- Proved: a pounce with no prey changes nothing in the game. But the page answers such a press itself, without trying a pounce, and it's only tested that it does no more than show its notice.
- Only tested: three games give the figures that they gave before she could pounce.

**Patient stalking can catch all six in every terrarium.**
- Only tested: in each of the 999, a simulated player catches all six, with three keys that it can change four times a second. On a sample it still does after random play, and two page tests press those very keys through a whole game.

**Crickets can be seen, unless a solid is in the way.**
- Each mood has its own pose and a thin rim of its own color: green for feeding, amber for about to look up, red for watching and white for running. From far off they're drawn larger than life. They start in sight of the front of the tank where there's a choice.
- Only tested: a solid in front of the middle of a cricket's back hides it, from hundreds of viewpoints in two terrariums, and crickets are painted where they stand in one whole tank.
- Neither: where a wall fades to show her, it can show a cricket too.

**The strip lists exactly the faces that she walked, in order.**
- Proved: the tiles of the picture name the faces of her trail, one for one. Each footprint belongs to one of them, in order, and walking, turning or pouncing never moves or removes one. That she leaves them, and where, is only tested.
- Proved: the list under the picture counts those faces from the first to the last, with none left out or given twice, and names the material of each. Looking up a face's material is only tested.
- Only tested: each tile has its face's true shape, meets the one before at the edge that she crossed unless the strip is cut there, and hides no other. That the page shows the current walk is left to page tests, which read back the list, the figures, and the picture's colors and footprints.

**Each piece of the strip is marked with the number of its first face, and every caption is joined to the face that it names.**
- Proved: each tile that starts a piece gets a caption with its number, and no other tile does. That a piece starts wherever the strip is cut is only tested.
- Proved: each hiding place that she found gets a caption too, and no other does. The boxes that captions are given never overlap, lie on a tile, or run off the page.
- Proved: each caption's line ends in the middle of the face that it names, or where stars and marks share that face, at one of a row of places across it. It touches no other caption's box.
- Proved: when a caption is written, the words that are handed on to be painted are its number, its hiding place's name, or "Cricket" and its number.
- Only tested: that a place is found for each, clear of the footprints, stars and marks too, that its line starts at its box and is long enough to see, and the painting itself. After a game in which she led, on 42 terrariums and three sizes of screen, each is beside its tile and large enough to read. Stalking all six makes a longer walk, whose captions may need zooming on a phone. Page tests look for the ink of each caption and each line, and see that no button lies on the picture until it's zoomed. One reads every word that's sent to the canvas in a whole game, and where it goes.
- A line may cross other faces, or another line. A number's ends in a dot, to show which face it means.

**The view rolls smoothly over every edge.**
- Only tested: from the soil up to the lid, and over every outside edge of 60 degrees or more in four terrariums, walking at 60 frames a second and hurrying at 20. The view never jumps or loses her, and comes to rest with her feet down. Through random play in twelve terrariums, and random pounces in 40, her snout and shoulders stay in the picture, in windows from three times as tall as wide to over three times as wide as tall.

**In the log and behind the bark, the view goes in with her.**
- It comes nearer and steps aside, as far as it must to stay between the walls. No moss grows inside the log, and the glass behind the bark is misted. If there's no room behind her there, she's seen through that glass.
- Only tested: where the view comes to rest at those two finds in 60 terrariums, that it doesn't jump or lose her as she swerves on from them in 20, and the picture's colors at three finds.
- Neither: while she turns sharply in there, the view lags, and a wall can fade for a moment. The view doesn't go into the coconut, so its near side fades.

**A walk lasts until you leave the terrarium, and isn't lost without a question.**
- Proved: no button takes you to another terrarium unless the page has found nothing to lose, or you've said yes.
- Checked by the compiler: only two functions call `Hunt.new` to begin a walk, the one for the page's first and the one for another terrarium.
- Only tested: that nothing goes back to the first walk or to an earlier copy. After a find, tests press every button but Leave, and every letter, digit, sign, arrow and editing key on each of four screens, and read back her walk.
- Only tested: what counts as something to lose, and the browser's question at a reload.
- Neither: the question at Back, which is left to Stet's router, and the question after a catch that she makes without leaving the face where the picture was saved.

**A picture that counts as saved shows her whole walk.** It counts once it's handed to the browser, even if the download is then blocked.
- Proved: the page doesn't note a save until it has handed a file over, and hands none over until that very file has been read back and has passed.
- Only tested: that reading, which looks for the paper in one corner. So is that a good file passes, and that one which passes has the whole strip. In tank 42, scripts count the faces and names in the file and on the screen. They restart the graphics at five moments, and spoil the making of the file in five ways.
- Only tested: the sizes of the strip and its file, and that every figure and button there can be reached, in windows from 240 by 130 up, and with fonts of 16, 24 and 32 pixels.

The controls, steering through a notice, other keyboard layouts, the hints, what the page says of nearby crickets, the two endings, the checklist, the strip's colors, high-contrast themes and the layout on small screens are only tested. No more than two notices at once are tested.

## The code

It's all in site/src. The files at the top have the state and the views, and the folders have neither.

| Folder | What it has |
|-|-|
| rules | The lattice, crossing an edge, the trail, and choosing hiding places |
| terrarium | Furnishing a tank from a seed, and carving its cubes |
| play | The gecko's walk, steering, keyboards, the scent, the crickets, the pounce and the search |
| strip | Unfolding a trail |
| picture | The camera, the hollows that it goes into, the strip's captions, and all the painting |
| geometry | Vectors, frames and flat outlines |

The scripts in test/ drive the built page in Chromium, for what a page test can't set up or read back. To run one alone, `stet build`, and then `SITE=site/tmp/site test/graphics.mjs`.

The page uses Stet's look, icons, dialog, toasts, shortcuts and extra/zoomable. The walking keys don't go through shortcuts, which hears presses and not held keys. There are no tooltips, since each of the page's own buttons has its name on it.
