# Every Wall a Floor

This is a quiet game about seeing a terrarium as a gecko does. Down is wherever her feet are, so the view rolls over every edge, until the water dish hangs overhead. You find her five hiding places and stalk six crickets. Then the faces that she crossed peel off the tank and unfold into a flat strip with her footprints on it, which you can zoom and save.

It's a web page that draws on a 2D canvas, written in Stet. Stet's pages are experimental, and this one has been tried only in Chromium.

## Play one game

You need Stet, and Node 22.15 or later. In this folder, run:

    stet run

1. Open http://127.0.0.1:8080/?tank=42 and press **Wake her up**.
2. Press **Let her lead**. She walks into the log, and the page says "Found: In the hollow log".
3. Press it again each time that she stops, four more times. At the fifth find, the strip unfolds under the words "Every hiding place, found".
4. Press **Save the picture**. Your browser downloads `gecko-walk-42.png`.

That takes about a minute. **Keep walking** then takes you back for the crickets, which you have to catch yourself.

| To | Use |
|-|-|
| Walk, turn, or turn about | The arrow keys, or W, A, S and D. Shift hurries |
| Steer with a mouse or a finger | A held press, where she should go |
| Taste the air, which shows the way | T |
| Pounce on the nearest cricket in reach | P |
| Let her lead, as far as the next hiding place | L |
| See the whole tank, which doesn't roll | V |
| Unfold her walk so far | U |

## What's proved, in brief

These are proved for every game:
- She crosses only between faces that share an edge, and never passes through a solid. The same goes for the crickets, which also keep to their own ground.
- Every hiding place is connected to her start.
- The crickets that are caught and those that are loose always make six, and a pounce ends only with its prey caught.
- The strip lists exactly the faces that she walked, in order.

It's only tested that each of the 999 terrariums has five hiding places and can be finished. The view, the painting, the controls, the layout and all timing are only tested too. No proof rules out a crash or a freeze. [The details](#whats-proved-and-whats-tested) follow the rules.

## The rules

Underneath, the terrarium is a lattice of cubes, which the code calls cells. Their corners are moved, by under half a cube along each axis, to make rocks and leaves. She walks on their faces, and a *crossing* takes her over an edge to the next. There are 999 terrariums, and the address names the one that you're in.

### Walking and finding

- **She sticks to anything,** and runs across water as house geckos do. She crosses only between faces that share an edge, and never passes through a solid. A face is walked when her snout crosses it.
- **Each star is a hiding place,** on a face that's connected to her start. She finds it on reaching that face, or one that shares an edge with it and is part of the same thing. So the ledge's rim counts, and the bark beside a leaf doesn't.
- **Tasting the air** lays a scent to the nearest hiding place, or after the fifth to the nearest cricket. The scent stays with that cricket, and ends when it's caught.
- **The fifth find unfolds the strip.** She can keep walking while a cricket is left, but can't lead. With all five places and six crickets, in any order, it unfolds for good.

### The crickets

A distance here is the fewest crossings that she'd need, so a cricket through a wall is far away.

- **Their ground** is every face but glass, a pane, the lid, water, and where she'd be upside down. They cross as she does, and never onto her face, so waiting doesn't bring one to her.
- **One starts on each** of soil, rock, branch, log, bark and leaf, at least ten crossings from her, and always on the same faces of a terrarium. They start in sight of the front of the tank where there's a choice.
- **Each feeds** for a second and a half, and is about to look up for the last half second of that. Then it watches for two. It potters as it feeds, within two crossings of where it last settled. Their time stops on the title, in Help and behind the strip.
- **A watching cricket bolts** if she's within six crossings, on cricket ground, and being steered, turned about or led, or pouncing. It outruns her until it's nine crossings from her or as far as its ground allows, and runs past her if that's the way to get farther off. With nowhere farther to go, it stays put.
- **After a bolt it settles and feeds.** If that would put it in step with another, it scuffles for a moment first.
- **She catches one** when her snout is on its face, unless it's running or she's leading.
- **They can be seen,** unless a solid is in the way, and from far off they're drawn larger than life. Each mood has its own pose and a thin rim: green for feeding, amber for about to look up, red for watching and white for running.
- **The page says** what the settled crickets within eight crossings are doing: watching, about to look up or feeding, the first that's true.

### Pouncing

- **Her reach** is her own length, 2.1 cubes, from her snout and whichever way she's facing. It's measured over the surfaces, by the way that she'd go. So a cricket through a leaf or across a gap is out of reach, however close it is.
- **Her prey** is the nearest cricket in reach that's feeding or about to look up. It has no time to get away. In a quarter of a second she's where it stood, and has caught it. Then she stops, unless she's being steered.
- **The faces on her way count like any others.** They're in the strip with her footprints, and she finds a hiding place from one. She catches a settled cricket on one, or on her prey's own face, so one pounce may catch two.
- **Nothing cuts a pounce short.** It ends her lead or an about-turn as it begins. Until she lands, steering, "Let her lead" and another pounce do nothing, and a find or the game's end waits. Help and Unfold only pause it.
- **The button is lit** while there's a cricket to pounce on. With none, a press neither moves her nor frightens anything. The page says "Nothing to pounce on", once however often it's pressed.
- **The button acts as a finger or the mouse goes down,** so that a second finger can press it. P does nothing on the title, in Help or behind the strip.

### The view and the keys

- **The view rolls smoothly** over every edge. If your device asks for less motion, you start in the whole-tank view, and the strip comes without its animation.
- **In the log and behind the bark, the view goes in with her.** It comes nearer and steps aside, as far as it must to stay between the walls. No moss grows inside the log, and the glass behind the bark is misted. If there's no room behind her there, she's seen through that glass. The view doesn't go into the coconut, whose near side fades.
- **The walking keys go by their position,** and a shortcut by the letter that a key types. A key that types a letter of another alphabet, such as Russian, Greek or Hebrew, acts as the key in its position on a US keyboard. Where a walking key types a shortcut's letter, walking wins, so on the Neo layout V walks her, and the whole tank needs its button.

### What's laid over the tank

- **The page fits** any window of at least 320 by 568 pixels, or 568 by 320, at the usual font size. Beyond that limit, things can overlap. On the narrowest phones the buttons' names take two lines, and on a low screen they stand in two columns.
- **On a small screen, the checklist starts folded** to five stars and its two counts. Pressing it, by pointer or keyboard, opens the five names, each with its clue or "Found", and pressing again folds it. A press on it never steers her. On the narrowest screens, her whereabouts are hidden while it's open.
- **The first prompt** is clear of the checklist and the buttons at every size, and is left out for want of room only beyond the page's limit. On a small screen it gives way to the open checklist or a notice, and then comes back. A finger or the mouse steers through it.
- **A notice** is steered through too. Only its × takes a press, which dismisses it and doesn't steer.
- **With a high-contrast theme,** Pounce lights up in the theme's highlight. The dot beside the news of a cricket is still green, amber or red, and the list under the strip keeps its colors.

### The strip

- **It lists exactly the faces that she walked, in order,** so one that she walks twice is there twice. A footprint that lands on some other face than her snout's is drawn just off its tile.
- **It's cut** where it would lie on itself or leave its row, and each piece has the number of its first face.
- **Each find has a star, and each catch a mark** on the tile of the very visit that caught it. Those that share a tile, or would touch, are drawn smaller and side by side.
- **A fine blue line** joins each number to its face, each hiding place's name to its star, and "Cricket 1" and the rest to their marks. It may cross other faces or another line, so a number's ends in a dot. On a long walk, or where there's no room, the captions are written smaller, to be read by zooming in.
- **Each entry of the list** under it has the color of its tiles. Soil, log, bark, branch and coconut are all brown in the tank, but there they're brown, amber, rose, yellow and mauve.
- **It's always at least 120 pixels each way,** and its screen scrolls if it must to make room. The wheel then scrolls, and zooms only with Ctrl. If the browser's graphics restart, the strip comes back by itself.

### Saving and leaving

- **A walk lasts until you leave the terrarium.** It isn't stored, so the page asks before you leave or reload. It doesn't ask if you've saved the picture after the fifth find, and she hasn't walked another face or caught another cricket since.
- **A picture that counts as saved shows her whole walk.** It counts once it's handed to the browser, even if the download is then blocked. It takes its shape from the strip's, but is always at least 1,000 pixels each way.
- **If the picture can't be made,** as while the graphics restart, the page says so, gives no file, and still asks before you leave.

## What's proved and what's tested

    stet prove
    stet test --scripts

The tests need Chromium and Node, and take about ten minutes. The proofs about crossing are about the cubes before they're carved. All the proofs stop short of the painting, and of passing each key or button on to the game. Each paragraph below gives what's proved first, and then what's only checked or tested.

**Her path.** It's proved, for any arrangement of cubes, that each face of her trail shares an edge with the one before, and is reached through open air inside the tank. She can't slip between two solids that touch along an edge, and crossing back undoes a crossing. Her trail begins at her start, and only grows, by exactly the faces that each step crosses onto. It's only tested that she crosses the edge that her snout has really come to, and that carved faces still meet and don't cut through each other. Legs, tails and antennae can overlap the scenery.

**The hiding places.** It's proved that each has a route from her start, that she finds one only from a face that the rule allows, and that none is found twice or forgotten. Each terrarium is checked, as it's made, to start her on a solid with room to stand. It's only tested, in all 999, that there are five, each on the thing that it's named for, and that she can walk to them and to every kind of thing.

**The crickets.** It's proved that one starts on each of the six things, stays on cricket ground, and moves one crossing at a time, never onto her face. Unless it's running, it's within two crossings of where it last settled, or else started. Her movement frightens only one that's watching, and no cricket moves her. That each has somewhere to start, ten crossings away, is checked as each walk begins and tested in all 999. Their timing, counting crossings, when and how far they run, and that a solid hides them are only tested. A wall that fades to show her can show a cricket too.

**Catching.** It's proved that caught and loose are always the same six, that no catch is undone, and that a caught cricket was settled on a face that she has walked. On each face where the game looks, she gets every settled cricket, or none if she's leading. It's only tested that it looks on just the faces that she's on at that moment, and that a patient player with three keys catches all six in each of the 999.

**Pouncing.** It's proved that whenever the game says that she can pounce, a pounce begins, and it ends only with its prey caught. With no prey, a pounce changes nothing. Her prey is feeding or about to look up, and is the nearest that the game measures to be within 2.1 cubes. That measure is only tested. It can be a little long, by 0.08 cubes at the worst that's been seen, so the button can light late. It's also only tested that she lands at all, and when and where, what she ignores until then, and that the button and its notice agree with the game.

**The strip.** It's proved that its tiles, and the list under it, give the faces of her trail one for one, and that each footprint belongs to a tile and is never moved or removed. Each piece, find and catch has a caption with the right words, and nothing else does. No caption's box overlaps another, lies on a tile or leaves the page, and its line touches no other box and ends on the face that it names. It's only tested that tiles have their true shapes and materials, meet where she crossed and hide no other, and that a piece starts at each cut. So are where the footprints fall, that every caption finds room clear of them and of the stars and marks, and that no button lies on the picture until it's zoomed.

**Saving and leaving.** It's proved that no button takes you to another terrarium unless the page has found nothing to lose, or you've said yes. No save is noted until a file is handed over, and none is handed over until it has been read back and has passed. The compiler checks that only the page's start and another terrarium begin a walk, and that only a new walk makes crickets. It's only tested what counts as something to lose, that a reload asks, and that no key or button shortens a walk. So is that a good file passes, and that one which passes has the whole strip, since the reading looks only at one corner. Two questions are neither proved nor tested: the one at Back, which is left to Stet's router, and the one after a catch on the very face where the picture was saved.

**The view** is only tested. It doesn't jump or lose her over sharp edges, in the hollows or in random play, in windows from three times as tall as wide to three times as wide as tall. While she turns sharply in a hollow, it lags, and a wall can fade for a moment.

**Everything else** is only tested too, including the controls, the scent, the news of crickets, the endings, the checklist, high-contrast themes and the layout. The strip's screen is tested in windows from 240 by 130 up, with fonts of up to 32 pixels. No more than two notices at once are tested.

## The code

It's all in site/src. The files at the top have the state and the views, and the folders have neither. `stet run --watch` rebuilds the page as you edit.

| Folder | What it has |
|-|-|
| rules | The lattice, crossing an edge, the trail, and choosing hiding places |
| terrarium | Furnishing a tank from a seed, and carving its cubes |
| play | One game, in hunt.stet, and its parts: her walk, steering, the scent, the crickets and the pounce |
| strip | Unfolding a trail |
| picture | The camera, the hollows that it goes into, the strip's captions, and all the painting |
| geometry | Vectors, frames and flat outlines |

A test sets a game up with play/staging.tests, and opens the page with helpers.tests. The scripts in test/ drive the built page in Chromium, for what a page test can't set up or read back. These commands run a few tests, and then one script:

    stet test site/src/play/pounce.tests --only watching
    stet build && SITE=site/tmp/site test/graphics.mjs

The page uses Stet's look, icons, dialog, toasts, shortcuts and extra/zoomable. The walking keys don't go through shortcuts, which hears presses and not held keys. There are no tooltips, since each of the page's own buttons has its name on it.
