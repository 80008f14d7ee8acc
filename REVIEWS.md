# Reviews

## 2027-01-08, after the pounce (b5ce0ae)

**I found no bug that spoils a game.** There are two small overlaps, and four things for the owner to decide.

### What I tried

- **The built page, in Chromium.** I played tank 42 to the end at 568 by 320, with six pounces by touch. I also pressed P 200 times, tried keys in Help and behind the strip, Back and reload during a walk, saving while zoomed and then walking on, a second terrarium, and two notices at once at the ticket's three sizes.
- **Long walks.** After 5,782 faces the strip looks right. The slowest to unfold, 40 minutes of circling, took about two seconds.
- **Random play** with stalking and pounces, in all 999 terrariums, at 25 to 120 frames a second. Every pounce caught its prey in a quarter of a second, she could always lead to all five afterward, and the strip could be laid out at four sizes.
- **The ticket's case 5,** with both crickets feeding, in 35,000 placings on soil. She always caught the nearer alone.
- **The gaps that README.md named.** Back asks first. So does leaving after a catch on the face where the picture was saved, for which I had to plant a cricket in a scratch copy. Of 239,000 ways measured for a pounce, in 150 terrariums, three were more than 0.05 cubes too long, and the worst by 0.08.
- **The proofs.** With six slips planted in a scratch copy, all 141 claims were still proved:
  - She catches crickets on any face that she has ever walked. Only one of the 45 tests in hunt.tests noticed, and it's about something else.
  - A cricket potters as far as it likes.
  - A cricket runs with nothing to frighten it.
  - She never pounces on one that's about to look up.
  - A press with nothing to pounce on turns her about.
  - No piece of the strip is numbered.

### Overlaps

1. At 800 by 520, wake her in tank 42. The first prompt should be clear of the checklist, but it covers 100 by 63 pixels of it until she has walked three cubes. The pounce's author saw this too.
2. At 568 by 320 on a touch screen, in tank 42, open Clues, let her lead to the log, and press Pounce while "Found" shows. The ticket says that nothing overlaps, but the lower notice covers the top 2 pixels of "A cricket is watching". No words are hidden.

### For the owner to decide

1. **Should a finger steer through a notice?** At 568 by 320, "Nothing to pounce on" lies just ahead of her, where a finger goes to steer. In tank 42, I tapped Pounce and then held a finger at (284, 125) for a second and a half of play. She didn't move, where without the notice she crossed six edges. So a missed pounce can spoil the next move of a stalk. Two notices also hide most of what's ahead of her.
2. **Should her reach go through open air?** It's measured over the surfaces, as README.md says, so the button can stay dark with a cricket well within her length. In 22 of 300 stalked games, one that was feeding or about to look up was within 1.5 cubes of her snout, with nothing between them, and she couldn't pounce. In tank 9 it was 1.2 cubes off, and both were on rock.
3. **Should one pounce catch two?** It does when a second feeding cricket shares her prey's face, as README.md says. The ticket speaks only of the nearest. I had to place them so, since it never came up in random play.
4. **Should a download that never arrives count as saved?** With downloads blocked in the browser, I found all five in tank 42, and pressed "Save the picture" and then "Another terrarium". The walk went without a question, and there was no file. A page can't tell whether a download arrived, so the other choice is always to ask.

## 2027-01-08, a second look (a00ee7b)

The review above looked at the play, so this one looked at the player's browser, and at what's tested on only a few terrariums. **I found two ways to lose a finished walk to a blank picture, and two smaller bugs.** All four were seen in the built page, in Chromium. I found nothing wrong with the game's rules.

### Bugs, worst first

1. **After the browser's graphics restart, the strip is blank, and so is the saved picture.**
   - Input: in tank 42, at 900 by 600, let her lead to all five. With the strip showing, restart the graphics process, as a driver's reset does. I used DevTools' `Browser.crashGpuProcess`, with canvases on the GPU (`--enable-gpu --use-angle=swiftshader --ignore-gpu-blocklist`). Press "Save the picture", and then "Another terrarium".
   - Right: the strip comes back once the browser has restored the canvas, and the file has her 103 faces. Failing that, the page should say so and still ask, since README.md says that a walk isn't lost without a question.
   - Seen: the strip goes blank, and stays so when zoomed, though resizing the window brings it back. The file is 3,650 by 1,635 pixels, all of them transparent. There's no error and no question, and the walk is gone.
2. **At a high browser zoom there's no strip, and the saved picture is one pixel tall.**
   - Input: a page of 320 by 180, which is 1280 by 720 zoomed to 400%. In tank 42, let her lead to all five. Press "Save the picture", and then "Another terrarium".
   - Right: the strip can be seen, as SPEC.md says, and the file shows it. A file that shows nothing shouldn't spare the question.
   - Seen: the strip gets no height, and the page doesn't scroll to make room. The file is 3,999 by 1 pixels, and the walk goes without a question. The strip has no height at 341 by 162 either. With the browser's font size at 24, it's 18 pixels tall at 320 by 568, and 28 at 568 by 320.
3. **With a high-contrast theme, "Pounce" doesn't light up.**
   - Input: turn on forced colors, with a dark theme. In tank 4, at 800 by 600, let her lead. After the third find she passes a feeding cricket, on the glass by the bark.
   - Right: the ticket says that the button lights up while there's a cricket to pounce on. "Let her lead" does turn gold under that theme.
   - Seen: the button only goes from nearly black to black, and looks like the unlit ones.
4. **With a Russian, Greek or Hebrew keyboard layout, the letter shortcuts do nothing.**
   - Input: wake her in tank 42, and press the P key while it types з, π or פ. I sent these as key events, with P's position and key code.
   - Right: "Nothing to pounce on", since P is the button's key, and no key of those layouts types a "p". W still walks her when it types ц.
   - Seen: nothing happens. In Russian I tried L, V and U too, and they do nothing either. The buttons work.

### For the owner to decide

1. **Should the saved picture depend on the window?** It has the shape of the room that the strip has on the screen, so one walk saved as 2,812 by 2,844 in a window of 280 by 653, and as 3,882 by 963 at 568 by 232. Bug 2 is the worst case.
2. **Which should win, where a walking key types a shortcut's letter?** Walking does. On the Neo layout, V is where W usually is, so it doesn't show the whole tank, though Help says that it does.
3. **How small a window should the page fit?** At 320 by 256, which is 1280 by 1024 at 400%, the first prompt is one word wide and lies under the buttons, and the strip's counts of footprints and crickets run off the side. At 568 by 232, the title's heading is cut, and its "Another terrarium" is out of sight.

### What else I tried, and found sound

- **Carving, in all 999 terrariums,** which README.md says is tested on a few. Every face is convex, none cuts through another, neighbors meet at their edges, and no corner moves half a cube.
- **The strip of a whole stalked game, in all 999,** each at one of three phone sizes. No tile hides another, and every caption's letters are at least 9 pixels high, both at full zoom and in the saved picture. Ten minutes of walking to and fro, 1,762 faces, unfolded in a second.
- **Screens of 144 to 360 frames a second,** through whole games in 150 terrariums, with T, L and frames of no length during the pounces. Each pounce caught a cricket, and each game ended.
- **Steering by pointer in the whole-tank view,** for two minutes in each of 60 terrariums. She never left the picture.
- **Presses.** I let go of the mouse over a button, held it through the unfolding, pressed "Another terrarium" twice at six sizes, and tapped a notice. I turned a phone while steering, while the strip flew, and while it was zoomed. Caps Lock and Dvorak's V work.
- **Addresses.** Thirteen odd values of `?tank=` each gave a terrarium. Leaving and coming Back kept the walk. A reload straight after that doesn't ask, but Chromium does the same on a bare page, and it asks again once she has been played with.
