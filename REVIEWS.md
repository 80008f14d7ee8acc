# Reviews

## 2027-01-08, after the pounce (b5ce0ae)

**I found no bug that spoils a game.** There are two small overlaps, and four things for the owner to decide.

### What I tried

- **The built page, in Chromium.** I played tank 42 to the end at 568 by 320, with six pounces by touch. I also pressed P 200 times, tried keys in Help and behind the strip, Back and reload during a walk, saving while zoomed and then walking on, a second terrarium, and two notices at once at the ticket's three sizes.
- **Long walks.** After 5,782 faces the strip looks right. The slowest to unfold, 40 minutes of circling, took about two seconds.
- **Random play** with stalking and pounces, in all 999 terrariums, at 25 to 120 frames a second. Every pounce caught its prey in a quarter of a second, she could always lead to all five afterward, and the strip could be laid out at four sizes.
- **The ticket's case 5,** with both crickets feeding, in 35,000 placings on soil. She always caught the nearer alone.
- **The gaps that README.md named.** Back asks first. So does leaving after a catch on the face where the picture was saved, for which I had to plant a cricket in a scratch copy. Of 239,000 ways measured for a pounce, in 150 terrariums, three were more than 0.05 cubes too long, and the worst by 0.08.
- **The proofs.** With six slips planted in a scratch copy, all 141 claims were still proved:
  - She catches crickets on any face that she has ever walked. Only one of the 45 tests in hunt.tests noticed, and it's about something else.
  - A cricket potters as far as it likes.
  - A cricket runs with nothing to frighten it.
  - She never pounces on one that's about to look up.
  - A press with nothing to pounce on turns her about.
  - No piece of the strip is numbered.

### Overlaps

1. At 800 by 520, wake her in tank 42. The first prompt should be clear of the checklist, but it covers 100 by 63 pixels of it until she has walked three cubes. The pounce's author saw this too.
2. At 568 by 320 on a touch screen, in tank 42, open Clues, let her lead to the log, and press Pounce while "Found" shows. The ticket says that nothing overlaps, but the lower notice covers the top 2 pixels of "A cricket is watching". No words are hidden.

### For the owner to decide

1. **Should a finger steer through a notice?** At 568 by 320, "Nothing to pounce on" lies just ahead of her, where a finger goes to steer. In tank 42, I tapped Pounce and then held a finger at (284, 125) for a second and a half of play. She didn't move, where without the notice she crossed six edges. So a missed pounce can spoil the next move of a stalk. Two notices also hide most of what's ahead of her.
2. **Should her reach go through open air?** It's measured over the surfaces, as README.md says, so the button can stay dark with a cricket well within her length. In 22 of 300 stalked games, one that was feeding or about to look up was within 1.5 cubes of her snout, with nothing between them, and she couldn't pounce. In tank 9 it was 1.2 cubes off, and both were on rock.
3. **Should one pounce catch two?** It does when a second feeding cricket shares her prey's face, as README.md says. The ticket speaks only of the nearest. I had to place them so, since it never came up in random play.
4. **Should a download that never arrives count as saved?** With downloads blocked in the browser, I found all five in tank 42, and pressed "Save the picture" and then "Another terrarium". The walk went without a question, and there was no file. A page can't tell whether a download arrived, so the other choice is always to ask.
