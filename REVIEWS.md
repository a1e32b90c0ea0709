# Reviews

## 2027-01-09, of c2606ec

I found three bugs, all in the page and none grave. I found none in the spec's three rules, in the
holiday's crowns, or in where the bean doubles back to.

### What I tried

- The built page in Chromium, with a mouse, keys and emulated touch: whole nights, a repeated Enter,
  a pointer let go off the cake, a key held with nothing focused, and a resize in a pause.
- A reload, a closed tab, and going away and back during a night. Two tabs on one holiday, with a
  late cake, a last chance and starting over. Five kinds of unreadable save, storage that's full or
  blocked, and a killed browser.
- The kitchen, a night's eve, bake, pause and ending, and the holiday's end, each in 374 windows
  on both sides of the style sheet's breakpoints, with and without touch.
- 2,700 simulated bakes of all six cakes, with and without the skewer, steered at random. Each tried
  to double back at a random moment. All 1,932 that were allowed landed on the spot that I'd
  recorded three seconds before. No bean started in set batter or moved once caught, no pearl began
  out of reach, and every cake had one finder.

### Bugs, worst first

**1. On a keyboard whose letters aren't where QWERTY has them, B doesn't double back, and another
letter spends it.**

- Input: with the Dvorak layout, start a Plain Sponge and wait four seconds. Type b (`key` "b",
  `code` "KeyN"), then p (`code` "KeyR"), l (`code` "KeyP") and, after resuming, x (`code` "KeyB").
  I sent those key events through Chromium's debugging protocol.
- Right: b doubles back and p pauses. README.md says "with B" and "Escape or P pauses", and the
  kitchen's how-to names B. Neither says that these go by their place on the keyboard.
- Seen: b and p did nothing, and the oven ran on. l paused. x doubled back, which used up the
  cake's only one.

**2. If the browser can't save, its notice covers a badge and the bean's slice during the bake.**

- Input: set Chromium to block sites from saving data. At 667x375 or 375x667, with touch, open The
  Twelve Nights and press "Into the oven".
- Right: the page says that it can't save, and covers nothing. README.md says that in every window
  "nothing that the player didn't open covers" the cake or its badges, and that these two windows
  show "the bean's slice with any warning of a cut".
- Seen: "Your changes couldn't be saved on this device" comes up as the night starts, and stays
  until it's dismissed. At 667x375 it hid the bottom badge and the favorite's face beside it, and
  most of "You're swimming in the Moon slice". At 375x667 it hid that whole line, with its warning
  of a cut. At 1280x800 it lay over the tin's rim.

**3. In a narrow band of heights, a night's pause cuts off the warning of a cut.**

- Input: a 1024x741 window, with touch and with scrollbars that take up room. On night 7, choose
  Uncle Bruno, and get a cake that's served counterclockwise. After the last glimpse, be close to a
  cut in the Diamond slice, press "Work it out for me", and pause.
- Right: it all shows. README.md says that in a window of at least 375 by 667 a bake needs no
  scrolling, and shows "the bean's slice with any warning of a cut".
- Seen: the panel scrolls, and "to a cut." is sliced through by its lower edge, 12 px short. It's
  short at heights from 741 to about 752, and at 741 in each width that I tried from 861 to 1920.
  It fitted without touch, and with hidden scrollbars.

### For the owner to decide

None of these breaks a promise. README.md gives the third and the fourth as limits.

- **Should a second finger work the other buttons?** While one finger steers, a second can tap
  "Double back", but Pause, "Work it out for me" and Sound ignore it, and the oven runs on.
- **Should a bean that doubles back be safe from fruit for a moment?** In 43 of the 1,932, it landed
  on a piece and was dazed in the very next step, with its double back spent.
- **Is it all right that a crash can take back a crown?** I killed the browser half a second after
  serving night 3. When it reopened, that night and its serving were gone, with no word of it.
- **Is it all right that the bean can be caught before the last glimpse?** One left to drift was
  baked in before that in 51 of 900 cakes with a skewer, and in 2 of 1,800 without, one of them at
  8.7 seconds. Doubling back can't free a bean that's baked in.
- **Should a yes to starting over hold for a different holiday?** I left that question open in one
  tab, and in another began a new holiday and crowned Papa. Saying yes in the first threw the new
  one away.
