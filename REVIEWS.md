# Reviews

## 2027-01-09, of c2606ec

I found three bugs, all in the page and none grave. I found none in the spec's three rules, in the
holiday's crowns, or in where the bean doubles back to.

### What I tried

- The built page in Chromium, with a mouse, keys and emulated touch: whole nights, a repeated Enter,
  a pointer let go off the cake, a key held with nothing focused, and a resize in a pause.
- A reload, a closed tab, and going away and back during a night. Two tabs on one holiday, with a
  late cake, a last chance and starting over. Five kinds of unreadable save, storage that's full or
  blocked, and a killed browser.
- The kitchen, a night's eve, bake, pause and ending, and the holiday's end, each in 374 windows
  on both sides of the style sheet's breakpoints, with and without touch.
- 2,700 simulated bakes of all six cakes, with and without the skewer, steered at random. Each tried
  to double back at a random moment. All 1,932 that were allowed landed on the spot that I'd
  recorded three seconds before. No bean started in set batter or moved once caught, no pearl began
  out of reach, and every cake had one finder.

### Bugs, worst first

**1. On a keyboard whose letters aren't where QWERTY has them, B doesn't double back, and another
letter spends it.**

- Input: with the Dvorak layout, start a Plain Sponge and wait four seconds. Type b (`key` "b",
  `code` "KeyN"), then p (`code` "KeyR"), l (`code` "KeyP") and, after resuming, x (`code` "KeyB").
  I sent those key events through Chromium's debugging protocol.
- Right: b doubles back and p pauses. README.md says "with B" and "Escape or P pauses", and the
  kitchen's how-to names B. Neither says that these go by their place on the keyboard.
- Seen: b and p did nothing, and the oven ran on. l paused. x doubled back, which used up the
  cake's only one.

**2. If the browser can't save, its notice covers a badge and the bean's slice during the bake.**

- Input: set Chromium to block sites from saving data. At 667x375 or 375x667, with touch, open The
  Twelve Nights and press "Into the oven".
- Right: the page says that it can't save, and covers nothing. README.md says that in every window
  "nothing that the player didn't open covers" the cake or its badges, and that these two windows
  show "the bean's slice with any warning of a cut".
- Seen: "Your changes couldn't be saved on this device" comes up as the night starts, and stays
  until it's dismissed. At 667x375 it hid the bottom badge and the favorite's face beside it, and
  most of "You're swimming in the Moon slice". At 375x667 it hid that whole line, with its warning
  of a cut. At 1280x800 it lay over the tin's rim.

**3. In a narrow band of heights, a night's pause cuts off the warning of a cut.**

- Input: a 1024x741 window, with touch and with scrollbars that take up room. On night 7, choose
  Uncle Bruno, and get a cake that's served counterclockwise. After the last glimpse, be close to a
  cut in the Diamond slice, press "Work it out for me", and pause.
- Right: it all shows. README.md says that in a window of at least 375 by 667 a bake needs no
  scrolling, and shows "the bean's slice with any warning of a cut".
- Seen: the panel scrolls, and "to a cut." is sliced through by its lower edge, 12 px short. It's
  short at heights from 741 to about 752, and at 741 in each width that I tried from 861 to 1920.
  It fitted without touch, and with hidden scrollbars.

### For the owner to decide

None of these breaks a promise. README.md gives the third and the fourth as limits.

- **Should a second finger work the other buttons?** While one finger steers, a second can tap
  "Double back", but Pause, "Work it out for me" and Sound ignore it, and the oven runs on.
- **Should a bean that doubles back be safe from fruit for a moment?** In 43 of the 1,932, it landed
  on a piece and was dazed in the very next step, with its double back spent.
- **Is it all right that a crash can take back a crown?** I killed the browser half a second after
  serving night 3. When it reopened, that night and its serving were gone, with no word of it.
- **Is it all right that the bean can be caught before the last glimpse?** One left to drift was
  baked in before that in 51 of 900 cakes with a skewer, and in 2 of 1,800 without, one of them at
  8.7 seconds. Doubling back can't free a bean that's baked in.
- **Should a yes to starting over hold for a different holiday?** I left that question open in one
  tab, and in another began a new holiday and crowned Papa. Saying yes in the first threw the new
  one away.

## 2027-01-09, a second review, of ef5121f

The code is the same as above, so I looked elsewhere. I found two more bugs, both in the page and
neither grave. I found none in who gets the bean, or in the crowns, the stars or the best win.

### What I tried

All of it was on the built page in Chromium. For the long runs I drove the frames' clock myself.

- 223 nights, with 23 whole holidays, played from the panel's notes alone, at 4 and 30 frames a
  second, with reloads, left cakes and double backs. Every serving, crown, star and best win matched
  what I worked out from the notes and from where the bean was painted.
- 40 bakes of nights 1 to 8, with the same seeds and keys, on this build and on the one from before
  doubling back (69fa0cf). The bean was in the same place in every frame.
- About 4,900 random clicks, taps, keys, waits, resizes and reloads in two tabs on one holiday.
  Nothing panicked, and no night was given back except by starting over.
- The sound's measured output, a lost canvas, dark mode, forced colors, larger default fonts, the
  buttons by keyboard, and a key let go in the "Start over" question.
- A late cake's ending, the notices of an unreadable save, and a lost holiday that awaits a cake,
  each in 12 windows. They all fitted.
- 40 minutes of waiting in the kitchen, and 720 pours, of which the slowest took 89 ms. The
  script's heap stayed near 5 MB or below, even after 174 nights.

### Bugs, worst first

**1. After the browser loses and restores its canvases, the tin and the crust vanish, and the cake
that's served is invisible.**

- Input: start Chromium with canvases on the GPU (`--enable-gpu --ignore-gpu-blocklist
  --use-angle=swiftshader --enable-gpu-rasterization`). Pause night 1 at 25 seconds, and send
  `Browser.crashGpuProcess` through the debugging protocol, which stands in for a reset of the
  graphics driver. The canvas reports `contextlost` and then `contextrestored`. Keep baking, and
  serve. It also happens if the loss comes before "Into the oven".
- Right: the picture comes back whole, as the bean, the fruit and the badges do. The player steers
  by where the batter has set, and a night has no second try.
- Seen: there's no tin, and the crust has the color of soft batter, with only its edge drawn. In a
  Roscón the chimney looks like batter too. At the table the slices are empty outlines, with the
  platter showing through. The page says nothing. Resizing the window brought the tin back. The
  usual remedy, a reload, would cost the night.

**2. Turning the sound off doesn't stop a fanfare.**

- Input: with a holiday that's been won, press "The Twelve Nights", and 0.4 seconds later Sound.
- Right: it goes quiet at once, as the button says it has.
- Seen: the button showed as off, and the tune played on for five more seconds at full loudness. Its
  peak was 0.135 before the press, and 0.155 four and a half seconds after. The tune for a crown
  that goes to the wrong guest likewise ran on for more than a second.

### For the owner to decide

- **Should a larger default font be allowed for?** README.md tests "one machine's fonts". With
  Chromium's font size at 20 in place of 16, late in a Kugelhopf, the line that names the bean's
  slice ran 30 px out of sight at 1280x800, and 34 at 375x667. At 24, so did the last glimpse and
  "Work it out for me". The player has to scroll the panel for them.
- **Should Space press the button that has the focus during a bake?** Tab to Pause and press Space,
  and the bean wriggles while the oven runs on. Space doesn't work Sound, "Double back" or "Work it
  out for me" either. Enter does work Pause.
- **Should a tap on the cake end a pause?** It does, and neither README.md nor the page says so. A
  player who counts round the slices with a finger starts the oven again.
- **Should a touch screen be able to show the line's names?** Neither a tap nor a long press on the
  line did.
- **Should the line's names wait for the mouse to move?** At 1366x650 and 1536x695, the line arrives
  under a mouse that was left on "Into the oven". The names then cover the timer, and the first
  Escape doesn't pause. It happened only when no key had been pressed since the click.

One more is too rare to count. When I forced two cakes in a row to have the same seed, the page said
"Something went wrong" and the oven's clock never started. By chance that's one pour in a billion.
