# Reviews

## 2027-01-08, at 4a243c2

One small bug. I found no wrong answer, wrong charge or panic, and no lost work beyond README.md's limits.

### The bug: if the window changes shape while the shirt is laid flat, the focus returns off the screen

- **Input, by keyboard.** Open bill 12 at 1366x650, and press Enter on "Lay it out flat". Narrow the window to 600x650, and press Tab and Enter to choose the yoke.
- **Input, by touch.** Open bill 17 at 390x800, and tap "Glass" and "Lay it out flat". Turn the phone to 800x390, as one might to read the small name tags, and tap the collar.
- **The right answer.** The leaflet closes with the button in view. README.md says that the focus returns to it, and that "the keyboard's focus can always be seen". The same turn of the phone with the leaflet closed does keep the glass in view.
- **What it did.** The right panel went under the glass and the button got the focus, but neither could be seen. By keyboard, the button was 1,143 pixels down a window of 650. By touch, it was 424 pixels above the top, and the screen showed the worksheet. Nothing is lost or charged.

### For the owner to decide

README.md gives both of these. I tried them, and they do as it says.

- **A damaged ledger loses every seal without a word.** I earned gold on bill 1, cut the saved ledger short and reloaded. The seal, the theory and the note were gone, with no message. The old text is kept under another key, which a player can't reach from the page. Should the page say so?
- **Under the waistcoat, the leaflet shows and counts only seven panels.** The ticket asks for the marks of all ten, and doesn't mention the waistcoat. Bill 12 reads "10 creases and 2 scorches outside the waistcoat". I think that's right, since anything more would tell what's hidden.

### What I tried

All of it was on the built page in Chromium, with touch and the phone's turning emulated. I tried no other browser, and no screen reader.

- **The leaflet** on the 156 recorded bills, against a model of my own: its order, words, drawn creases and totals, and that it doesn't scroll at 1366x650. Also double clicks and double taps on its button and its panels, swiping past its end, Back while it's open, dark mode, and five narrow or short windows.
- **Whole games** on 33 bills, each with a random wrong order, a remark, and the clerk's steps from a random grid, 443 in all. The panels that differ, the order and places that he gave from the cloth, the counts and the report's answer were all right.
- **Saved work:** killing the browser twice, two tabs on one bill's notes, cards and grid, Undo of a wipe after the other tab's change, odd text in the notes, and a ledger of 1,000 seals. With storage full, the page says that it couldn't save.
- **Odd addresses,** from `?bill=0` to past the largest number, and holding Enter down on "Have him perform it".
- **Fitting a laptop,** on seven bills in seven sizes, by mouse and by touch. Everything that should show does. With a step on show the page can scroll by up to 17 pixels, as on bill 14 at 1366x865, but only its margin is cut off.

## 2027-01-08, at 6110885

Three bugs, of which two are in dragging a card, and one is small. I found no wrong answer from the rules, wrong charge or panic. The code hasn't changed since the review above, so its bug is still open.

### Bug 1: where the cards wrap, one that's dragged from the short last row lands in the wrong place

- **Input, by touch.** Open bill 7 at 390x800, and tap "Cards". Rest a finger on the Teapot, which is alone in the last row. Drag it to the middle of card 6, and let go.
- **Input, by mouse.** Open bill 12 at 800x900, and click "Cards". Drag the Scorpion from place 8 to the middle of card 5, move the mouse a pixel to and fro, and let go.
- **The right answer.** The Teapot goes to place 6 and the Scorpion to place 5, and the page stays still. The page says to drag the poses into order, and at 1366x650 a card does go where it's dropped.
- **What it did.** By touch, the page jumped by over 300 pixels under the finger, and the Teapot was saved in place 2 or 3, at each of four speeds. On bill 2, the Teapot dragged from 4 to 3 landed in 2. By mouse, the gap flipped between places 4 and 6 at every pixel, never resting at 5, and the Scorpion landed in 4. The cards show the order that's saved, but a player who performs it unchecked loses the gold. The same moves work by tapping the handle, and by the keys.

### Bug 2: once the page is scrolled, a dragged card leaves the pointer, and on a phone it vanishes

- **Input.** Open bill 1 at 390x800, and tap "Cards". Rest a finger on the Archer, and drag it to place 2.
- **The right answer.** The card stays under the finger, as it does under the mouse on a page that isn't scrolled.
- **What it did.** The card vanished as it was lifted, and only an empty gap showed until the drop. It was drawn too high by as much as the page was scrolled, here 1,677 pixels. A phone always has to scroll to the cards, and this happened on all five bills that I tried. On a tablet at 820x1180 the card floated 519 pixels too high, and by mouse at 1280x560, on bill 12, 44. This card did land in the right place.

### Bug 3, which is small: turning a tablet or zooming drops the focus from the notes and the grid

- **Input.** Open bill 12 at 1180x820, tap the notes and type "owl". Turn the tablet to 820x1180, and type " last".
- **The right answer.** The notes keep the focus, and read "owl last". README.md says that "the keyboard's focus can always be seen".
- **What it did.** Nothing had the focus, so the rest of the typing went nowhere, and the notes read "owl". Turning it back drops the focus too. So does going from 1366x650 to 911x433, which is a zoom of 150%, with the focus on a square of the grid. Tab then starts again from the bar. Nothing that was saved is lost.

### For the owner to decide

- **A tab that's still on a release from before the worksheet may be unable to keep a seal.** I left bill 3 open on a build of e1561d3, and played bill 1 in a second tab on today's. Then I settled bill 3 in the old tab. It showed gold, and "Your changes couldn't be saved on this device", and today's programme had no seal for bill 3. ab1e535 does the same, but e17b8d9 and f2c35e7 keep it. Since the tab warns, and saved seals are safe, I don't count it as a bug. But README.md says that a seal isn't lost by a tab that's out of date. Should this be one of its limits?
- **In a dark high-contrast theme, the grid's crosses are navy on black,** and the cards' handles all but vanish. The scorch chart loses its colors too, though the glass still names the shade. Nothing promises such themes. Should they be supported?

### What I tried

I looked where the review above didn't, on the released build in Chromium. Touch, turning, zoom and high contrast were emulated. I tried no real phone, other browser or screen reader.

- **Moving cards:** about 100 random drags in six sizes of window, by mouse and by touch, and then slow ones with each move traced. Also moves by the handle and by the keys.
- **Real upgrades,** from builds of four earlier releases, each with a tab left open on it. Every seal from before the upgrade was kept. On the three oldest I also checked that the theory, counts and notes were, and that repeated help wasn't charged again.
- **The notes:** fast typing, typing in the middle, an input method, Ctrl+Z, several lines and a reload.
- **A browser that blocks storage,** in which bill 1 plays through with the right count. Also Back and Forward in the middle of a performance, and Back with the programme open.
- **Settled bills on a laptop,** with the seal, "Report", a remark and a step all on show. On bills 7, 12, 14 and 17, with 27 wrong orders, every card's words still show at 1366x650.
- **All 28 pins** on bill 12, of which the right number were flagged, and five bills past the 100,000 that README.md vouches for. Each of those opened in under a second.
