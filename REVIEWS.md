# Reviews

## 2027-01-08, at 4a243c2

One small bug. I found no wrong answer, wrong charge or panic, and no lost work beyond README.md's limits.

### The bug: if the window changes shape while the shirt is laid flat, the focus returns off the screen

- **Input, by keyboard.** Open bill 12 at 1366x650, and press Enter on "Lay it out flat". Narrow the window to 600x650, and press Tab and Enter to choose the yoke.
- **Input, by touch.** Open bill 17 at 390x800, and tap "Glass" and "Lay it out flat". Turn the phone to 800x390, as one might to read the small name tags, and tap the collar.
- **The right answer.** The leaflet closes with the button in view. README.md says that the focus returns to it, and that "the keyboard's focus can always be seen". The same turn of the phone with the leaflet closed does keep the glass in view.
- **What it did.** The right panel went under the glass and the button got the focus, but neither could be seen. By keyboard, the button was 1,143 pixels down a window of 650. By touch, it was 424 pixels above the top, and the screen showed the worksheet. Nothing is lost or charged.

### For the owner to decide

README.md gives both of these. I tried them, and they do as it says.

- **A damaged ledger loses every seal without a word.** I earned gold on bill 1, cut the saved ledger short and reloaded. The seal, the theory and the note were gone, with no message. The old text is kept under another key, which a player can't reach from the page. Should the page say so?
- **Under the waistcoat, the leaflet shows and counts only seven panels.** The ticket asks for the marks of all ten, and doesn't mention the waistcoat. Bill 12 reads "10 creases and 2 scorches outside the waistcoat". I think that's right, since anything more would tell what's hidden.

### What I tried

All of it was on the built page in Chromium, with touch and the phone's turning emulated. I tried no other browser, and no screen reader.

- **The leaflet** on the 156 recorded bills, against a model of my own: its order, words, drawn creases and totals, and that it doesn't scroll at 1366x650. Also double clicks and double taps on its button and its panels, swiping past its end, Back while it's open, dark mode, and five narrow or short windows.
- **Whole games** on 33 bills, each with a random wrong order, a remark, and the clerk's steps from a random grid, 443 in all. The panels that differ, the order and places that he gave from the cloth, the counts and the report's answer were all right.
- **Saved work:** killing the browser twice, two tabs on one bill's notes, cards and grid, Undo of a wipe after the other tab's change, odd text in the notes, and a ledger of 1,000 seals. With storage full, the page says that it couldn't save.
- **Odd addresses,** from `?bill=0` to past the largest number, and holding Enter down on "Have him perform it".
- **Fitting a laptop,** on seven bills in seven sizes, by mouse and by touch. Everything that should show does. With a step on show the page can scroll by up to 17 pixels, as on bill 14 at 1366x865, but only its margin is cut off.
