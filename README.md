# The Great Self-Ironing Man

This is a deduction puzzle, made as a web page of HTML and SVG. A circus performer has ironed his shirt without taking it off. You are the insurance assessor, and you work out the order of his poses from the creases and scorches that they left.

Each puzzle is called a bill. The season has twelve, and then a tour makes up more without end. Your work is kept in the browser.

## Start it, and settle bill 1

You need Stet, and Node 22.15 or later. Stet's pages are experimental, and this one has only been tried in Chromium.

    stet run --watch

1. Open http://127.0.0.1:8080/?bill=1. The number in the address chooses the bill.
2. Look under the glass, which shows his right cuff. The Archer's crease cuts across the Teapot's, so the Teapot came before the Archer.
3. The glass says that the Flamingo irons this cuff. Both creases are still there, so the Flamingo came first.
4. Drag the Archer's card to the end of the row, so that the cards read Flamingo, Teapot, Archer.
5. Press "Have him perform it", and watch. The verdict is "Claim settled", with a gold seal.

On a harder bill, you can work on the worksheet or ask the clerk. The page's "Book of poses" says how.

## The rules

### The shirt and the bills

- He starts in a fresh shirt, and does each pose on the bill once. A bill has at most eight poses.
- A pose wipes one panel clean, and always creases the same three others. A newer crease cuts across an older one.
- Three of the poses scorch the panel that they iron. The iron starts at shade 1, and cools by one shade with each pose, or by three on the trapeze.
- The waistcoat hides his front, paunch and back, and truthful witnesses supply what it hides. It comes off for a performance, so that the whole shirts are compared.
- Every mark, which is one crease or one scorch, can be seen. Each pose has its own chalk, and each of the ten shades is paler than the one before.
- A bill's number always names the same case, since theories, notes, seals and links go by it.

### Looking at the shirt

- The glass names the poses that iron and crease a panel. Those words are the same whatever is on the cloth, so they give away no order.
- "Lay it out flat" opens a leaflet of all ten panels, with one line of totals. Each has its name, its picture and its marks in words, the newest crease first. They go from most marks to fewest, and ties keep the order of the glass's tabs.
- The leaflet tells no more than the glass does. A panel under the waistcoat is shown covered, is placed as if it had no marks, and adds nothing to the totals, whose line says so.
- Choosing a panel closes the leaflet and puts that panel under the glass, turning him around if need be. Closing it in any other way leaves the glass alone.
- Looking is free. It changes nothing that's saved, and the leaflet is the same whatever is saved.

### The cards

- A card is moved by dragging it, or by its handle, with taps or with Space and the arrows.
- He performs, and the clerk judges, the order in which the cards lay when the button was pressed. A lifted card is put down where it's shown, and that theory is saved. Escape, Tab or a click anywhere else abandons the move.
- A lifted card stays in sight, under the pointer or in its gap, however far the page is scrolled.
- However the cards wrap, the gap rests in the place whose middle a card is dragged over, and the card lands there. The page stays still unless the card is held within about 64 pixels of the window's top or bottom.

### The worksheet

- Until a bill is settled, the worksheet tells nothing about the answer unless the clerk is asked. A wrong mark looks just like a right one, and the price of a step reads the same whatever the step would be.
- Placing a pose clears its square, and crosses out the rest of its row and column. A pin replaces its reverse and crosses out nothing, and the clerk ignores it.
- As the cards lie, a lifted one included, each pin that they break and each card on a crossed-out square is flagged in words. That's free, and stops nothing.
- Undo takes back this tab's changes one at a time, until the bill is left or reloaded. It leaves alone a square or a pair of poses that another tab has changed since. A press that changes nothing isn't a change.

### The clerk and the seals

The clerk gives a *remark* on the cards, and a *step* on the worksheet's grid.

- Until a bill is settled, each different wrong order and each different piece of help counts exactly once, across reloads and tabs. A total of none earns gold, one or two silver, and more bronze. A repeated order gets its whole performance and verdict.
- The pieces of help are each clue, at either button, each mistake, bookkeeping as a whole, "finished", and "I can find nothing against it".
- If remarks that have been heard apply to the theory, he repeats the latest of them. He sells a new one only when none does. His last remark on a theory is on show whenever it applies, and a step doesn't change that.
- His step is a mistake if a true square is crossed out, and "finished" if only the true squares are open. Otherwise it's one clue or one piece of bookkeeping, with every open square that it rules out. He never rules out a true square or cites a covered panel, and accepting his steps from any grid ends at the right order.
- He prefers a step that has been heard, and then the one that rules out most. A tie goes to the first in the order of the panels, the statements, the rows and the columns. The step and its rings go when the grid changes.
- A settled bill has a report, which takes the largest step each time from a blank grid. Reading it changes nothing.

### What's saved

- A ledger holds each bill's theory, notes, counts and seal. A seal that has been saved isn't lost or changed by a tab that's out of date, or by a browser that's killed.
- Each bill's worksheet is saved as its notes are, but under a key of its own. Changes to different squares or pins in two tabs are both kept.
- No seal, count, theory or note that an old release of the page saved is lost or changed. A tab may still be open on one of three kinds of old release, none of which touches a worksheet.
  - One keeps its ledger in plain local storage. The page starts from that ledger, afterwards takes only new seals from it, and never writes to it, so that release doesn't see later work.
  - One keeps only counts, and drops what they were for when it saves. The page puts that back from a spare copy of the unsettled bills. Help that either of these two releases counted wasn't recorded, so a repeat of it counts as new.
  - One has no lessons, which are the record of the clerk's steps, and drops them from that copy too. The page puts them back from a second spare copy.

### The window and the focus

- In a window of 1366x650 or larger, the man, the glass, both buttons and all the cards' words show together, on every bill. Beside them is one sheet, and the others are one press away. The memo, statements and notes are on top at first, and scroll within their sheet, which says when there's more. The whole grid shows with a step, and the shirt laid flat needs no scrolling.
- In a narrow window, one tap goes to the man, the glass, the statements, the worksheet or the cards. The shirt laid flat may scroll down, but never sideways.
- The keyboard's focus can always be seen. A verdict opens with both shirts in view, and the focus on its stamp. However a leaflet is closed, the focus returns to its button, which is brought into view.
- When the window changes shape, the control that has the focus keeps it, its sheet comes to the top, and the page scrolls back to it. The notes keep their caret, a half-made pin is kept, and a lifted card stays lifted. If a signpost or a sheet's tab had the focus and is gone, the focus goes to the part that it led to. A phone's address bar sliding away isn't a change of shape.
- In a dark or light high-contrast theme, the crosses and the cards' handles have a contrast of at least 3 to 1, and the scorch chart and the diamonds beside the poses' names keep their colors. Nothing more is promised for such themes.
- The red stripes reach the bottom of the window, however tall it is.

## Limits

- The tour may repeat a shirt, as bill 50 does bill 12's. Its search for a case has no limit, but ends for each of the first 100,000 bills.
- The programme lists only the season's seals. One from the tour is shown on its own bill.
- The clerk says "finished" only when every other square is crossed out. Until then he goes on with bookkeeping, even if no other order would fit the open squares.
- If the window narrows in the middle of a drag, so far that the places are about a third of their old width, the gap may rest one place from the pointer, since extra/sortable goes by the card's size at the lift. The card still lands in the gap, and the next drag is right.
- Between two tabs, the later notes or theory win, and one of two saves within a few milliseconds may be lost. Undo can't tell that another tab has changed a square or a pin and then changed it back.
- A tab on an old release may be unable to save, and says so. A seal that's then earned in it isn't kept. If it does save, a clue that was heard as a step may then show as the clerk's last remark, which costs nothing.
- A ledger or a worksheet that can't be read is set aside under another key, and the page starts it afresh without a word.

## What's proved

The proofs are about the rules, and stop where something is drawn, worded or saved.

Each case is checked as it's made, by `Case.of`. It must have at most eight poses and true statements, and elimination on a grid must reach its answer with no guessing. These are proved of every case that passes:

- Exactly one order fits the uncovered panels and the statements. Every wrong order leaves different marks, and the panels reported as different are just those that are.
- The cards are the case's poses, once each, whatever theory was saved.
- Every scorch, on the evidence or during a performance, has a shade on the case's chart, and each of those has a color.
- Laid flat, the shirt has each panel once, with its own marks unless it's covered, in the order and with the totals that the rules give. What's under the waistcoat makes no difference to any of that.
- The clerk has an objection to every wrong order, and none to the right one. It's true, comes from an uncovered panel or a statement, and goes on applying to just the theories that go against it. His last remark is on show just when it applies to the cards.
- He has a step for any grid. He names a true square if one is crossed out, and says "finished" if just those are open. Otherwise he rules out at least one open square, and never a true one, and any clue that he cites is on show. From his list of steps, he chooses one that has been heard if he can, and then one that rules out most.
- Accepting any step leaves fewer squares wrong, so his steps end at the right order from any grid. The report comes to an end, and any order that it gives is the right one.

These are proved of the ledger:

- Each entry, such as a note or a performance, changes only its own part of its own bill.
- Only a right performance settles a bill, and its seal then never changes. The bill to go on to is the first that's unsettled.
- A bill's counts start at none, each new wrong order, remark or step adds one until it's settled, and the seal goes by their total. A repeat adds nothing, whatever comes in between.
- The clerk gives a remark that applies, and a new one only if none that applies has been heard. A clue that's heard at either button is heard for both, and a step doesn't change his last remark.
- Putting back help from the spare copies changes no seal, count, theory or note. Taking in the seals from local storage adds each one that's missing, and changes no other seal and no notes.

These are proved too:

- Each change to the worksheet alters just the squares and pins that it should. Undo restores those that still are as the change left them, and alters nothing else. A pin is broken just when its second pose doesn't come after its first.
- The shirt starts with no marks. A pose wipes one panel and creases three others, three poses scorch, the iron cools by one shade or by three, and no scorch is ironed out.
- Each witness's statement allows just the spacing that it should. No two poses share a name, a deed or a smell.
- The elimination that checks a case always ends, and doesn't panic.
- If the tour deals a case, its answer isn't the order in which the cards start, and it has witnesses just when it has the waistcoat.
- The panel under the glass is on the side of him that shows, and every scorch on the poster has a color.

## What's only tested

- **Each bill can be solved.** The tour's search isn't proved to end. The first 1,000 bills, and others at random, are solved by trying every order, in a solver that shares no code with the rules. Twenty are solved from just what the page shows. That a person could follow the elimination rests on reading rules/reasoning.stet.
- **A number keeps its case.** A file records the first 150 bills, and six far along the tour.
- **The page gives the rules the right order, remarks and steps, and shows their answers.** Tests read back its words and drawn marks, and press both buttons while a card is held in each way.
- **The marks and the focus can be seen.** Chromium's pixels are read back on a few bills, at each Tab stop, and in high-contrast themes. So that a wrong shirt is *visibly* different rests on these tests as well as on the proof. Colors are measured for ordinary color vision, and the glass also names each crease and shade.
- **A step rings just what its reason rules out.** Clues are compared with a slow model on the first 60 bills. Cases worked by hand show that no step is left off the clerk's list, so that he never sells a new one needlessly. The report takes the largest step each time, on the first 200.
- **The page charges once, and keeps the worksheet.** Drawn sessions of bill 1 in two tabs are compared with plain models. That also covers which steps count as the same. No two remarks of a bill have the same words, on the first 100.
- **The worksheet gives nothing away, and looking is free.** Tests compare the page after right marks and wrong ones, and what's saved before and after a look.
- **Saved work survives** a tab that's out of date, each kind of old release, and a crash, which is acted out as the loss of local storage. That includes keeping the spare copies up to date, and putting all of the help back.
- **The page fits its window, and behaves in it.** Tests measure the bills in many sizes, drag cards by finger and by mouse, and turn the window at each Tab stop. Touch and turning are emulated, and the font is Liberation Serif, which a player's may not be. That a phone's address bar doesn't count has no test.

## Working on it

    stet test            # some of the tests need Chromium
    stet test --scripts  # also checks the painted pixels, so run it after changing a style
    stet prove
    stet release         # writes the site to site/dist

| In site/src | What it holds |
|-|-|
| rules/ | The rules, with no vars or views. Start at case.stet. |
| art/ | The puppet and his poses, the creases, the ring and the lettering |
| screens/ | The poster, the assessment, the performance and the leaflets. Their tests share the helpers in helpers.tests, windows.tests and saved.tests. |
| office.stet | What's saved in the browser, which rules/repair.stet guards against old releases |
| pixels/ | The tests that read screenshots. Those in NAME.tests are run by test/NAME-pixels.sh, with the programs in host/. |

The page uses Stet's look, icons, dialog, tabs, extra/sortable, and extra/data_table's rules for moving among cells. It leaves out these parts:

- The data table's columns are a record's fields and are at least 48 pixels wide, so eight places wouldn't fit a phone.
- extra/undo puts back a whole value, and so would erase another tab's marks.
- extra/zoomable would pan over the picture, where the glass lays one panel out flat with its creases named.
- Tooltips aren't needed, since every control has its words on it.
