# The Great Self-Ironing Man

A deduction puzzle, as a web page of HTML and SVG. A circus performer has ironed his shirt without taking it off. You are the insurance assessor, and must work out the order in which he did it.

Click the parts of his shirt to put them under the glass, and turn him around to see the rest, or lay it out flat to compare all ten panels. Drag his poses into order (or use a card's handle, by tapping or with Space and the arrows), and have him perform your theory beside the evidence. The clerk will point out a flaw if you ask, at the cost of the gold seal, and the same help never counts twice. Each bill has a worksheet, with a grid to cross out and pins for your findings, on which the clerk will show you a step at the same price. Once a bill is settled, you can read his report. Twelve bills bring in scorches, a trapeze, a waistcoat and five witnesses, and then a tour makes up cases without end. Your theories, notes, worksheets and seals are kept in the browser, and `?bill=9` opens bill 9.

It's written in Stet, whose pages are experimental. It has only been tried in Chromium.

    stet run --watch     # serves it, and needs Node 22.15 or later
    stet test            # some of the tests need Chromium
    stet test --scripts  # also checks the painted pixels, so run it after changing a style
    stet prove
    stet release         # writes the site to site/dist

## The rules

- He starts in a fresh shirt, and does each pose on the bill once. A bill has at most eight poses.
- A pose wipes one panel clean, and always creases the same three others. A newer crease cuts across an older one.
- Three of the poses scorch the panel that they iron. The iron starts at shade 1 and cools by one shade with each pose, or by three on the trapeze.
- The waistcoat hides his front, paunch and back while you investigate. It comes off for a performance, so that the whole shirts are compared.
- Witnesses tell the truth. They supply what the waistcoat hides.
- Every mark can be seen. Each pose has its own chalk, and each of the ten shades is paler than the one before.
- A bill's number always names the same case, since theories, notes, seals and links go by it.
- He performs, and the clerk judges, the order in which the cards lay when the button was pressed. A lifted card is put down where it's shown, and that theory is saved. Escape, Tab or a click anywhere else abandons the move.
- A lifted card stays in sight, under the pointer or in its gap, however far the page is scrolled.
- However the cards wrap, a dragged one that's let go over the middle of a place lands there, and the gap rests there beforehand. The page stays still unless the card is held within about 64 pixels of the window's top or bottom.
- Until a bill is settled, each different wrong order and each different remark of the clerk's counts exactly once, across reloads and tabs. "I can find nothing against it" is a remark too. A repeated order still gets its whole performance and verdict.
- If remarks that have been heard apply to the theory, the clerk repeats the latest of them, free. He sells a new one only when none does. His last remark on a theory is on show whenever it applies.
- No seal, count, theory or note that an earlier release saved is lost or changed. Those releases didn't record what a count was for, so a repeat of that help counts as new.
- A seal that has been saved isn't lost or changed by a tab that's out of date, or by a browser that's killed.
- The ledger starts from the one that earlier releases kept in plain local storage, and afterwards takes only new seals from there. It never writes there, so those releases don't see later work.
- A tab on an earlier release drops some of what the counts were for when it saves. The page keeps spare copies of the unsettled bills, and puts that back.
- A verdict opens with both shirts in view, and with the focus on its stamp.
- The keyboard's focus can always be seen.
- When the window changes shape, the control that has the focus keeps it and is brought into view, and its sheet comes to the top. The notes keep their caret, a half-made pin is kept, and a lifted card stays lifted. If a signpost or a sheet's tab had the focus and is gone, the focus goes to the part that it led to. A phone's address bar sliding away isn't a change of shape.
- In a dark or light high-contrast theme, the crosses and the cards' handles have a contrast of at least 3 to 1, and the scorch chart and the diamonds beside the poses' names keep their colors. Nothing more is promised for such themes.
- The red stripes reach the bottom of the window, however tall it is.
- The glass names the poses that iron and crease a panel whenever they're done. Those words are the same whatever is on the cloth, so they give away no order.
- In a window of 1366x650 or larger, the man, the glass, both buttons and all the cards' words show together, on every bill. The memo, statements and notes are on top of the worksheet at first, and scroll within their sheet, which says when there's more.

The worksheet:

- Until a bill is settled, the worksheet tells nothing about the answer unless the clerk is asked. A wrong mark looks just like a right one, and the price of a step reads the same whatever the step would be.
- Placing a pose clears its square, and crosses out the rest of its row and column. A pin replaces its reverse and crosses out nothing, and the clerk ignores it.
- As the cards lie, a lifted one included, each pin that they break and each card on a crossed-out square is flagged in words. That's free, and stops nothing.
- Undo takes back this tab's changes one at a time, until the bill is left or reloaded. It leaves alone a square or a pair of poses that another tab has changed since. A press that changes nothing isn't a change.
- Each bill's worksheet is saved as its notes are, under a key of its own that no earlier release touches. Changes to different squares or pins in two tabs are both kept.
- The clerk's step is a mistake if a true square is crossed out, "finished" if only the true squares are open, and otherwise one clue or one piece of bookkeeping, with every open square that it rules out. He never rules out a true square or cites a covered panel, and accepting his steps from any grid ends at the right order.
- He prefers a step that has been heard, and then the one that rules out most. A tie goes to the first in the order of the panels, the statements, the rows and the columns. The step and its rings go when the grid changes.
- Each mistake, each clue, bookkeeping as a whole and "finished" count once each. A clue is paid for once, at either button. A step isn't a remark on the theory, so it doesn't change the remark that's on show.
- A settled bill has a report, of the largest step each time from a blank grid. Reading it changes nothing.
- At 1366x650 or larger, the whole grid and a step show beside the man, the glass, the buttons and the cards, and the statements and the pins are one press away. In a narrow window, one tap goes to the man, the glass, the statements, the worksheet or the cards.

The shirt laid flat:

- "Lay it out flat" opens a leaflet of all ten panels, each with its name, its picture and its marks in words, the newest crease first. A mark is one crease or one scorch. The panels go from most marks to fewest, and ties keep the order of the glass's tabs. One line gives the totals.
- The leaflet tells no more than the glass does. A panel under the waistcoat is shown covered, is placed as if it had no marks, and adds nothing to the totals, whose line says so. Its true place or the true totals would give away what's hidden.
- Choosing a panel closes the leaflet and puts that panel under the glass, turning him around if need be. Closing it in any other way leaves the glass as it was. Either way, the focus returns to the button, which is brought into view, as any leaflet's is.
- Looking is free. It changes no seal, count, theory, note or worksheet, and the leaflet is the same whatever those say.
- At 1366x650 or larger, all ten panels show without scrolling. In a narrow window the leaflet may scroll down, but never sideways.

## Limits

- The tour may repeat a shirt, as bill 50 does bill 12's. No bill is dealt afresh.
- The programme lists only the season's seals. One from the tour is shown on its own bill.
- Between two tabs, the later notes or theory win, and one of two saves within a few milliseconds may be lost.
- "Only the right order is left" is taken to mean that every other square is crossed out. Until then the clerk goes on with bookkeeping, even if no other order would fit the open squares.
- If the window narrows in the middle of a drag, so far that the places are about a third of their old width, the gap may rest one place from the pointer, since extra/sortable goes by the card's size at the lift. The card still lands in the gap, and the next drag is right.
- Undo can't tell that another tab has changed a square or a pin and then changed it back.
- A tab that's left open on an earlier release may be unable to save, and says so. A seal that's then earned in it isn't kept.
- If a tab on the last release saves, a clue that was heard as a step may then show beside the cards as his last remark. That costs nothing.
- A ledger or a worksheet that can't be read is set aside under another key, and the page starts afresh without a word.
- The tour's search for a case has no limit. It ends for each of the first 100,000 bills.

## What's checked at run time

A case can only be made by `Case.of`. On every call, that checks that there are at most eight poses, that the statements are true, and that elimination on a grid of poses and places, with no guessing, reaches the answer. That each of its steps is one a person could take isn't proved, and rests on reading rules/reasoning.stet.

## What's proved

The proofs are about the rules, and stop where something is drawn, worded or saved. It's only tested that the page gives those rules the right order, verdict, remarks and steps, and shows their answers.

Of every case that passes the check:

- Exactly one order fits the uncovered panels and the statements.
- Every wrong order leaves different marks on at least one panel, and the panels reported as different are just those that are.
- The cards are the case's poses, once each, whatever theory was saved.
- Every scorch, on the evidence or at any point in a performance, has a shade on the case's chart, and each of those has a color.
- Laid flat, the shirt has each panel once, with its own marks unless the waistcoat covers it. They go from most marks on show to fewest, with ties in the order of the glass's tabs, and the totals count just the marks on show. What's under the waistcoat makes no difference to any of that.

Of the clerk, on those cases:

- He has an objection to every wrong order, and none to the right one. It's true of what really happened, and comes from an uncovered panel or one of the bill's statements. It goes on applying to just the theories that go against it.
- His last remark on a theory is on show when it applies to the cards, and not otherwise.
- He has a step for any grid. If a true square is crossed out, he names one. If just the true squares are open, he says "finished". Otherwise he rules out at least one open square, and never a true one. Any clue that he cites is on an uncovered panel or is one of the bill's statements.
- Accepting any of his steps leaves fewer squares wrong, so his steps end at the right order from any grid. The report's steps come to an end, and any order that it gives is the right one.
- From his list of steps for a grid, he chooses one that has been heard if he can, and then one that rules out most.

Two things about his steps are only tested. One is that the squares he rings are just those that his reason rules out. The other is that his list leaves out no step that applies, so that he never sells a new step when one that has been heard would do.

Of seals and counts:

- Whatever is saved in the ledger, such as a note, a theory or a performance, changes only its own part of its own bill.
- Only a right performance settles a bill, and its seal then never changes.
- A bill's counts start at none. Until it's settled, each new wrong order, remark or step adds one. A total of none earns gold, one or two silver, and more bronze.
- Repeating a performance, a question or a step adds nothing, whatever comes in between. Which steps count as the same, as all bookkeeping does, is only tested.
- The clerk gives a remark that applies, and a new one only if none that applies has been heard.
- A clue that's heard at either button is heard for both, and a step doesn't change his last remark on a theory.
- Putting back help from the spare copies changes no seal, count, theory or note. That the copies are up to date, and that all of the help comes back, is only tested.
- Taking in an earlier release's seals adds each one that's missing, and changes no other seal and no notes.
- The bill to go on to is the first that's unsettled.

Of the worksheet:

- Crossing out, clearing, placing, pinning, unpinning and wiping each change just the squares and pins that they should.
- Undo restores each square and pin that the change touched, unless it now differs from how the change left it. It alters nothing else.
- A pin is broken just when its second pose doesn't come after its first.

And besides:

- The shirt starts with no marks. A pose wipes one panel and creases three others, whatever came before it. Three poses scorch, the iron cools by one shade or by three, and no scorch is ironed out.
- Each witness's statement allows just the spacing that it should, such as exactly one pose between for the clown. No two poses share a name, a deed or a smell.
- The elimination that checks a case always ends, and doesn't panic.
- If the tour deals a case, its answer isn't the alphabetical order in which the cards start, and it has witnesses just when it has the waistcoat.
- The panel that's being looked at is on the side of him that shows.
- Every scorch of the poster's act has a color.

## What's only tested

- **That each bill passes the check.** The tour searches until it finds a case, and that search isn't proved to end. The first 1,000 bills, and others at random, are solved by trying every order, with a check that the deduction needs each of their witnesses. The solver, rules/sleuth.tests, shares no code with the rules.
- **That the page shows enough.** Bills 1 to 18, and two with huge numbers, are solved from just the cards' words, the colors of the marks and the witnesses' own words. The 18 are then played to a gold seal.
- **That a number keeps its case.** rules/golden/bills.txt records the first 150, and six far along the tour.
- **That the right marks are drawn,** on the man, under the glass, in the book of poses and in the verdict, on two or three bills each.
- **That they can be seen.** Every shade is measured against the next, and every chalk against the others, for ordinary color vision. No clue rests on color alone, since the glass names each crease and shade. Any two creases on a panel cross. On bills 4, 5 and 12, at a phone's width and a laptop's among others, Chromium's pixels are read back: each crease and scorch is painted in its color, and under the glass and in the verdict each newer crease cuts the older ones. So that a wrong shirt is *visibly* different rests on these tests as well as on the proof.
- **The wording** of every witness and deed, the clerk, the glass and the laws of the cloth, and what the memos say of their evidence.
- **That the focus can be seen,** by Chromium's pixels at each Tab stop of each screen, and that a verdict opens on both shirts, in five sizes of window.
- **That the order on the screen is the one that's judged,** with a card held by the keys, its handle or the mouse, and a button pressed by a click, a tap, Enter or a script.
- **That a dragged card stays under the pointer and lands where it's dropped,** by 80 drawn drags in ten sizes of window, half by finger and half by mouse, and by the ticket's cases.
- **That a change of shape keeps the focus in view,** at each Tab stop of bill 1 in three pairs of windows, and of the poster, a verdict and the shirt laid flat in two. Each leaflet is closed after three such changes. Touch and turning are emulated, and that a phone's address bar doesn't count has no test.
- **That marks show in a high-contrast theme,** by Chromium's pixels on bills 4, 5 and 12, in its own dark and light ones.
- **That the page charges once,** by twelve drawn sessions of bill 1 in two tabs, against a plain model, and that no two remarks of a bill have the same words, on the first 100.
- **That a step rings just what its reason rules out,** by the ticket's cases, and for clues against a slow model, from drawn grids on the first 60 bills. That no step is left off his list rests on cases worked by hand. The report takes the largest on that list each time, on the first 200.
- **That the worksheet gives nothing away.** The grid, the pins and the warnings are worked out from the marks and the cards alone. A test compares the page after a right cross and a wrong one, and another looks for the report before a bill is settled.
- **That the worksheet is kept, undone and charged for,** by six drawn sessions of bill 1 in two tabs, against a plain model.
- **That the leaflet shows what's proved of it, and is free.** Its line and its order are read back on bills 1, 4, 12 and 17, and each picture and its words are compared with the glass on bills 9 and 17. It's worked out from the case alone, and on bill 1 all that's saved is compared before and after a look. It's measured on five bills in nine sizes from 1366x650 up, and on two in three narrow ones. On bills 12 and 17, Chromium's pixels show each crease cutting the older ones.
- **That a bill fits a laptop.** Bills 1 to 18 and 152 are measured at 1366x650 with each panel under the glass, and four of them in 24 sizes of window. With the grid open, bills 1, 12, 14 and 152 are measured at each of the clerk's steps, and two of them in 12 sizes. That's in Liberation Serif, and a player's font may be another.
- The controls, the performance, what the page enters in the ledger, saving, two tabs at once, a tab that's out of date, a crash (as the loss of local storage), an earlier release's ledger, reduced motion, the warnings, the stripes, and fitting a phone and getting about on it.

## The code

| In site/src | |
|-|-|
| rules/ | The shirt, the clues, the deduction, the cases, the bills, the worksheet and the clerk's steps, with no vars or views. Start at case.stet. |
| art/ | The puppet and his poses, the creases, the ring and the lettering |
| screens/ | The poster, the assessment with its worksheet and the shirt laid flat, the performance and the report |
| office.stet | What's saved in the browser |

Each script in test/ runs one file of pixels/, for which host/screenshots.mjs decodes the screenshots. One starts Chromium in a high-contrast theme, by host/high-contrast-chromium.sh.

It uses Stet's look, icons, dialog, tabs, extra/sortable, and extra/data_table's rules for moving among cells. It leaves out the data table itself, whose columns are a record's fields and are at least 48 pixels wide, so that eight places wouldn't fit a phone. It leaves out extra/undo, which puts back a whole value and so would erase another tab's marks. It leaves out extra/zoomable, because the glass lays one panel out flat with its creases named, which panning over the picture wouldn't do. It leaves out tooltips too, since every control has its words on it.
