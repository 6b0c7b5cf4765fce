# The Great Self-Ironing Man

A deduction puzzle, as a web page of HTML and SVG. A circus performer has ironed his shirt without taking it off. You are the insurance assessor, and must work out the order in which he did it.

Click the parts of his shirt to put them under the glass, and turn him around to see the rest. Drag his poses into order (or use a card's handle, by tapping or with Space and the arrows), and have him perform your theory beside the evidence. The clerk will point out a flaw if you ask, at the cost of the gold seal. Twelve bills bring in scorches, a trapeze, a waistcoat and five witnesses, and then a tour makes up new cases without end. Your theories, notes and seals are kept in the browser, and `?bill=9` opens bill 9.

It's written in Stet, whose pages are experimental. It has only been tried in Chromium.

    stet run --watch    # serves it, and needs Node 22.15 or later
    stet test           # some of the tests need Chromium
    stet prove
    stet release        # writes the site to site/dist

## The rules

- He starts in a fresh shirt, and does each pose on the bill once.
- A pose wipes one panel clean, and always creases the same three others. A newer crease cuts across an older one.
- Three of the poses scorch the panel that they iron. The iron starts at shade 1 and cools by one shade with each pose, or by three on the trapeze.
- The waistcoat hides his front, paunch and back while you investigate. It comes off for a performance, so that the whole shirts are compared.
- Witnesses tell the truth. They supply what the waistcoat hides.

## What's proved

A case can only be made by `Case.of`, which checks on every call that elimination on a grid of poses and places, with no guessing, reaches the answer. For every case that passes that check, it's proved that:

- Exactly one order fits the uncovered panels and the statements.
- Every wrong order leaves different marks on at least one panel, and the panels reported as different are just those that are.
- The clerk has an objection to every wrong order, and none to the right one. It's true of what really happened, and is never about a panel under the waistcoat.

It's also proved that a pose wipes and creases the same panels whatever came before it, that the iron's shade gets paler with every pose, and that a later performance doesn't change a settled claim.

## What's only tested

- That each bill passes the check. The first 150 are made, and the first 16 are also solved by trying every order, with a check that the deduction needs each of their witnesses. The tour searches until it finds a case, and that search isn't proved to end.
- All that's drawn and said: that any two creases on a panel cross, with the newer on top, their colors and names, the scorches' exact shades, that the waistcoat hides what it should, and the wording of the clerk and the witnesses. So that a wrong shirt is *visibly* different rests on these tests as well as on the proof.
- The controls, the performance, the seals, saving, two tabs at once, and fitting a phone.

## The code

| In site/src | |
|-|-|
| rules/ | The shirt, the clues, the deduction, the cases and the bills, with no vars or views. Start at case.stet. |
| art/ | The puppet and his poses, the creases, the ring and the lettering |
| screens/ | The poster, the assessment and the performance |
| office.stet | What's saved in the browser |

It uses Stet's look, icons, dialog, tabs and extra/sortable. It leaves out extra/zoomable, because the glass lays one panel out flat with its creases named, which panning over the picture wouldn't do. It leaves out tooltips too, since every control has its words on it.
