# Buyer and Workshop Tolerances

A workshop makes forceps to its own millimeter drawing. The buyer's drawing is in inches, and measures from the other end. This page shows the inspector where the workshop's tolerances add up to more than the buyer allows, helps her settle each such dimension, and prints an inspection sheet for both sides to sign.

Both drawings give distances between named points along the instrument. The workshop's dimensions are W1, W2 and so on, and the buyer's are B1, B2 and so on.

- A **chain** is a run of workshop dimensions, its links, that leads from one of a buyer dimension's points to the other. Each link is added or subtracted.
- The **worst case** is the range of that distance, from shortest to longest, when each link may be anywhere within its limits.
- A workshop dimension's **room** is the range that it can really take, over all parts that meet every workshop dimension with their points in the listed order.
- A **concession** is a request that the buyer accept wider limits. It's awaited, granted or refused. A dimension is **settled** when it passes, or when a granted concession covers its worst case.

## Start it

The page is written in Stet, whose pages are experimental. It runs in the browser with no server, and keeps its orders there.

    stet run --watch                  # serves it at http://127.0.0.1:8080
    stet prove --thorough             # proves the claims
    stet test --thorough --scripts    # runs the tests, which need Node 22.15 and Chromium
    stet release                      # writes the site to site/dist

## Settle the example

A first visit opens on an order for Kelly forceps, and says "3 of 5 buyer dimensions break the order". Later, **Orders** and **Add the example** bring a fresh copy.

1. B2 is selected, and fails. The buyer drew 4.565 ±0.020 in, which allows 115.443 to 116.459 mm. Its chain is W2 + W3 + W4 − W1, whose worst case is 115.200 to 116.800 mm.
2. Press **Tighten**. That narrows all four links, and B2 passes at 115.450 to 116.450 mm.
3. Pick B4 in the table. It fails at 31.870 to 32.120 mm, where the buyer allows 31.496 to 32.004. Press **Request a concession**, and then **Save request**, to ask for 1.250 +0.015/−0.010 in. **Copy the request** gives you a message to send.
4. When the buyer says yes, press **Granted**. B4 is now conceded.
5. Pick B5, which is uncontrolled, since no chain reaches Ring center. Press **Add to the workshop**, which adds W5 straight between its points, as 12.70 ±0.38 mm. The page says "Every buyer dimension is settled".
6. Press **Go to the sheet**. It's stamped "Agreed", and lists six changes to the drawings. W4's row has Least 31.870 and Most 32.120, which decide whether a piece is good, and tells the bench to aim for 32.00 ±0.12. Press **Print**.

Instead of steps 2 to 5, **Plan the whole order** and **Accept the plan** settle this example at once, with no concession. To move or tighten a dimension by hand, click it in its chain.

For your own instrument, press **Orders** and **New order**. Under **Drawings**, list the points in order along the instrument. Enter each dimension as it's written, such as `38`, `.250` or `5 1/2`, with a variation such as `0.1` or `+0.2/-0.1`. Then go to **Compare**. **Orders** also downloads an order as a file, and opens one.

## The rules

### What must always hold

- A dimension passes only when its whole worst case lies within the buyer's limits. Touching a limit is within it.
- An inch is exactly 25.4 mm. Lengths are whole nanometers, so no verdict rests on rounding.
- Rounding never widens a limit. Converted limits are shown rounded inward, to 0.001 mm.
- A dimension with no connecting chain is uncontrolled.
- The sheet is agreed only when the buyer has a dimension, every one is settled, and the workshop's figures can be right. Until then it's stamped as a draft, with nowhere to sign.
- Saved work is lost only when the inspector deletes or discards it.

### Figures and chains

- Millimeters have up to three decimal places. Inches go by 0.000005, which takes in five places and sixty-fourths. A figure that can't be kept exactly is refused, and so is one over 10 m.
- Where several chains join two points, a part has to meet them all, so each end of the worst case comes from the chain that's tightest for it.
- The workshop's figures can't be right in three cases, and a warning gives the first that applies.
  1. Its dimensions contradict each other. Then nothing that they join passes.
  2. No one part meets them all with its points in their listed order. Two points may coincide.
  3. A dimension's room is less than twice the order's "Finest it can hold", whatever the cause. Exactly twice is enough. The warning names each such dimension, and no verdict or worst case changes.
- Nothing on the sheet checks the points' order, so a worst case between close points may go below zero.

### Changing the workshop's drawing

- Moving a size shifts it and both of its limits equally, and the drawn figures stay on record. Verdicts, room, tightening and proposals go by the moved limits. A moved size is marked wherever it's shown, and the sheet gives both figures.
- No size is further from the drawing than the order's "Furthest it can move a size", which starts at 0 and can't be lowered below a move in force. A move also has to leave the limits between 0 and 10 m, and the size above 0.
- A tightening goes along with a move, and has to lie within the drawn limits as they're moved.
- Correcting a dimension, or restoring it as drawn, drops its move and its tightening. Its marks stay.
- No plan or proposal changes a dimension that's marked Keep, though the inspector still can.
- She can mark any workshop dimension as added for this order, under Drawings, and take the mark off. It's then treated like a proposed one, and is listed among the sheet's changes. One that she enters starts unmarked.
- The page proposes a tightening, or a *direct* dimension between the buyer's two points. A proposal is in hundredths of a millimeter, or in microns if only those fit. It always leaves figures that can be right, so it's never finer than the workshop can hold, and there's none while they can't be.

### Concessions

- A concession counts only once it's granted, and only if it covers the whole worst case. The dimension is then *conceded*, and is never said to pass. An uncontrolled one can't be conceded.
- The suggested request is the worst case, taken outward to 0.001 in. It widens no limit until it's granted.
- Correcting a buyer dimension drops its concession, and changing a concession's limits drops its answer.
- An answer belongs to one buyer and one order. Changing or clearing Buyer or Order number puts every granted or refused concession back to Awaited, with its limits and its note. One Undo brings back the name and the answers. Filling in a blank keeps the answers, and so does changing only capitals or spacing, as from "PO 7" to "po7", or changing any other name.
- A notice names the concessions that need an answer again, for as long as they have none. It isn't printed, and it goes when the page is reloaded, another order opens or another tab saves.
- **Copy all requests** and the "Awaiting" line have just the awaited requests that a yes would settle, and show only if there are some. A warning names any other whose dimension is unsettled. Its own card still copies it.

### The plan

The plan shows every change that it would make, and accepting it does exactly that, as one step for Undo. It never unsettles a dimension, or grants or changes a concession.

First it gives each uncontrolled dimension the direct one that would be proposed, lowest number first, unless an earlier one has joined its points. Then it fits the workshop's limits to the targets. A buyer dimension's *target* is its drawn limits, or those of its granted or awaited concession if it doesn't pass now. These rules are in order of importance.

1. Whatever is within its target stays so, including what the direct dimensions have brought there.
2. The rest are taken lowest number first, each if that's possible together with those already taken.
3. The narrowest tightened range is as wide as it can be, to within 0.02 mm, and then likewise among the others. So a move is preferred to a tightening.
4. No size is moved further than that needs. Moves are shared evenly, so the longest is as short as it can be, even if more sizes move.

Each dimension that's left out gets the suggested concession, as Awaited, and the plan names whatever it can neither settle nor request.

Its figures are in hundredths of a millimeter. They're in microns where hundredths don't fit, or would take a tightening that a move can spare. A move is rounded up for that, and a chain's rounding can add a few hundredths to it. Limits that are already within 0.02 mm of the plan's own are only *eased*, which takes back whatever move or tightening no target needs.

**Where several chains join two points, or the points' order limits the room, the plan may fall short on rules 2 to 4.** With several chains it keeps one part well inside every dimension, so it may request a concession or move a size that it could have spared. If it would settle nothing more there, it shares the room afresh only to widen the narrowest range, and otherwise just eases.

### The chart

The chart has a bar for each link, in the chain's order. A bar is the range when the links so far vary, and each later link is held as near to its size as its limits allow. So each lies within the next, and the last is the worst case. If the two ends come from different chains, there's only that last bar.

Outside "Buyer allows", what a granted concession covers has the conceded color, and all the rest is red. So only a dimension that fails has red, on each side where it fails.

Whatever is too thin to see is drawn two pixels wide: an overrun inside its bar, and a bar inside the next. An overrun's red and conceded parts get two each, and the red comes first if both don't fit. Only a worst case that's itself too thin is drawn beyond its ends. If it passes, it stays inside "Buyer allows", unless that's as thin.

### The aim

Every sheet, even a draft, gives each workshop dimension an *aim*: a size for the bench to work to, and a variation either way. It goes by the limits in force alone, and not by the points' order. It isn't a move or a change.

- The size is the middle of the limits, to the nearest hundredth, or the longer of two. If no hundredth lies within them, it's in microns.
- The variation is the most that stays within Least and Most, and is in microns just when the size is. So 31.800 to 31.950 has the aim 31.88 ±0.07, and 12.912 to 12.918 has 12.915 ±0.003. It can be finer than "Finest it can hold", and can be ±0.00 if the limits are less than 0.03 mm apart.
- The aims add up, which means that some piece is at all of their sizes at once. If the workshop's dimensions contradict each other, none can be, and every aim keeps its middle.
- Several chains between two points make a loop, and dimensions that share a loop form a group. A dimension that's in no loop keeps its middle, and so does a group whose middles add up. Any other group's aims leave their middles, so that the narrowest variation is as wide as it can be, and then likewise among the others, to within 0.02 mm.
- Such a group uses microns only if hundredths can't add up. Each aim then still takes a hundredth, lowest number first, so long as no size strays more than 0.01 mm from the best in microns.

### The sheet

- It has every workshop dimension measured. "Agreed" rests on what the inspector has recorded, and the signatures go on the paper.
- Each page names the order, and says whether it's agreed. Nothing prints over that foot, and no label is cut by a page break, up to the largest order.
- The diagram's labels are always about 6 pt, so many points are closed up to fit the width. If it's too tall for a page, its dimensions are shared among several diagrams, in order of their numbers. Each has the whole instrument and every point's name.

### Names

Within any name, a run of figures and Latin letters, with its spaces and signs, stays together and reads from left to right as it was typed. That holds wherever the name is shown, printed or copied, outside its own field. In the tables, whose columns are narrow, no line ends after a figure in such a run.

A name that begins in Urdu is read from its right, so a size that's typed after the words is on their left. A sign that touches only Urdu, or a bracket around some, goes with the Urdu. A copied request keeps all this by Unicode's invisible marks of direction, which aren't added to the saved name or a file's name.

### Saving

- Changes are saved as they're made, but a half-entered form isn't. The last 200 can be undone, until the page is reloaded or another tab saves.
- One damaged order doesn't hide the rest. Every saved order that can be read opens unchanged. If none can, the page opens on the example, or on an earlier version's copy. Orders that an earlier version hid come back, once.
- Text that can't be read is kept, and so is that of a saved order with an unknown field, which still opens. A warning, which isn't printed, offers the text as a file until the inspector discards it and confirms that. Undo neither drops the text nor takes back a discard.

## Limits

The largest order has 50 points, and 100 dimensions on each drawing. Adding more is refused with the limit, and so is opening a larger file. No direct dimension is proposed for a full drawing. A larger order that's already saved can be worked on, but can't grow where it's over.

The owner has accepted the following, along with Undo's 200 steps, the aim's rounding and the chart's two pixels.

- All tabs show the same order. Starting or opening another in one tab changes the rest too, with no notice.
- The page needs a static web host, and doesn't open from a file.
- A file's unknown field is ignored with no warning, so a misspelled one is as good as missing.
- An order with a very long name may not download. That was seen with 167 Urdu characters.
- The diagram shortens long names, so two points can look the same there. The tables have them whole.
- The red figures in a conceded dimension's sum go by the buyer's drawing.
- The plan may move a size just for round figures.
- "Needs an answer again" can return for a later request on that dimension, though no name has changed since.

Printing was tried in Chromium only, and never on a printer. Another browser may leave out the page numbers, or print the foot on the last page only. The forceps in the diagram are a sketch, which follows points with names such as Tip, Pivot and Ratchet.

## What's proved

These hold for every order, whenever the calculation returns. They're about the figures, and not about how those are typed, worded or drawn.

**Verdicts**

- Inches convert at exactly 25.4 mm. Each end of a worst case is the sum of a real chain, and no chain gives a narrower one.
- A dimension that has a worst case passes exactly when that's within the buyer's drawn limits. Otherwise it's conceded exactly when granted limits cover it. So every part that meets the workshop's dimensions is within the drawn limits if it passes, and within the granted ones if it's conceded.
- It's uncontrolled exactly when no chain joins its points, and contradictory only if no part can meet the workshop's dimensions.
- A request is chosen for the message exactly when it's awaited and a yes would make its dimension conceded. The warning gets just the other awaited ones whose dimensions are unsettled.

**The sheet**

- It's agreed exactly when the buyer has a dimension, each one is settled, a part can be made with its points in order, each at most 10 m from the next, and every workshop dimension has enough room. It has an open item exactly when it's a draft.
- A lack of room is reported only if a part can be made, and blames exactly the dimensions that lack it.
- On an agreed sheet, no Least and Most are finer than the workshop can hold, and a part that meets them is within all of the buyer's rounded limits.
- Those are never wider than the buyer drew or granted, and lose less than 0.001 mm at each end. A row's worst case is within them exactly when it's settled.
- It lists as many changes as there are moved, tightened or added dimensions, and granted concessions whose dimensions don't pass.
- Every aim is at its middle if the middles add up, or if the dimensions contradict each other. A middle is rounded as the rules say, and lies within its Least and Most. Every aim has the most variation that fits.

**The chart**

- Each bar lies within the next, and the last is the worst case. Where one chain gives both ends, each link has a bar as wide as the ranges so far, added up.
- A dimension has a red mark exactly when it fails. A bar is red where it's outside both the drawn and any granted limits, and conceded where only the granted ones cover it. That's exact, except where a thin piece is widened.
- Widening keeps each mark inside its bar, each bar inside the next, and all of them inside a worst case that's wide enough to see. A conceded mark never hides a red one, or lies on a part of its bar that wasn't granted.

**Edits,** which don't include Undo or opening a file

- An edit to a dimension or its concession changes only that dimension, in just that way. A refused edit changes nothing.
- Adding, renaming or moving a point changes no dimension, though moving one can change verdicts. Removing one takes just the dimensions that end there, so every dimension lies between two of the points.
- No edit carries a move, a tightening or a concession over to other figures. Correcting a dimension drops them, and saving it unchanged doesn't.
- Only recording an answer grants a concession, and a new request always awaits one. Once Buyer or Order number has become another name, or blank, every answer is back to Awaited, and nothing else in any dimension has changed. Telling whether a name has changed is only tested.
- A move shifts the size and both limits equally, and is refused just when the rules say. No size is ever beyond the furthest. Lowering that is refused just when a move is beyond it, and names exactly those dimensions. The limits in force are always within the drawn ones, shifted by the move.
- No edit takes an order past the largest size, or further past it, and adding is never refused for size below it.
- Starting, opening or deleting an order loses no damaged text, and no other order unless that's blank. Discarding takes only the texts that it's given, and only after a yes.

**Proposals and the plan**

- A proposed tightening only narrows limits that aren't kept. A direct dimension lies within the buyer's limits, and a full drawing gets none. Neither is finer than the workshop can hold.
- A suggested concession covers the worst case. It asks for less than 0.001 in more than is needed, and only on a side that's out. Every worst case that's out has one, unless it goes below zero or within 0.001 in of 10 m.
- There's a plan exactly when the workshop's figures can be right. It changes no kept dimension, drawn figure, point, setting or existing concession. Each dimension that it adds is marked as added, and each new concession is Awaited.

## What's checked on every call

For the first three, it's proved that nothing is offered without its check.

- Aims that leave their middles have to be within their Least and Most, and to add up.
- A plan is tried on a copy of the order. The figures still have to be ones that can be right, and whatever was within its target has to stay so. It's proved from this that what passed still passes, and what was conceded is still settled.
- A tightening or a direct dimension is tried on a copy too. The buyer's dimension has to pass, with figures that can be right.
- A saved order or a file is checked as it's read. Its dimensions have to lie between its points, a tightening within the drawn limits, a concession around them, and a move within the furthest. A file also has to be within the largest size, with a different name for each point, and ids and numbers from 1 to a billion.

## What's only tested

- **Typing, wording and drawing,** which include the rules for a point's name, and the marks and figures of a moved size. Page tests work the controls, and compare the tables, the sum, the chart and the sheet with answers that were worked out by hand. One follows the example above. Scripts check the chart's colors, and Urdu names on every screen, in print and when copied.
- **The search for chains:** that it ends, that some part really reaches the worst case, though perhaps with its points out of order, and which contradiction or disorder is blamed. It's compared with trying every part of small drawings, and with another method on twelve points.
- **Finding a proposal** whenever a lone chain or an uncontrolled dimension has room for one, and that none stops another dimension from passing. Where there are several chains, only the tightest and a dimension straight between the points are tried, so a tightening may be missed.
- **That the plan settles anything.** Its targets and its rules 2 to 4 are compared with trying every way to set three dimensions, and on larger drawings no range may have 0.02 mm to gain, nor a move that much to lose. Tangled and extreme drawings are only tried for harm. Its direct dimensions, its requests and what it leaves open are tested too, as are that it ends, that accepting does what was shown, and that a second plan finds nothing.
- **Finding aims that add up:** that they're always found, that the narrowest are as wide as they can be, which keep their middles, and which are in microns. They're compared with trying every piece in hundredths on five points, and on eight no size may have a micron to gain.
- **Saving,** with Undo, files, two tabs at once, closing the page while typing, and killing the browser three seconds after a change. Three saved orders are read with each byte lost or spoiled, and with the text cut off at each. Damage that leaves a valid order, such as a changed digit, can't be noticed.
- **Printing.** The example is read back with its print styles, and has to fit one page of A4 and of Letter. In the PDFs of longer sheets, every page has its foot and its number, and no row or label is cut or lost.
- **The largest order** goes through every screen. Its plan and its aims each have to show within five seconds.

## The code

The page is in site/src, with each file's tests beside it. The page tests share steps.tests, and the scripts in test/ share test/support.

| Subject | Files |
|-|-|
| Figures | length, notation |
| The order and its edits | dimensions, order, spelling |
| Verdicts and proposals | chains, sequence, comparison, remedies |
| The plan | plan, slots (which explains the method), fitting, easing, leveling |
| The sheet and its aims | sheet, aim, balancing |
| Searches that the plan and the aims share | bounds, legs, loops |
| Saved orders and files | shelf, salvage, order_file |
| Preparing what's shown | wording, names, entry, buildup, layout |

Those files have no vars or views. desk.stet has the saved state, example.stet has the opening order, and the rest are the page's views and controls.

It uses Stet's look, data_table, sortable, zoomable, undo, uploads, icons, dialog, tabs, toasts, tooltips and shortcuts. It leaves out these parts:

- **data_table,** for the sheet's two tables and the chain's sum. The sheet is a ruled paper form with boxes to write in, and the sum needs a footer. Neither may be sorted, paged or turned into cards.
- **combobox,** for choosing a point. A plain select suits a short list, and keeps its order along the instrument.
- **menus,** for the orders. Each has a status and buttons of its own, so they're in a dialog.
- **panes,** since the diagram zooms, and the columns have to stack on a phone.
