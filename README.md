# Buyer and Workshop Tolerances

A workshop makes forceps to its own millimeter drawing. The buyer's drawing is in inches, and measures from the other end. This page finds the chain of workshop dimensions behind each of the buyer's, and shows where their tolerances add up to more than the buyer allows.

It opens on an example, runs in the browser with no server, and keeps its orders there. It's written in Stet, whose pages are experimental.

1. **Drawings.** List the named points in order along the instrument. Enter each drawing's dimensions between them, as they're written: `38`, `.250` or `5 1/2`, with a variation such as `0.1` or `+0.2/-0.1`.
2. **Compare.** Pick a buyer dimension to see its chain, and the link at which the range outgrows the limits. Each bar of its chart is the range that a part can have when the links so far vary, and each later link is held as near to its size as its limits allow. Tighten the chain, move a size, add a direct dimension, or request a concession and record the answer. **Plan the whole order** proposes the changes and the requests for every dimension at once.
3. **Sheet.** Print the inspection sheet. It's stamped as a draft, with nowhere to sign, until every dimension is settled. Each page names the order, and says whether it's agreed. Its **Aim for** column tells the bench what to work to: the middle of each dimension's limits, and how far a piece may be from that either way. So 27.50 −0.14/−0.20 has the aim 27.33 ±0.03. Where several chains join two points, the aims leave their middles if they have to, so that they add up. Least and Most still decide whether a piece is good.

Changes are saved as they're made, and the last 200 can be undone until the page is reloaded, or another tab saves. **Orders** starts another order, and downloads or opens one as a file.

    stet run --watch                  # serves it at http://127.0.0.1:8080
    stet prove --thorough             # proves the claims
    stet test --thorough --scripts    # runs the tests, which need Node 22.15 and Chromium
    stet release                      # writes the site to site/dist

## The rules

- A dimension passes only when its whole worst-case range lies within the buyer's limits. Touching a limit is within it.
- An inch is exactly 25.4 mm. Lengths are whole nanometers, so no verdict rests on rounding.
- Rounding never widens a limit. Converted limits are shown rounded inward, to 0.001 mm.
- A dimension with no connecting chain is uncontrolled.

The owner has settled these.

- **The workshop needs room.** A workshop dimension's *room* is the range that it takes over all parts that meet every workshop dimension with their points in the listed order. The sheet stays a draft while any room is narrower than twice "Finest it can hold", whatever the cause. Exactly twice is enough. The warning names those dimensions, and shows wherever other figures that can't be right do, though a contradiction or a disorder is reported first. Nothing is proposed to the workshop meanwhile, and no proposal brings it about. It changes no verdict or worst case.
- **An answer belongs to one buyer and one order.** Changing or clearing Buyer or Order number puts every granted or refused concession back to Awaited, with its limits and its note, and the page says which. One Undo brings back the name and the answers. Filling in a blank field keeps the answers, and so does changing only capitals or spacing, as from "PO 7" to "po7". So does renaming the instrument, the workshop or a point.
- **Close points.** A worst case may go below zero, since nothing on the sheet checks the points' order.
- **A half-entered form** isn't kept.
- **One damaged order doesn't hide the rest.** Every saved order that can be read opens unchanged. What can't be read is kept, and a warning stays until she discards it, which she has to confirm. The warning offers the text as a file. Saved work is lost only when she deletes or discards it.
- **The largest order** has 50 points, and 100 dimensions on each drawing. Adding more is refused with the limit, and so is opening a larger file. No direct dimension is proposed for a full drawing. A larger order that's already saved opens and can be worked on, but can't grow where it's over the limit.
- **Moving a size** shifts a workshop dimension's size and both of its limits equally, and the drawn figures stay on record. Verdicts, room, tightening and proposals go by the moved limits. No size is ever further from the drawing than the order's "Furthest it can move a size", which starts at 0. A move beyond that, or to figures that a drawing couldn't have, is refused, and so is lowering the furthest below a move in force. Correcting a dimension, or restoring it as drawn, drops its move. A moved size is marked wherever it's shown, and every move is on the sheet with both figures.
- **Keep.** No plan or proposal changes a workshop dimension that's marked Keep. The inspector still can.
- **Added for this order.** The inspector can mark any workshop dimension as added, under Drawings, and take the mark off. It's then treated like a proposed one, and is listed under "Changes to the drawings". One that she enters starts unmarked.
- **The plan** shows every change that it would make, and accepting it does exactly that, as one step for Undo. It never unsettles a dimension, changes a kept one, or grants or changes a concession. First it gives each uncontrolled dimension its direct one, lowest number first, unless an earlier one has joined its points. A buyer dimension's *target* is its drawn limits, or those of its granted or awaited concession if it doesn't pass now. Then, in order of importance:
  1. Whatever is within its target stays so.
  2. The rest are taken lowest number first, each if that's possible together with those already taken.
  3. The narrowest tightened range is as wide as it can be, to within 0.02 mm, and then likewise among the others. So a move is preferred to a tightening.
  4. No size is moved further than that needs.

  Each dimension that's left out gets the suggested concession, as Awaited, and the plan names whatever it can neither settle nor request. **Where several chains join two points, or the points' order limits the room, the plan may fall short on 2 to 4.**
- **One message** and the "Awaiting" line have just the awaited requests that a yes would settle. If there are none, there's nothing to copy. A warning there names any that's left out while its dimension is still unsettled. The request itself stays, and its own card still copies it.
- **The chart** has a bar for each link, in the chain's order, as wide as the ranges of the links so far, added up. Each lies within the next, and the last is the worst case. Outside "Buyer allows", what a granted concession covers has the conceded color, and all the rest is red. So a dimension that passes or is conceded has no red, and one that fails has some, only on a side where it fails.
- **On paper,** nothing prints over the foot, and no label is cut by a page break or is too small to read, up to the largest order.
- **Names.** Within any name, a run of figures and Latin letters, with its spaces and signs, stays together and reads from left to right as it was typed. That's wherever the name is shown, printed or copied, outside its own field. The saved name doesn't change.
- **The aim** goes by the limits in force, however they came about, and is in hundredths of a millimeter, with the exceptions below. It's on drafts and agreed sheets alike. It isn't a move, isn't listed among the changes, and changes nothing in the order.
- **The aims add up.** Unless the workshop's dimensions contradict each other, some piece is at every aim's size at once. Where several chains join two points, an aim may leave its middle for that, and its variation is still the most that fits within its own Least and Most. Among these aims, the narrowest variation is as wide as it can be, and then likewise among the others, to within 0.02 mm. They're in microns only where hundredths can't add up. A dimension that's the only chain between its points keeps its middle. So do all of them if those add up, or if the dimensions contradict each other.

The brief left these open, and this is what was decided.

- **Several chains between two points.** A part has to meet every workshop dimension, so each end of the range comes from the chain that's tightest for it. If those are two different chains, the chart has just one bar, for the worst case. The sheet has every workshop dimension measured.
- **Figures that can't be right.** If the workshop's dimensions contradict each other, nothing that they join passes. That keeps the sheet a draft, and so do figures that disagree with the order of the points: some one part has to meet them all with its points as they're listed. Two points may coincide.
- **A concession** counts only once it's granted, and only if it covers the whole range. The dimension is then *conceded*, and is never said to pass. An uncontrolled one can't be conceded. The suggested request is the worst case taken outward to 0.001 in: a new limit for the buyer to answer, which widens nothing until then.
- **An aim never reaches past Least or Most,** since rounding never widens a limit. At its middle, its size is the nearest hundredth, or the longer of two, and its variation is rounded down to fit. So 31.800 to 31.950 has the aim 31.88 ±0.07. That can be finer than "Finest it can hold", and can be ±0.00 if the limits are less than 0.03 mm apart. A middle is in microns only where no hundredth lies within the limits, as 12.915 ±0.003 is for 12.912 to 12.918. A variation is in microns just when its size is.
- **Aims that have to add up** are settled a group at a time, where two dimensions are in one group if some loop runs through both. A group whose middles add up keeps them. If its hundredths can't add up, each aim still takes one, lowest number first, so long as no size strays more than 0.01 mm from the best in microns. The aims go by the limits alone, and not by the points' order, which nothing on the sheet checks.
- **Whatever is too thin to see in the chart** is drawn two pixels wide: an overrun inside its bar, and a bar inside the next. An overrun's red and conceded parts get two each, and if the bar has no room for both, the conceded part has only what the red leaves. Only a worst case that's itself thinner than that is drawn beyond its ends, and if it passes it stays inside "Buyer allows", unless that is as thin.
- **The sheet's diagram** has its labels as large as the example's, about 6 pt, however many points there are, so those are closed up to fit the width. If it's too tall for a page, its dimensions are shared among several diagrams, in order of their numbers. Each has the whole instrument and every point's name.
- **A name that begins in Urdu** is read from its right, so a size that's typed after the words is on their left. A sign that touches only Urdu, or a bracket around some, goes with the Urdu. In the tables, whose columns are narrow, no line ends after a figure in such a run. A copied request keeps all this by Unicode's invisible marks of direction. A downloaded file's name has none.
- **The notice that a concession needs an answer again** shows while it has none, until the page is reloaded, or another order opens or another tab saves. It isn't printed.
- **Changing a dimension** drops its move and its tightening, or its concession, and changing a concession's limits drops its answer. A Keep mark stays, and so does a mark that it's added.
- **A tightening goes along with a move,** and has to lie within the drawn limits as they're moved. Those have to stay between 0 and 10 m, with a size above 0.
- **A proposal** is never finer than the workshop can hold, counting what its other dimensions leave of the range. It's in hundredths of a millimeter, or in microns if only those fit. It always leaves a part that can be made with its points in order, and room on every dimension, so there's none while the figures can't be right.
- **The plan's figures** are in hundredths of a millimeter too, and in microns where those don't fit, or would take a tightening that a move can spare. A move is rounded up for that, and a chain's rounding can add a few hundredths to it.
- **The plan shares moves evenly,** so the longest is as short as it can be, even if more sizes move. Limits that are already within 0.02 mm of its own are only eased, and not shuffled.
- **The plan's direct dimensions** are the ones that would be proposed, and what they bring within its target counts under its first rule.
- **With several chains,** the plan keeps one part well inside every dimension, so it may request a concession or move a size that it could have spared. If it would settle nothing more, it only shares the room afresh to widen the narrowest range, and otherwise just eases what it can.
- **Damaged text.** If no saved order can be read, the page opens on the example, or on an earlier version's copy. Undo neither drops the kept text nor takes back a discard, and the warning isn't printed. An order with an unknown field opens, and its text is kept too. Orders that an earlier version hid come back, once, with a warning for any that's damaged.
- **Precision.** Millimeters have up to three decimal places, and inches go by 0.000005, which takes in five places and sixty-fourths. A figure that can't be kept exactly is refused, and so is one over 10 m.
- **"Agreed"** rests on what the inspector has recorded. The signatures go on the paper.

## Limits

The owner has accepted these, along with the aim's rounding, the chart's two pixels, and the red figures in a conceded dimension's sum, which go by the buyer's drawing.

- **Undo goes back 200 steps.**
- **All tabs show the same order.** Starting or opening another in one tab changes the rest too, with no notice.
- **The page needs a static web host.** It doesn't open from a file.
- **A file's unknown field is ignored,** with no warning, so a misspelled one is as good as missing.
- **An order with a very long name may not download.** That was seen with 167 Urdu characters.
- **The diagram shortens long names,** so two points can look the same there. The tables have them whole.
- **The plan may move a size just for round figures.**
- **"Needs an answer again" can return for a later request** on that dimension, though no name has changed since.

## What's proved

These hold for every order, whenever the calculation returns. They're about the figures once they've been read. Reading what's typed, and all that's written or drawn on the screen and on paper, are only tested.

**Verdicts** (comparison.stet, chains.stet, length.stet)

- If a dimension passes, every part that meets the workshop's dimensions is within the buyer's drawn limits. If it's conceded, every such part is within limits that were granted.
- A dimension that has a worst case passes exactly when that's within the buyer's drawn limits. Otherwise it's conceded exactly when granted limits cover it. Each end of the worst case is the sum of a real chain, and no chain gives a narrower one.
- A dimension is uncontrolled exactly when no chain joins its points. It's called contradictory only if no part can meet the workshop's dimensions.
- A request is chosen for the message exactly when it's awaited, and granting it would make its dimension conceded. Every other awaited request whose dimension is unsettled is chosen for the warning, and no more.
- A number of inches becomes exactly 25.4 times as many millimeters.

**The chart** (buildup.stet)

- No bar has a length outside the worst case. Each lies within the next, and the last is the worst case.
- Where one chain gives both ends of the range, there's a bar for each link, as wide as the ranges of the links so far, added up.
- A dimension that fails has a red mark, and one that passes or is conceded has none.
- A bar is marked red where it's outside both the buyer's drawn limits and any granted ones. It's marked conceded where only the granted ones cover it. That's exact, except where something is too thin to see, and is widened.
- Widening keeps each mark inside its bar, each bar inside the next, and all of them inside a worst case that's wide enough to see. A conceded mark never hides a red one, or lies on a part of its bar that wasn't granted.

**The aim** (aim.stet)

- If the workshop's dimensions contradict each other, or their middles add up, every aim is at its middle.
- A middle is the nearest hundredth, and lies within its own row's Least and Most, with as many hundredths of variation as fit. If no hundredth lies within the limits, the same holds in microns.
- An aim that leaves its middle has the most variation that fits too. That its size is within its limits, and that the aims add up, are checked on every call.

**The sheet** (sheet.stet, sequence.stet)

- It's agreed exactly when all three of these hold:
  - The buyer has at least one dimension, and each passes or is conceded.
  - A part can be made: one that meets the workshop's dimensions, with its points in their listed order, each at most 10 m from the next.
  - Every workshop dimension has room: among such parts, it can vary by at least twice "Finest it can hold".
- A draft always has an open item, and an agreed sheet has none.
- A lack of room is reported only if a part can be made, and blames exactly the dimensions that lack it. On an agreed sheet, no workshop dimension's Least and Most are finer than the workshop can hold, though its aim can be.
- A part that meets the workshop's limits on an agreed sheet, as they're moved and tightened, is within all of the buyer's rounded limits there.
- The buyer's rounded limits are never wider than the buyer drew or granted, and rounding takes less than 0.001 mm from each end. A row's worst case is within them exactly when it passes or is conceded.
- It has a line among the changes for each moved, tightened or added dimension, and for each granted concession whose dimension doesn't pass. Only the number of lines is proved.

**Edits** (order.stet, shelf.stet, app.stet)

- Correcting a dimension's points or figures drops its move, tightening or concession, and saving it unchanged doesn't.
- Adding, renaming or moving a point changes no dimension's figures, move, tightening or concession, though moving one can change verdicts. Removing one takes just the dimensions that end there.
- Adding, correcting, removing, moving, tightening, restoring, keeping or marking a dimension, and requesting, answering or withdrawing a concession, change only that dimension, and only in that way. A refused edit changes nothing.
- No edit carries a move, a tightening or a concession over to other figures, and none but recording an answer grants a concession. A new request always awaits its answer. Undo and opening a file replace the whole order, and aren't edits.
- No edit leaves a concession granted once Buyer or Order number has become another name, or blank. Such an edit puts the answers back to Awaited, and changes nothing else in any dimension. Telling whether a name has changed or been cleared is only tested.
- No size is ever further from the drawing than the order allows. A move shifts the size and both limits equally, and is refused just when it's beyond the furthest, or leaves figures that a drawing couldn't have. Lowering the furthest is refused just when a move is beyond it, and names exactly those dimensions.
- The limits that the workshop works to are always within those that it drew, shifted by the move.
- Every dimension lies between two of the order's points, whatever is edited.
- No edit takes an order past 50 points or 100 dimensions on a drawing, or further past them. Adding is never refused for size below those limits.
- Starting, opening or deleting an order loses no other, unless it's blank, and no damaged text. Discarding takes only the texts that it's given, and the page does it only after a yes.

**Proposals** (remedies.stet)

- A proposed tightening only narrows workshop limits that aren't kept, and changes nothing else. A direct dimension lies within the buyer's limits. Neither has limits finer than the workshop can hold. A full drawing gets no direct dimension.
- A suggested concession covers the worst case. It asks for less than 0.001 in more than is needed, and only on a side that's out. There's one for every worst case that's out, unless that goes below zero or within 0.001 in of 10 m.

**The plan** (plan.stet, slots.stet)

- There's a plan exactly when a part can be made, and every workshop dimension has room. That it settles anything is only tested.
- It changes no kept dimension, no drawn figure, no point and no setting. Any dimension that it adds is marked as added.
- It changes no concession that exists, and each new one is Awaited.

## What's checked on every call

- Aims that leave their middles are tried: each size has to be within its Least and Most, and some piece has to be at all of them at once. The proof shows that no sheet gets aims without that check, unless the dimensions contradict each other.
- A plan is tried on a copy of the order. It's offered only if the workshop still has room, and whatever was within its target still is. The proof shows that none is offered without that check, and that what passed then still passes, and what was conceded is still settled.
- A tightening or a direct dimension is tried on a copy of the order. It's offered only if the buyer's dimension then passes, some part can still be made with its points in order, and every workshop dimension still has room. The proof shows that neither is offered without that check.
- A saved order or a file is checked as it's read: its dimensions lie between its points, a tightening within the drawn limits, a concession around them, and a move within the furthest. A file also has to be within the largest size, its points need names of their own, and its ids and numbers have to be from 1 to a billion.

## What's only tested

- Reading what's typed and writing figures out, against examples and plain arithmetic, and the rules for a point's name.
- The wording, which edit each control makes, and all that the screens and the sheet draw. Page tests compare the tables, the sum, the chart and the sheet with answers that were worked out by hand. They measure the chart's bars after tightenings, moves, plans and concessions, and test/chart_colors.mjs checks their colors.
- That the search ends, that some part really reaches the worst case, and which contradiction or disorder is named, with the points or dimensions that it blames. These and the rooms are compared with trying every possible part of small drawings, and the search with another method on twelve points. The part that reaches a worst case may have its points out of order.
- That a lone chain is tightened, and an uncontrolled dimension gets a direct one, just when there's room, and that no proposal stops another dimension from passing. Where several chains join two points, only the tightest and a dimension straight between them are tried, so a tightening may be missed.
- The plan's targets and its rules 2 to 4. They're compared with trying every way to set the limits of three dimensions, and on larger drawings no range may have 0.02 mm to gain, nor a move that much to lose. Tangled and extreme drawings are only tried for harm.
- Which direct dimensions and requests a plan makes, what it names as left open, that it ends, that planning again finds nothing, and that accepting it does what was shown. test/largest_plan.mjs holds seven orders of up to the largest size to five seconds. They take 0.2 to 1.4 s.
- That aims which add up are always found, that a lone chain keeps its middle meanwhile, that the narrowest are as wide as they can be, and which are in microns. They're compared with trying every piece in hundredths on five points, and on eight no size may have a micron to gain. test/largest_aims.mjs adds up the aims of three tangled orders of the largest size.
- That a moved size is marked wherever it's shown, and that its line on the sheet has both figures.
- Finding the readable orders in a damaged save, and keeping the rest. That's tried with each byte of three saved orders lost or spoiled, and with the text cut off at each. Damage that leaves a valid order, such as a changed digit, can't be noticed.
- Saving, Undo, files, two tabs at once, and closing the page in the middle of typing. test/crash.mjs kills the browser three seconds after a change, and finds it kept.
- That the largest order goes through every screen, in test/largest.mjs.
- That Urdu names turn no arrow or figure round, in test/urdu.mjs, and that a run within any name stays whole on every screen, in print and when it's copied, in test/urdu_sizes.mjs.
- The printout of the example, as a draft, and agreed by hand or by the plan. With the print styles at the paper's width, printing.tests reads back the stamp, the aims, the limits and the signatures, measures the boxes to write in, and tries long names. test/paper.mjs checks that the stamp, the aims, the limits and the results leave ink, and that the PDF has one page on A4 and on Letter.
- Longer sheets, in test/long_sheet.mjs. Each page of the PDF has the order, its standing and a page number, and no row is cut or lost at a break.
- Tall and wide diagrams up to the largest, in test/tall_diagram.mjs, on A4 and on Letter. No other letter of the PDF reaches a page's foot, and each dimension's label is whole on one page, at 6 pt or more.

Printing was tried in Chromium only, and never on a printer. Another browser may leave out the page numbers, or print the foot on the last page only. The forceps in the diagram are a sketch, which follows points with names such as Tip, Pivot and Ratchet.

## The code

It's all in site/src. The rules have no vars or views: length, notation, chains, dimensions, order, sequence, comparison, remedies, plan, sheet, aim, shelf and salvage, with wording, names, entry, buildup and layout to prepare what's shown. The plan's search is in slots, fitting and easing, on top of bounds and leveling, and slots.stet explains its method. The search for aims that add up is in balancing. desk.stet has the saved state, and the rest are views.

It uses Stet's look, data_table, sortable, zoomable, undo, uploads, icons, dialog, tabs, toasts, tooltips and shortcuts. It leaves out these parts:

- **data_table,** for the sheet's two tables and the chain's sum. The sheet is a ruled paper form with boxes to write in, and the sum needs a footer. Neither may be sorted, paged or turned into cards.
- **combobox,** for choosing a point. A plain select suits a short list, and keeps its order along the instrument.
- **menus,** for the orders. Each has a status and buttons of its own, so they're in a dialog.
- **panes,** since the diagram zooms, and the columns have to stack on a phone.
