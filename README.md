# Buyer and Workshop Tolerances

A workshop makes forceps to its own millimeter drawing. The buyer's drawing is in inches, and measures from the other end. This page finds the chain of workshop dimensions behind each of the buyer's, and shows where their tolerances add up to more than the buyer allows.

It opens on an example, runs in the browser with no server, and keeps its orders there. It's written in Stet, whose pages are experimental.

1. **Drawings.** List the named points in order along the instrument. Enter each drawing's dimensions between them, as they're written: `38`, `.250` or `5 1/2`, with a variation such as `0.1` or `+0.2/-0.1`.
2. **Compare.** Pick a buyer dimension to see its chain, and the link at which the range outgrows the limits. Tighten the chain, add a direct dimension, or request a concession and record the answer.
3. **Sheet.** Print the inspection sheet. It's stamped as a draft, with nowhere to sign, until every dimension is settled.

Changes can be undone until the page is reloaded, or another tab saves. **Orders** starts another order, and downloads or opens one as a file.

    stet run --watch                  # serves it at http://127.0.0.1:8080
    stet prove --thorough             # proves the claims
    stet test --thorough --scripts    # runs the tests, which need Node 22.15 and Chromium
    stet release                      # writes the site to site/dist

## The rules

- A dimension passes only when its whole worst-case range lies within the buyer's limits. Touching a limit is within it.
- An inch is exactly 25.4 mm. Lengths are whole nanometers, so no verdict rests on rounding.
- Rounding never widens a limit. Converted limits are shown rounded inward, to 0.001 mm.
- A dimension with no connecting chain is uncontrolled.

The brief left these open, and this is what was decided.

- **Several chains between two points.** A part has to meet every workshop dimension, so each end of the range comes from the chain that's tightest for it. The sheet has every workshop dimension measured.
- **Figures that can't be right.** If the workshop's dimensions contradict each other, nothing that they join passes. That keeps the sheet a draft, and so do figures that disagree with the order of the points.
- **A concession** counts only once it's granted, and only if it covers the whole range. The dimension is then *conceded*, and is never said to pass. An uncontrolled one can't be conceded. The suggested request is the worst case taken outward to 0.001 in: a new limit for the buyer to answer, which widens nothing until then.
- **Changing a dimension** drops its tightening or its concession, and changing a concession's limits drops its answer.
- **Precision.** Millimeters have up to three decimal places, and inches five, or sixty-fourths. A figure that can't be kept exactly is refused, and so is one over 10 m.
- **"Agreed"** rests on what the inspector has recorded. The signatures go on the paper.

## What's proved

These hold for every order, whenever the calculation returns.

- If a dimension passes, every part that meets the workshop's dimensions is within the buyer's drawn limits. If it's conceded, every such part is within limits that were granted. (comparison.stet)
- A dimension that has a range passes exactly when that range is within the limits, and no chain gives a narrower range. (comparison.stet, chains.stet)
- A dimension is uncontrolled exactly when no chain joins its points. It's called contradictory only if no part can meet the workshop's dimensions.
- A number of inches becomes exactly 25.4 times as many millimeters. (length.stet)
- A sheet is agreed only if every buyer dimension passes or is conceded, and the buyer's limits that are worked out for it are never wider than were agreed. (sheet.stet)
- For a range in whole microns, the rounded limits give the same verdict as the exact ones. (wording.stet)
- Requesting a concession doesn't put it in force, and the suggested one covers the worst case. (order.stet, remedies.stet)
- Every dimension lies between two of the order's points, whatever is edited. A saved order or a file is checked for this as it's read.

Two more rules are checked on every call, and not proved of the method: a proposed tightening or direct dimension is offered only if the dimension then passes, and a tightening can't go outside the drawn limits.

## What's only tested

- Reading what's typed, writing figures out, and all that the screens and the sheet draw. Page tests compare the tables, the sum, the chart and the sheet with answers that were worked out by hand.
- That every contradiction is found, that the search ends, and that some part really reaches the worst case. These are compared with trying every possible part of small, random drawings.
- Noticing points that are out of order.
- That a tightening is found when there's room, and stays within what the workshop can hold. It's a simple search, which may miss one that exists.
- Saving, Undo, files and two tabs at once.

The print layout was checked by hand, in Chromium only, and never on a printer. The forceps in the diagram are a sketch, which follows points with names such as Tip, Pivot and Ratchet.

## The code

It's all in site/src. The rules have no vars or views: length, notation, chains, dimensions, order, comparison, remedies, sheet and shelf, with wording, entry, buildup and layout to prepare what's shown. desk.stet has the saved state, and the rest are views.

It uses Stet's look, data_table, sortable, zoomable, undo, uploads, icons, dialog, tabs, toasts, tooltips and shortcuts. It leaves out these parts:

- **data_table,** for the sheet's two tables and the chain's sum. The sheet is a ruled paper form with boxes to write in, and the sum needs a footer. Neither may be sorted, paged or turned into cards.
- **combobox,** for choosing a point. A plain select suits a short list, and keeps its order along the instrument.
- **menus,** for the orders. Each has a status and buttons of its own, so they're in a dialog.
- **panes,** since the diagram zooms, and the columns have to stack on a phone.
