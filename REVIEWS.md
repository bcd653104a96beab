# Reviews

## 2027-01-09, at dd25b57

One small bug, in how a name is shown. I found no wrong verdict or limit, no panic and no lost order.

### What was tried

- **The rules,** built apart from the page, on 158,000 random orders of up to 25 points and about 750 of 50. They had kept, moved and tightened sizes, concessions, close points and several chains. A separate model checked the worst cases, the passes and the room, and that a plan does no harm. On 28,000 with lone chains it also checked which dimensions a plan takes, its narrowest range, its longest move, and when a tightening is offered. Only question 3 came of that. The two slowest plans took under half a second in the page.
- **The page, in Chromium:** double clicks at ten window sizes, Undo by key and under a dialog, a second tab saving while the first was frozen or on another page, a full store (it warns), odd text in names, files that break each rule, and the print layout with long figures and names.

### Bugs

1. **An Urdu name tears the instrument's size in two.** Under Drawings, set Instrument to `کیلی فورسپس 5½ in`, which is the example's name in Urdu, and go to the sheet.
   - It should keep "5½" together. README.md says that Urdu names turn no figure round, and this heading tells both sides what they're signing for.
   - The printed heading has, from left to right, "5", the Urdu words, and then "½ in". The foot of the page splits it in the same way. No limit or verdict is affected.

### For the owner to decide

Each was seen in the page. "Finest it can hold" is 0.02, and the points are A, B and C.

1. **An agreed sheet can give an aim that only makes scrap.** The workshop has W1 A→B 19 ±0.1, W2 B→C 29 ±0.2 and W3 A→C 48 ±0.1, and the buyer has C→B 1.15 ±.002. Press Tighten. The sheet is agreed, with the aims 19.00 ±0.10, 29.18 ±0.02 and 48.00 ±0.10. But every good piece has W1 at 18.94 or less, and W3 at 48.06 or more. So a piece that's filed to 19.00 is scrap, whatever is done next, and the sheet gives no warning. README.md says that such aims "needn't add up", and the ticket asked for the middle of the limits, but its purpose was to stop scrap. Should the aim go by the dimension's room, or the sheet warn?
2. **The plan asks the buyer for what Tighten would settle.** On that same order, the plan changes nothing for the workshop, and requests 1.150 +0.002/−0.017 in. README.md allows that where several chains join two points, but a chain with its overall length is enough to bring it about. It happened on 194 of 20,000 small drawings of that kind.
3. **The plan can move a size just for round figures.** Set the furthest to 0.5. The workshop has A→B 17 +0.25/−0.125, and the buyer has B→A .669 ±.005. The plan gives 16.99 ±0.12, "Moved from 17.00". With no move, 16.875 to 17.119 would pass, and is wider. The plan's rule 4 is against the move, though README.md lets rounding add to one. The bench gets a changed size for nothing.
4. **A file's unknown field is dropped with no warning.** In an order's file, spell `concession` as `concessiom`, or `finest` as `finesT`. It opens as if it had no such field. The same damage to a saved order brings a warning.
5. **Undo goes back only 200 steps.** Remove W1 from the example, and then make 200 other changes. W1 can't be brought back. README.md says that changes can be undone until the page is reloaded, and gives no limit.

## 2027-01-09, a second review, at 0bd42f2

Two small bugs: one in printing a tall diagram, and one in a notice. I found no wrong verdict or limit, no panic and no lost order.

### What was tried

All of it was in the released page, in Chromium, since the first review ran the rules mostly apart from it.

- **About 1,000 random orders,** of up to 9 points, with gaps from hundredths of a millimeter to a meter, sixty-fourths, no variation at all, and odd settings. They were planned, tightened, moved, conceded, saved unchanged, undone and redone through the controls. A separate model checked the figures that were shown: the stamp, both tables and their chains, the sum, the overruns, the chart's red and the request letter. About 1,000 accepted plans did what they'd shown, and left nothing for a second plan.
- **By mouse, key and touch:** leaving a half-typed note or name by eight different controls, dragging a point while a form has it chosen, holding Enter on Remove, and picking from a zoomed diagram.
- **PDFs** of orders up to the largest, on A4, Letter and landscape, and one from dark mode.
- **Downloading an order and opening it again,** with odd names. One name, of 167 Urdu letters and spaces, gave no file. I didn't find out whether that's just the headless browser.
- **A 360-pixel screen,** and **many saved orders.** With 1,000 small ones or 100 of the largest, Orders opens in under two seconds.

### Bugs

1. **A diagram that's taller than the page prints through the foot.** Take 16 points, P1 to P16, 6.35 mm apart. The workshop measures from P1 and then from P2 to every later point, ±0.05. The buyer measures from P16 and then from P15 to every earlier one, ±.020. That's 29 dimensions on each drawing, where 100 are allowed. Print the sheet.
   - Every figure should be readable, and so should the foot. README.md says that each page names the order and says whether it's agreed.
   - On A4, page 2 has "Agreed · Test · Order PO 1" printed on top of "W14 88.90 ±0.05", so that neither "Agreed" nor W14's figures can be read. On Letter, the foot runs into W12's label, which the page break also cuts in half. On both, page 1 has only the heading. The largest order's foot is overprinted too. The tables are whole and right.
2. **"Needs an answer again" comes back when no name has changed.** In the example, request B2's concession and record it as granted. Change Order number to 1043, and press Undo, which brings back the number and the answer. Now change the concession's limits to `.04`.
   - There should be no notice. README.md says that it stays until the concession has an answer, and this one had.
   - The page says "B2 needs an answer again, since a concession belongs to one buyer and one order", though the buyer and the order are the ones that it was granted for. It does so too if she keeps 1043, grants it again, withdraws it and makes a new request, which has never had an answer.

### For the owner to decide

1. **A dimension that's added by hand isn't among the sheet's changes.** The points are A and B, the workshop has nothing, and the buyer has B→A .5 ±.0005. The page says "To add a dimension yourself, go to Drawings". Add A→B 12.7 ±0.02 there, and have the suggested concession granted. The sheet is agreed, and "Changes to the drawings" has only the concession. So the workshop signs without being told that W1 isn't on its drawing. Only a proposed dimension can be marked as added. Should she be able to mark one?
2. **"Copy all requests" can ask the buyer for the wrong thing.** In the example, request B2's concession.
   - Press Tighten. B2 passes, but the message still says "We ask you to accept" 4.535 to 4.599 in, under a worst case that's within the buyer's drawing. Once the rest is settled, the page says both "Every buyer dimension is settled" and "Awaiting the buyer's answer: B2".
   - Or correct W1 to ±0.3. The message asks for 4.535 to 4.599 in, under a worst case of 4.5314 to 4.6024, so a yes would settle nothing.

   README.md says that the message lists all awaited requests. Only B2's own card warns, and she needn't have it open. Should the message leave these out, or the button warn?
3. **Two tabs can't hold two orders.** Leave one tab on the example's sheet, and start a new order in another. The first tab changes to the new order too, with no notice, and Print would print that one.
4. **The diagram can give two points one name.** "Serration end (upper)" and "Serration end (lower)" both print there as "Serration end (…". An Urdu name that's too long keeps only its first eight characters. The tables have the whole names.
5. **The page doesn't open from a file.** site/dist/index.html says "This page doesn't run from a file. Put it on a web server." If "no server" meant a copy on the workshop's own computer, that isn't met, and README.md doesn't say so.
