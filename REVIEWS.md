# Reviews

## 2027-01-09, at dd25b57

One small bug, in how a name is shown. I found no wrong verdict or limit, no panic and no lost order.

### What was tried

- **The rules,** built apart from the page, on 158,000 random orders of up to 25 points and about 750 of 50. They had kept, moved and tightened sizes, concessions, close points and several chains. A separate model checked the worst cases, the passes and the room, and that a plan does no harm. On 28,000 with lone chains it also checked which dimensions a plan takes, its narrowest range, its longest move, and when a tightening is offered. Only question 3 came of that. The two slowest plans took under half a second in the page.
- **The page, in Chromium:** double clicks at ten window sizes, Undo by key and under a dialog, a second tab saving while the first was frozen or on another page, a full store (it warns), odd text in names, files that break each rule, and the print layout with long figures and names.

### Bugs

1. **An Urdu name tears the instrument's size in two.** Under Drawings, set Instrument to `کیلی فورسپس 5½ in`, which is the example's name in Urdu, and go to the sheet.
   - It should keep "5½" together. README.md says that Urdu names turn no figure round, and this heading tells both sides what they're signing for.
   - The printed heading has, from left to right, "5", the Urdu words, and then "½ in". The foot of the page splits it in the same way. No limit or verdict is affected.

### For the owner to decide

Each was seen in the page. "Finest it can hold" is 0.02, and the points are A, B and C.

1. **An agreed sheet can give an aim that only makes scrap.** The workshop has W1 A→B 19 ±0.1, W2 B→C 29 ±0.2 and W3 A→C 48 ±0.1, and the buyer has C→B 1.15 ±.002. Press Tighten. The sheet is agreed, with the aims 19.00 ±0.10, 29.18 ±0.02 and 48.00 ±0.10. But every good piece has W1 at 18.94 or less, and W3 at 48.06 or more. So a piece that's filed to 19.00 is scrap, whatever is done next, and the sheet gives no warning. README.md says that such aims "needn't add up", and the ticket asked for the middle of the limits, but its purpose was to stop scrap. Should the aim go by the dimension's room, or the sheet warn?
2. **The plan asks the buyer for what Tighten would settle.** On that same order, the plan changes nothing for the workshop, and requests 1.150 +0.002/−0.017 in. README.md allows that where several chains join two points, but a chain with its overall length is enough to bring it about. It happened on 194 of 20,000 small drawings of that kind.
3. **The plan can move a size just for round figures.** Set the furthest to 0.5. The workshop has A→B 17 +0.25/−0.125, and the buyer has B→A .669 ±.005. The plan gives 16.99 ±0.12, "Moved from 17.00". With no move, 16.875 to 17.119 would pass, and is wider. The plan's rule 4 is against the move, though README.md lets rounding add to one. The bench gets a changed size for nothing.
4. **A file's unknown field is dropped with no warning.** In an order's file, spell `concession` as `concessiom`, or `finest` as `finesT`. It opens as if it had no such field. The same damage to a saved order brings a warning.
5. **Undo goes back only 200 steps.** Remove W1 from the example, and then make 200 other changes. W1 can't be brought back. README.md says that changes can be undone until the page is reloaded, and gives no limit.
