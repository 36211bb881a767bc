# Chair Cover Cutting Planner

Will this length of cloth cover that chair? Pick one of five frames, enter the chair's own measurements and how many there are, measure the cloth, and try cushions, buttoning, skirts and piping. The page answers with an exploded drawing, a cutting layout that has the same numbers, a cutting list, and the finished chair with its motifs where they'd really fall.

- An open option says how much cloth it costs or saves. A crossed-out one says why it's closed and what would free it, and pressing it offers to make that change.
- Point at a panel to light it up in the drawing, the layout and the list. Click its number in the drawing, or its name in the list, to keep it lit.
- The job is saved in the browser. Changes can be undone, and the page prints as a cutting sheet.

It's written in Stet, whose pages are experimental, and it has only been tried in Chromium. It has no server. These commands need Node 22.15 or later.

    stet run --watch    # serves the page, and prints its address
    stet prove          # proves the claims
    stet test           # runs the tests
    stet release        # writes the site to site/dist

## The rules that it keeps

**Proved of every layout** (site/src/rules/layout.stet):

- No two pieces overlap, and each lies within the cloth's width.
- Each piece has 1.5 cm of seam allowance on all four sides.
- On a cloth with a nap, a stripe or an upright pattern, every piece has its top toward the same end of the roll.
- Where a piece needs a motif at a given point, it gets one there, going by the repeats that were entered.
- The layout has exactly the pieces that it was given, and its length is where the last one ends. The length that's quoted for a job is that of its layout.

**Proved of every job's plan** (site/src/rules/plan.stet and panels.stet):

- It lists each part that the frame and the finish need, singly or as a pair, and no other. Piping has at least one strip or square.
- Each panel, apart from piping and button covers, is at least as large as the measurements that it has to span. What's added for tuck-ins, curves, pleats and buttoning is only tested.
- Each chair gets each listed panel in full, as often as it's listed, and nothing else is cut.
- Whatever is cut for one chair is cut for every chair, the same way round, on both rolls.
- The plain roll holds the outside back, the seat and the piping where plain cloth was chosen for them, each unjoined. The customer's roll holds all the rest.
- The plain roll is laid out at the job's plain cloth width, and the customer's layout is the same at any such width.
- A panel is too large for the plain cloth exactly when its shorter side, with its seam allowances, is more than that width. On plain cloth of 136 cm or more, none is.
- The pattern matches across every join.
- A centered panel has a motif in the middle of the part that shows, to the millimeter, and so has a joined panel in a patterned cloth. On an arm or a wing, that's half the seat's depth or 14.5 cm from the front seam, and each pair has a left and a right. A seat cushion hides the lowest 11 cm of the inside back and inside arms. How much is tucked or tacked away at the top and bottom is only tested.
- Apart from piping and button covers, "Up the roll" cuts the customer's panels upright, and "Sideways", where the cloth allows it, cuts them sideways and unjoined.

**Proved of a set, on the customer's roll** (site/src/rules/sets.stet):

- It never takes more cloth than laying each chair out alone, with each of those lengths rounded up to a whole repeat.
- With "Up the roll" or "Sideways", each chair has exactly the pieces that it would alone.

**Proved of dividing a wide panel** (site/src/rules/joins.stet):

- No piece is under 8 cm wide, on any cloth that's plain or over 83 cm wide. On a narrower patterned cloth, that holds if it's over 11 cm wider than its repeat across.

**Proved of "Whichever way fits"** (site/src/rules/turning.stet and plan.stet):

- It never takes more of the customer's cloth than "Up the roll", or than "Sideways" where that can be cut. If it takes the same length as one of those, it has no more joins.
- A nap, a stripe or an upright pattern closes it, and nothing else does, however short the cloth is.

**Proved of the options** (site/src/rules/remedies.stet and economies.stet), at any size and number:

- An option is closed exactly when it has a conflict, or would take more cloth than there is and more than the job takes now. Leaving something off, or moving it to plain cloth, is never closed for length.
- A closed option's reason is true: it gives all of its conflicts, or the length that it would take.
- Every closed option has at least one remedy. A remedy changes only other things, and once all its changes are made, the option is open, though the cloth may still be short. Those changes may themselves be closed, so some remedies can only be taken by pressing the option, which makes them all at once.
- A remedy changes a measurement or the number of chairs only by changing to another frame.
- When the cloth is too short, at least one way to make do is offered, and each way leaves enough cloth and no conflict.
- If one of the job's barest finishes has no conflict and fits, the first of those ways changes only the finish. So does the first remedy for an option that's closed only for length, if a barest finish fits with that option kept.
- Covering fewer chairs is among those ways exactly when the cloth will do some, and it's the most that it will do.

**Proved of the changes to a job** (site/src/rules/bench.stet). Here an entry or a measurement is the upholsterer's own only while it differs from the chosen sample's or frame's, even if he typed it.

- A job never holds one of the conflicts that conflict.stet lists.
- Asking for a change either makes just that change, or changes nothing and raises a question.
- A sample that would replace or lose an entry of the upholsterer's own always asks, and the question lists exactly those entries.
- So does a frame that would replace or lose a measurement of his own, or bring the number of chairs down. The question lists exactly those measurements, and says whether the number drops.
- Otherwise it asks only about a closed option, or a frame, a measurement, a cloth or a plain cloth width that conflicts. So any other change that has no conflict and fits the cloth is made at once, and so is a measurement or a number that only leaves it short.
- A measurement or a number that breaks a limit changes nothing.
- A sample or a frame keeps the plain cloth's width, whether or not it asks first. The width changes only when it's entered, or named in a remedy that's taken.
- Every question has an offer, and accepting any of them gives what was asked for.
- Declining leaves the job as it was.
- Accepting makes the changes that the request and the offer name, and leaves the rest of the chairs, the two cloths and the finish as they were.
- Making do makes all its changes and no others, or none if they'd leave a conflict.

**Proved of placing the tags** (site/src/drawing/tags.stet):

- Given pieces that don't overlap, each gets a tag whose center is on it, and no tag covers another. Dividing the roll into stretches, and letting strips share a tag, come before that and are only tested.

**Where the proofs stop:**

- No layout is proved to be the shortest, on either roll. Where a rule speaks of the length that a job takes, it means the layout that the page finds. Another order of the pieces, or another way of turning them, may take less.
- The rules about motifs assume that the cloth was measured as the page advises, from the right place in its pattern.
- The proofs don't cover what the page draws, says, prints or saves. Nor do they cover Undo, Redo, Start over or a change in another tab, which replace the whole job without asking.
- They say nothing if the program crashes or hangs. Listing the panels and finding whether a job has a conflict are proved never to crash. The rest is only tested.

**Only tested:**

- The panels' sizes and how much is hidden at the top and bottom of each, the amount of piping, and the samples' measurements.
- That the list of conflicts is the right one, including when a panel is too tall to run sideways.
- That a remedy is the nearest one, such as the least width of plain cloth, and that ending a conflict drops no more choices than it has to.
- That a way to make do has no change that could be left out.
- That a wide panel's joins keep away from its middle.
- How tightly the pieces are packed. Both rolls are compared with a slow model in five plain orders, and 300 jobs with shuffled orders.
- That without plain piping, the plain cloth's layout is the shortest that there is. It's compared with a search of every turning and placing.
- That with plain piping, it's no longer than with its panels all one way, and a set's no longer than its chairs' would be one by one.
- That Fig. 2 has the motif in the middle of what shows of the inside back, the arms and the wings, on random chairs.
- That the drawings have the chair's proportions, and that no panel's number covers another. The numbers are tried at every mix of the limits, and on random chairs.
- That the page fits a phone, which is measured in Chromium.
- That the tags are large enough to read. They're measured in Chromium, on screen and in print, and so is the length over a roll on a phone.
- All that the page draws and says, which change each control asks for, and saving and undoing. Page tests read back both rolls, at several widths of plain cloth, the quoted lengths and the cutting list, and compare them with the plan for each frame and for twenty random jobs. Others read the exploded drawing's numbers, each conflict's reason and remedy, and what a tile or an offer of another cloth replaces. Some click straight after typing, some press the Undo and Redo keys in each number field, and some print. Undo in the browser's menu was only tried by hand.

**Checked as the page runs:** a measurement, a width or a number has to be within its limits, a job is only planned if its plain panels fit, and a saved job is set aside if it's outside them or has a conflict, other than being too tall to run sideways.

## What was decided

- **Where the pattern starts.** The layout expects a motif in the middle of the roll, half a repeat from the cut end. So the page asks for the length from that point, and for a width that has a motif in its middle. It doesn't ask where the first motif is, or about half-drops, which aren't handled. If its advice is ignored, "Enough cloth" can be out by up to a repeat, and the motifs off center.
- **What shows** of a panel leaves out what's tucked or tacked away, including at the back of the arms and wings, inside and outside. With a seat cushion, it also leaves out the lowest 11 cm of the inside back and inside arms. A back cushion changes nothing. So a centered pair of arms or wings are mirror images, and the cutting list says which is the left and which the right, for someone who faces the chair. That's with the cloth laid face up, as Fig. 3 shows it.
- **Limits.** Cloth can be 75 to 320 cm wide, with repeats of up to 150 cm along and 72 cm across. Measurements are metric, in whole millimeters, and a quote is never rounded. A number stays on the same line as its unit.
- **The layout** cuts each panel as a rectangle, and puts it in the first gap that takes it. It tries the pieces largest first by five measures, then makes up to about 150 changes to the order, and keeps each one that saves cloth. A job with many pieces gets fewer tries. A set begins from one chair's layout, which settles the way that each piece runs. Then all its pieces are laid out afresh, and that's kept unless the single layouts end to end are shorter. The same job always gets the same layout, whatever length is entered.
- **The customer's layout isn't always the shortest,** so "Not enough" can still be wrong, and a plainer finish can take more than a grander one. For 312 of the 10,558 jobs for one typical chair in the sample cloths, or 3%, making one choice plainer or moving one part to plain cloth takes more of the customer's cloth. That's typically by 6 cm, by 30 cm or more for 35 of them, and by 76 cm at worst: a settee in the tulip print, with a seat cushion, box pleats and plain cloth behind and beneath, takes 12.50 m with straight piping and 13.26 m without.
- **"Whichever way fits"** takes the shortest of three layouts: with the panels turned one by one, all up the roll, and all sideways. Between two of equal length, it takes the one with fewer joins. So it may join a wide panel where that saves cloth, and "Sideways" is the way to avoid those seams.
- **A panel that's wider than the cloth** is joined toward its sides, never down the middle, and its pattern is always centered and matched. A join that would leave a piece under 8 cm wide is moved inward. On cloth under 103 cm, a centered arm can be joined though it's narrower than the cloth, if no motif leaves room for all of it.
- **A layout over 6.3 m long** is drawn in stretches of up to 4.5 m, with the tape running on. One with a piece that's cut under 13 cm high is drawn at that scale however short it is. Each break is where the fewest pieces lie across it. Such a piece is drawn on both sides, and tagged in the stretch that has its middle.
- **A tag** lies within its piece, and only overhangs one that's too narrow to hold it. Piping strips that lie side by side share one. Crowded tags are drawn smaller. In the sample cloths, about 1 random measured job in 3,000 has one that's a sixth under the usual smallest size.
- **Too little cloth drops nothing.** The page says how much is missing and suggests ways to make do. Only an option that would make the shortage worse is closed. Leaving something off is never closed for length, and nor are the three plain cloth options.
- **A job's barest finishes** keep its run. They have As it falls, Smooth back, No skirt, Plain cloth behind, and any piping in plain cloth. One has No cushions and Customer's cloth beneath. If the job has a cushion, the other has Seat cushion and Plain cloth beneath. Whenever either has no conflict and fits, a way that changes only the finish is offered, without the changes that it doesn't need. An option's remedies try them too, with that option kept. **Not every finish is tried,** so if neither will do, more cloth may be the only way offered though some other finish would fit, as when the plain cloth is too narrow for the outside back.
- **Frames and cloths are never closed,** since they're what the customer brought. One that conflicts with the finish asks first.
- **A sample cloth replaces every measurement but the length.** An entry is the upholsterer's own if it's a width, pattern, repeat in use or nap that differs from the chosen sample's. A repeat that the sample doesn't have counts as differing. A tile that would replace or lose such an entry asks first, even the chosen one, in the same question as any conflict. Start over doesn't ask. An offer to change to a sample names those entries too, as in "Change to another linen cloth (140 cm wide, no nap)".
- **Plain cloth** is the workshop's own. It has its own layout and length, whatever the run, and those are always for the width that's shown. Its panels are never joined, and each runs the same way on every chair. Without plain piping, it takes the least that any turning and placing of its panels can. With it, each turning is tried, but not every placing.
- **The plain cloth's width** starts at 140 cm, and can be 75 to 320, to the millimeter, whether or not any plain cloth is chosen. Any other entry is refused with its reason. It makes no difference to the customer's layout, and another sample or frame keeps it. It's saved and undone with the job, and printed whenever there's a plain roll. Start over puts it back to 140, and a job that was saved without it opens with 140.
- **An outside back or a seat that won't fit the plain cloth** either way round is a conflict, since plain panels are never joined, as the owner decided. From 136 cm up this never happens. A width, a measurement or a frame that would cause it asks first. The option's remedy names the least width that will do, in whole centimeters.
- **Piping** goes up and over the outside back, along the seat's edge, and round the scrolls, the wings and each cushion's two faces. The back's facings aren't piped. Straight strips are joined square, and bias strips on a slant.
- **The chair's measurements** start at the frame's typical ones, in centimeters to the millimeter. Seat width is 35 to 90, or 100 to 220 on a settee, seat depth 35 to 80, back height 30 to 100, border height 5 to 30, leg height 5 to 45, and arm height 20 to 40. The back is at least 15 cm higher than any arm. An entry that breaks a limit is refused with its reason. One that conflicts with the finish asks first, and one that only leaves the cloth short is taken at once.
- **A chair's thickness isn't measured.** Its arms are taken to be 10 cm thick with a 17 cm roll, its back 11 cm thick, and its wings 29 cm deep. **A stouter chair needs larger panels than those listed,** so "Enough cloth" can be wrong for it. The page says so beside the measurements and on the printout, with the outside width and depth that the panels are cut for.
- **A set** is 1 to 8 dining chairs, or 1 or 2 of another frame, with the same measurements, cloth and finish. Each chair gets the pieces that it would alone, under the same numbers, and a panel runs the same way on every chair. But with "Whichever way fits", a set takes the run that's shortest for the set, even if one chair alone would be joined differently, as the owner decided. That's so for about 3% of such sets in the sample cloths. They're laid out together, and never take more than that many single layouts, each rounded up to a whole repeat along. Every length is for the whole set, and the drawings show one chair. The cutting list's notes say which chair a piece is for.
- **The number is never refused for want of cloth.** A set that's short is also offered the most chairs that the cloth will do with its finish, if it will do any.
- **A frame brings its typical measurements,** and keeps the number if it's allowed. A measurement is the upholsterer's own if it differs from the chosen frame's typical one. A tile that would replace or lose such a measurement, or bring the number down to 2, asks first, even the chosen one, in the same question as any conflict, and it says "asks first" in place of a length. A measurement that the new frame happens to share isn't lost. A remedy that changes the frame names those losses too, and no other remedy changes a measurement or the number.
- **A wider cloth is the remedy for "Sideways"** when a measured chair is so tall that no other is found. It names the least width that will do, in whole centimeters.
- **The measurements and the number** are saved, undone and printed with the job, and Start over resets them. A job that was saved without them opens as one typical chair.
- **The Undo and Redo keys,** Ctrl+Z and Ctrl+Shift+Z, do just what the buttons do, in a number field too. While a field holds something that was typed and hasn't been entered, they act on that typing instead. Undo in the browser's menu only ever takes back typing. So unless he's typing, the answer is for the numbers shown.
- **A saved job that's too tall to run sideways** opens in "Whichever way fits", and asks about Sideways with its reason and remedies. An older version of the page can have saved one, since it placed a motif without regard to the cushion.
- **The owner has also decided** that these stay as they are:
  - The customer's layout is short enough.
  - An entry or a measurement that matches its tile's isn't his own, even if he typed it.
  - "Whichever way fits" may turn just one of a pair.
  - Tabs share one job, so a change in one replaces the job in the others.
  - Slivers on very narrow cloth aren't flagged.
- **On a phone,** or in any window too narrow for two columns, the controls come before the ways to make do and the figures. The verdict stays in view, and the cutting list fits the screen's width.

## The code

| In site/src | |
|-|-|
| rules/ | Measurements, cloth, panels, layout, conflicts and remedies, with no vars or views |
| rules/effects, coverage, matching, centering, barest, way_out | The terms that the claims are stated in, and their lemmas. They never run, and are kept apart from the code that they judge |
| drawing/ | The chair's geometry, for both drawings and the guide to measuring, and the roll's stretches and tags |
| views/ | The controls and the figures |
| workshop.stet, spotlight.stet | The page's state |
| undo_keys.stet | The keys for Undo and Redo |
| words.stet | The names of the choices, and the reasons |

It uses Stet's look, dialog, data table, zoomable, icons, tooltips and shortcuts. It leaves out `dialog.confirm`, since a question here can have several answers, and toasts, since Undo is always in the toolbar. The data table's cards aren't used on a phone, since each piece would take a third of the screen. An option's reason is written beside it and not in a tooltip or a menu, so it can be read without a mouse.
