# Chair Cover Cutting Planner

A customer brings an upholsterer a length of cloth, and asks whether it will cover their chair. This page answers that. You pick a frame, measure the chair and the cloth, and try a *finish*: the cushions, buttoning, skirt, piping and so on. The page draws the chair's numbered panels, lays them out along the roll, and prints a cutting list. If an option can't be had, it's *closed*, and the page says why and names a *remedy* that would free it.

## Using it

The page is written in Stet, whose pages are experimental, and it has only been tried in Chromium. It has no server. These commands need Node 22.15 or later.

    stet run --watch    # serves the page, and prints its address
    stet prove          # proves the claims
    stet test           # runs the tests
    stet release        # writes the site to site/dist

### An example

A customer has 5.6 m of tulip print, 137 cm wide, and wants a club chair covered with a pleated skirt. The page first opens on a wing chair in that print. If it shows an earlier job, press **Start over**.

1. Under "Measure the cloth", enter a **Length** of 5.6 and a **Usable width** of 137. The Tulip print tile has already filled in the pattern and its repeats.
2. Press the **Club** tile, and enter a **Seat width** of 60. The page says "Enough cloth", and that the layout takes 5.38 m.
3. Look at **Kick pleats**, which is crossed out. It says "That would take 6.185 m, and there’s only 5.60 m. To free it: Put plain cloth on the outside back."
4. Press it anyway, and take the offer **Put plain cloth on the outside back**. The layout now takes 5.36 m of the customer's cloth, and 0.81 m of the workshop's plain cloth.
5. Press **Print**. The sheet has the job in words, the drawings, both layouts and a cutting list of 20 pieces, in centimeters. The list begins like this.

| No. | Panel | Width | Height | From end | From edge | Note |
|-|-|-|-|-|-|-|
| 1 | Inside back | 83 | 81 | 279 | 27 | motif centered |
| 2 | Outside back | 83 | 81 | 0 | 0 | plain cloth |

An open option says how much cloth it costs or saves. Point at a panel to light it up in the drawing, the layout and the list, and click its number or its name to keep it lit.

### Before you cut

- **Measure from the pattern.** The layout expects a motif in the middle of the width, half a repeat from the cut end, so measure the cloth that way. Otherwise "Enough cloth" can be out by up to a repeat, and the motifs off center. Half-drop patterns aren't handled.
- **A stout chair needs larger panels than those listed,** so "Enough cloth" can be wrong for it. The page takes the arms to be 10 cm thick with a 17 cm roll, the back 11 cm thick, and the wings 29 cm deep. It says so beside the measurements and on the printout, with the outside size that the panels are cut for.
- **Lay the cloth face up,** as in Fig. 3. Centered arms and wings are mirror images, and the list says which is left and which is right for someone who faces the chair.
- **"Plain cloth" has two meanings on the printout.** In the paragraph that gives the job, "Plain cloth, 140 cm wide" is the customer's cloth, when that has no pattern. "Plain cloth width 122 cm" is the workshop's own, and so is every other plain cloth on the sheet.
- **"Whichever way fits" may turn just one of a pair,** and may join a wide panel to save cloth. "Sideways" avoids those seams.
- **Slivers aren't flagged.** On a patterned cloth that's hardly wider than one repeat, a join can leave a piece that's too narrow to sew.
- **"Not enough" can be wrong,** since the customer's layout isn't always the shortest. For the same reason, about 3% of typical jobs take more cloth when one choice is made plainer. That's usually by 6 cm, and was 76 cm at worst.

## What is proved, and what is only tested

### Proved

These rules hold for every job. Where one speaks of a length, it means that of the layout which the page finds.

**The layouts**

- No two pieces overlap. Each lies within the cloth's width, and has 1.5 cm of seam allowance all round.
- On a cloth with a nap, a stripe or an upright pattern, every piece has its top toward the same end of the roll.
- The quoted length is where the last piece ends.
- Each chair gets each panel that its frame and finish need, in full, and nothing else is cut. Apart from piping and button covers, a panel is at least as large as the measurements that it spans.
- A centered panel, or a joined one in a patterned cloth, has a motif in the middle of what shows, to the millimeter. On an arm that's half the seat's depth from the front seam, and on a wing 14.5 cm. A seat cushion hides the lowest 11 cm of the inside back and arms, and a back cushion changes nothing.
- The pattern matches across every join. No piece of a joined panel is under 8 cm wide, if the cloth has no pattern or is over 11 cm wider than its repeat across, as any cloth over 83 cm wide is.
- No tag covers another, and each is centered on its piece. Dividing the roll into stretches, and letting strips share a tag, are only tested.

**The run of the cloth**

- Apart from piping and button covers, "Up the roll" cuts the customer's panels upright, and "Sideways" cuts them sideways and unjoined.
- "Whichever way fits" never takes more of the customer's cloth than either of those that can be cut, nor more joins for the same length. Only a nap, a stripe or an upright pattern closes it.

**The workshop's plain cloth**

- The outside back, the seat and the piping go on the plain roll when plain cloth is chosen for them, and are never joined. That roll is laid out at the plain cloth's width, which makes no difference to the customer's.
- An outside back or a seat conflicts with the plain cloth exactly when its shorter side, as cut, is more than that width. From 136 cm up, none does.
- The width only changes when it's entered, or named in a remedy that's taken.

**Sets of chairs**

- Every chair gets the same pieces, the same way round, on both rolls. With "Up the roll" or "Sideways", its pieces of the customer's cloth are those that it would get alone.
- A set takes no more of the customer's cloth than its chairs would one by one, with each length rounded up to a whole repeat.

**Closed options and short cloth**

- An option is closed exactly when it has a conflict, or would take more cloth than there is and more than the job takes now. Leaving something off, or moving it to plain cloth, is never closed for length.
- A closed option gives all its conflicts, or the length that it would take, and has at least one remedy. A remedy changes only other things, and opens the option, though the cloth may still be short. It changes a measurement or the number of chairs only by changing the frame.
- When the cloth is short, at least one way to make do is offered, and each leaves enough cloth and no conflict. Covering fewer chairs is offered exactly when the cloth will do some, and for the most that it will do.
- If a *barest finish* has no conflict and fits, the first way to make do changes only the finish. So does the first remedy for an option that's closed only for length, if a barest finish fits with that option kept. A barest finish keeps the run, and has As it falls, Smooth back, No skirt, Plain cloth behind and any piping in plain cloth. It has either No cushions and Customer's cloth beneath or, if the job has a cushion, Seat cushion and Plain cloth beneath.

**Changing a job**

- A job never holds a conflict. A change is either made just as it was asked for, or raises a question and changes nothing.
- A closed option asks first, and so does a frame, a measurement, a cloth or a plain width that conflicts. Too little cloth drops no choice, and never stops a measurement or a number of chairs.
- A sample's or a frame's tile, even the chosen one, also asks if it would take away an entry or a measurement of your own, or bring the number of chairs down. The question lists exactly those. A value is your own only while it differs from the chosen tile's, even if you typed it, and it isn't lost if the new tile shares it. Nothing else asks.
- Every question has an offer. Accepting one gives what was asked for, and changes only what the two name. Declining changes nothing.
- Making do makes all its changes and no others, or none if they'd leave a conflict. A measurement or a number that breaks a limit changes nothing.

No layout is proved to be the shortest. The proofs don't cover what the page draws, says, prints or saves. Nor do they cover Undo, Redo, Start over or another tab, which replace the whole job without asking. They say nothing of a crash or a hang, except that listing the panels and finding whether there's a conflict never crash.

### Only tested

- The samples' measurements, the amount of piping, and what's added to a panel for tuck-ins, tacking, curves, pleats and buttoning are only tested. So is how much of its top and bottom that hides.
- Tests check that the list of conflicts is right, including when a panel is too tall to run sideways.
- They check that a remedy is the nearest one, and that neither it nor a way to make do has a needless change.
- They check that joins keep away from a panel's middle.
- They compare the packing of both rolls with a slow model, and 300 jobs with shuffled orders. Without plain piping, the plain roll matches a search of every turning and placing. With it, that roll is no longer than with its panels all one way, or with a set's chairs one by one.
- They check the drawings' proportions, numbers and motifs on random chairs. They measure the tags, the printout and the fit on a phone in Chromium.
- They read the page back: both rolls, the lengths, the list, the reasons, remedies and refusals, and saving and undoing. They also run the example above. Undo in the browser's menu was only tried by hand.

The limits on an entry or a saved job are checked as the page runs, and so is that a job's plain panels fit before it's planned.

## Other rules and limits

### What can be entered

Measurements are metric, in whole millimeters. An entry that breaks a limit is refused with its reason. A quote is never rounded, and a number stays on the same line as its unit.

| Field | Limits |
|-|-|
| Length | 0.1 to 1000 m |
| Usable width, Plain cloth width | 75 to 320 cm |
| Repeat along | 1 to 150 cm |
| Repeat across | 1 to 72 cm |
| Seat width | 35 to 90 cm, or 100 to 220 on a settee |
| Seat depth | 35 to 80 cm |
| Back height | 30 to 100 cm, and at least 15 cm above any arm |
| Border height | 5 to 30 cm |
| Leg height | 5 to 45 cm |
| Arm height | 20 to 40 cm |
| Number of chairs | 1 to 8 dining chairs, or 1 or 2 of another frame |

The plain cloth's width starts at 140 cm, and can be entered before any plain cloth is chosen. It's printed whenever there's a plain roll.

### Frames, samples and remedies

- Frames and samples are never closed, since they're what the customer brought. A frame brings its typical measurements, and keeps as many chairs as it allows. Its tile gives the length that it would take or says "asks first". A sample replaces the width, the pattern, the repeats and the nap, and keeps the length. A repeat counts as your own if the pattern uses it and the chosen sample has a different one, or none.
- One question covers both a tile's losses and its conflicts. An offer of another frame or sample names the losses too, as in "Change to another linen cloth (140 cm wide, no nap)".
- A remedy's changes may themselves be closed. Pressing the option makes them all at once.
- A remedy that widens a cloth names the least width that will do, in whole centimeters. For "Sideways", that's only offered when no other remedy is found.
- Not every finish is tried. If no barest finish will do, more cloth may be the only way offered, though some other finish would fit.

### Cutting

- Each panel is cut as a rectangle, and goes in the first gap that takes it. The layout tries the pieces largest first by five measures, and then up to about 150 changes of order, or fewer for a large job. The same job always gets the same layout, whatever length is entered.
- "Whichever way fits" takes the shortest of three layouts, with the panels turned one by one, all up the roll, or all sideways. Plain panels may turn whatever the run is.
- A panel that's wider than the cloth is joined toward its sides, and a join that would leave a sliver is moved inward. On cloth under 103 cm, a centered arm can be joined though it's narrower than the cloth, if its motif leaves no room.
- A set's chairs share their measurements, cloth and finish, and are laid out together. With "Whichever way fits", a set takes the run that's shortest for the set, even if one chair alone would be joined differently.
- Piping goes up and over the outside back, along the seat's edge, and round the scrolls, the wings and each cushion's two faces. The back's facings aren't piped. Straight strips are joined square, and bias strips on a slant.

### The figures

- Every length is for the whole set, and the drawings show one chair. The list's notes say which chair a piece is for.
- A layout that's over 6.3 m long, or has a piece cut under 13 cm high, is drawn in stretches of up to 4.5 m. Each break is where the fewest pieces cross it. Such a piece is drawn on both sides, and tagged where its middle is.
- A tag only overhangs a piece that's too narrow to hold it, and piping strips that lie side by side share one. Crowded tags are drawn smaller. In the sample cloths, about 1 measured job in 3,000 has a tag that's a sixth under the usual least size, and about 1 in 50,000 has one that's a third under.
- In a window too narrow for two columns, the controls come first, the verdict stays in view, and the list fits the width.

### Saving and undoing

- The whole job is saved in the browser, and Start over resets all of it. Tabs share one job, so a change in one replaces it in the others.
- Ctrl+Z and Ctrl+Shift+Z do what the Undo and Redo buttons do, even in a number field, but nothing while a question is open. If a field holds typing that hasn't been entered, they act on that instead. Undo in the browser's menu only ever takes back typing.
- A job from an older version opens with whatever it lacks filled in: one typical chair, and plain cloth 140 cm wide. If it's now too tall to run sideways, it opens in "Whichever way fits", and asks about Sideways. A saved job with any other conflict, or one that breaks a limit, gives way to the first job.

## The code

Everything is in site/src. The files in rules/ have no vars or views.

| Files | What they hold |
|-|-|
| app, views/ | The page, its controls and its figures |
| workshop, spotlight, undo_keys | The saved job and its history, the lit panel, and the keys for Undo and Redo |
| number_field, words | What each number field shows and accepts, and the wording of choices, reasons and remedies |
| drawing/ | The chair's geometry, and the roll's stretches and tags |
| rules/job, frame, measurements, cloth, finish, choice, units | What a job is, and its limits |
| rules/panels, piping | The panels that a job needs |
| rules/panel_pieces, piece, joins | The pieces that are cut for those panels |
| rules/layout, gaps, orders | Packing pieces along a roll |
| rules/plan, own_roll, plain_roll | A job's two layouts. Start reading at `plan_for` |
| rules/conflict, oversize | What rules an option out, including a panel that's too large |
| rules/remedies, economies | What frees a closed option, and the ways to make do |
| rules/bench, change, losses, entry | Changing a job, and asking first. Start reading at `Bench.request` |
| rules/effects, coverage, matching, centering, barest, way_out | The terms of the claims, and their lemmas. They never run, and are kept apart from the code that they judge |
| rules/sets, turning | The claims that compare one job with another |

A module's tests are beside it, and the page's tests are at the top, in a file for each subject. They share helpers.tests and rules/jobs.tests. Outside site, proofs/ holds the proofs that were slow to find, and saved/ records each format of the saved job.

The page uses Stet's look, dialog, data table, zoomable, icons, tooltips and shortcuts. It leaves out `dialog.confirm`, since a question can have several answers, and toasts, since Undo is always in the toolbar. It leaves out the data table's cards, since each piece would take a third of a phone's screen. An option's reason is beside it and not in a tooltip or a menu, so it can be read without a mouse.
