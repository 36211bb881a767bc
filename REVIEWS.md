# Reviews

The bugs in both of these reviews have since been mended, and README.md has the answers to their questions, apart from the one on the printout's two plain cloths.

## 2027-01-08, at 82d71c0

**Tried,** on the built page in Chromium:

- About 3,200 random clicks and entries, with measurements often at their limits. After each, the cutting list was checked against the fields, the verdict, both drawn rolls, their tags and the exploded drawing's numbers, and for overlaps, nap and motifs across the roll. Promised lengths, declining and reloading were checked too. Nothing disagreed or panicked.
- Odd entries, a click or Tab straight after typing, double clicks, Undo, two tabs, the Back button, full storage, a phone's width and a printout.
- The largest settees and eight of the largest dining chairs, on very wasteful cloth. An entry took up to 3.5 s.

Through the rules, typical chairs were also laid out on plain cloth from 90 to 200 cm, and compared with other ways of turning their panels.

### Bugs

**1. On 150 cm plain cloth, two panels that fit side by side are laid end to end.**

- Input: from the first job, choose Plain cloth behind and Plain cloth beneath, and enter a Plain cloth width of 150, which is one of the workshop's usual rolls.
- Right answer: 0.97 m. The outside back is cut 77 by 97 cm and the seat 77 by 71. With the back upright and the seat sideways, they take 77 + 71 = 148 cm of the width. README.md says that plain panels are "turned one by one or all the same way, whichever is shortest". It also warns that a layout isn't always the shortest, but this is two rectangles and half as much cloth again.
- The page says 1.48 m, and does so at 148 and 153.9 too. Two such chairs are quoted 2.31 m, where 1.94 m will do.

**2. "Centered on every panel" puts the motif 5 cm off center on the inside arms and inside wings.**

- Input: from the first job, enter a Length of 12, and choose Centered on every panel. Read nos. 6 and 9 in the cutting list.
- Right answer: the motif is "in the middle of the part that shows", as README.md has it. An inside arm is 68 cm between its seams: the seat's depth of 58, and 10 to tuck in at the back. So the motif belongs 29 cm from the front seam. An inside wing is 29 cm and the same tuck-in, so there it's 14.5 cm.
- The page cuts no. 6 71 cm wide at 34.5 from the edge, and no. 9 42 wide at 14 and at 84. The motifs are at 35, 70 and 105, so each is in the middle of the whole piece, tuck-in included: 34 and 19.5 cm from the front seam. The list says "motif centered", and Fig. 2 draws them centered, so nothing warns before the cloth is cut.

### For the owner to decide

- **Should "To make it fit" always find a plainer finish if there is one?** In the first job with a Length of 3.5, it offers only "Get 5.135 m of the cloth". Plain cloth behind, No cushions and As it falls take 3.43 m. For a settee in 4.5 m of linen with a seat cushion, it offers only "Get 6.71 m", though Plain cloth behind and No cushions take 4.04 m. A customer could be sent for cloth that they can do without.
- **Is the layout short enough?** "Not enough" can be wrong by more than README.md's 73 cm suggests. Take a settee in 10 m of cut velvet, As it falls, with seat and back cushions. At 149 cm wide it takes 9.675 m, and at 150 it's "Not enough", at 10.63 m. README.md's own case, the club chair that takes 7.46 m piped and 8.19 m unpiped, still holds.
- **Should the inside back's motif be centered above a seat cushion?** In the first job it's 39 cm up a 78 cm back, whose lowest 11 cm are behind the cushion. That's 5.5 cm below the middle of what can be seen.
- **Should a typed entry stay the upholsterer's own when it matches a tile's?** Enter a Usable width of 137, and press Ticking and then Tulip print: the width is 140, and nothing asked. A Seat width of 60 goes back to 54 in the same way, by Slipper chair and then Wing chair.
- **Is advice enough for where the pattern starts?** The first job has 36.5 cm to spare and a 42 cm repeat. If the length is measured from the cloth's real end, and not as the page advises, "Enough cloth" can be wrong.

## 2027-01-08, at 0ffa1d3

A second review of the same code, which looked where the first didn't. The two bugs above aren't mended yet.

**Tried,** on the released page in Chromium:

- 660 random measured jobs, on cloth from 75 to 320 cm wide. In Fig. 1, every panel's dot lay on that panel and not on one in front of it. Nothing panicked, and the slowest job opened in 3.3 s.
- The keyboard: Undo and Redo in a field, in a question and with nothing focused, and declining a pattern or a nap.
- A double click and a double tap on each of the first job's options. None took an offer or chose a second option.
- Both drawings of oddly proportioned chairs, sorting the cutting list, zooming, dark mode, windows from 320 to 1,440 pixels wide, and printouts of 4 and 11 pages.
- Going Back to a page whose job another tab had changed. It caught up, and overwrote nothing.

Through the rules, 1 to 8 typical dining chairs were laid out in all 496 of their finishes in the sample cloths. Fewer chairs never took more cloth, on either roll.

### Bugs

**1. Ctrl+Z straight after an entry puts the old number back in the field, but leaves the new number's answer.** It's a small one, since it rights itself on leaving the field.

- Input: from the first job, type a Usable width of 120 and press Enter, then 140 and Enter. Press Ctrl+Z, which is the page's key for Undo.
- Right answer: 120 cm with "Not enough" and 6.475 m, as Ctrl+Z gives when the focus isn't in a text field. Or else nothing changes.
- The field shows 120, and the page still says "Enough cloth" and 5.135 m. Nothing shows that the entry is waiting, and nothing was typed since Enter.
- The chair's measurements and Plain cloth width do the same. For six dining chairs in linen with Plain cloth behind, enter 122, then 150, and press Ctrl+Z. The field shows 122 and the plain cloth 1.32 m, where it takes 1.98 m. README.md says that this length is "always for the width that's shown". Pressing the Undo button then brings back 150.

### For the owner to decide

- **Should the page say how thick it takes a chair to be, or ask?** Whatever is measured, each arm is 10 cm thick with a 17 cm roll, the back is 11 cm thick, and a wing is 29 cm deep. Neither the page nor README.md says so. A club chair with a 56 cm seat always gets backs that are cut 79 cm wide. If its arms are 17 cm thick, it's 90 cm across, and both backs are cut 14 cm too narrow.
- **Should the two panels of a pair run the same way?** From the first job, press Rosette, enter a Repeat along of 40, and choose Whichever way fits. One inside arm is cut upright and the other sideways, and so are the arm scrolls, the back facings and the cushion's faces. So the motifs are 20 cm apart along one arm, and 40 along the other. Some pair was split in 79 of 136 random jobs with that run. Only the tags and the list's notes say so.
- **Should the printout name the two cloths differently?** For the ticket's six dining chairs in linen, on the 122 cm roll, one paragraph has both "Plain cloth, 140 cm wide" and "Plain cloth width 122 cm". The first is the customer's linen, but everywhere else "plain cloth" is the workshop's. The two rolls are drawn in the same color too.
- **Should a second tab be able to wipe out the first one's job?** Measure a chair, open another tab for the next customer, and press Start over there. The first tab loses its job without a word, and its Undo is disabled. Only the second tab's Undo can bring it back, and not once that tab is closed or reloaded.
- **Should a join that leaves a sliver be refused, or flagged?** README.md names this gap, on narrow patterned cloth. In the first job with a Usable width of 76 and a Repeat across of 72, the inside back, the outside back and the seat each get two pieces that are 1 cm wide between their seams. Nothing warns of it.

The first review's last question, on where the pattern starts, was answered in the ticket at 5cd60ac: the advice stays.
