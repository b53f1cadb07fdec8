# Reviews

## 2027-01-09, at dc8676d

Points are in millimeters from the wall's top left corner. Each case starts from an empty wall, in 12 mm glass with a limit of 2.4 m, unless it says otherwise. Each was seen on the built page, in Chromium.

### Bugs, worst first

1. **Black glass runs in front of lit letters.**
   - Input: the opening example, "Open all night". Look at the g of "night" in Night or Daylight.
   - Right: SPEC.md runs the links "behind the sign", so painted glass shouldn't hide a lit stroke.
   - Seen: both painted ends of the g's bowl stand 14 mm in front of lit glass. One crosses the g's stem at (1354, 713) and the foot of the h at (1378, 732), as a black bar that dims both at night. The other lies over the stem at (1362, 680). There's no notice.
   - Typing "Happy Birthday" does it to the r. Of 144 typed signs, 11 had it in 12 mm glass, and 20 in 15 mm. It was always an elbow, and never the run of a link.
2. **Pattern shows that glass on the wrong side.**
   - Input: the same example, in Pattern.
   - Right: README.md says "In every view, the nearer glass is drawn on top", so the dashes should cross over the g and the h, as the glass does in Daylight.
   - Seen: they pass under both. A bender would take the glass to go behind the letters, and nothing says otherwise.
3. **A marked word that fits in one tube is divided.**
   - Input: type "Love", mark it, and set the limit to 2.8 m. It's one tube of 2.68 m, with no clash. Lower the limit to 2.7 m.
   - Right: the same tube. README.md says "A marked shape that fits comes out as one tube", and SPEC.md only divides a tube that would exceed the limit.
   - Seen: tubes of 0.65 and 1.95 m, and a notice that it "couldn't be bent as one tube". Unmarked, it's divided too.
   - At the usual limit: type "Yes!", press Smaller twice, and mark it. It's two tubes at 2.4 m, and one of 2.39 m at 2.5 m.
4. **Pressing Shift again at a corner throws away the line before it.**
   - Input: hold Shift, and drag from (200, 200) to (800, 200). With the mouse still and its button down, let go of Shift and press it again. Drag on to (800, 700), and lift.
   - Right: an L with 1.09 m lit, since README.md says that Shift goes "straight from where the pen is".
   - Seen: one diagonal from (200, 200) to (800, 700), with 0.78 m lit. The L only comes if the mouse happens to move while Shift is up.
5. **With one tube shown by itself, Move takes a hidden shape instead of the one in sight.**
   - Input: draw red from (300, 450) to (900, 450), and then blue from (600, 200) to (600, 700). Choose Move, and show only tube 1, the red. Click it at (600, 450), and press Delete.
   - Right: the red goes, as it's the only thing on the wall to click. The owner called it a fault when the eraser took hidden strokes.
   - Seen: the hidden blue is deleted, and the red stays. Dragging and "Own tube" go to a hidden shape too, and so does a click on what looks like bare wall. Undo mends it.

### For the owner to decide

- **A stroke can be cut in plain sight though its finished tube would fit.** Add the star. With a limit of 1.5 m it's one tube of 1.39 m. At 1.4 m it's cut in two, as "too long for one tube". README.md allows that, since it goes by the stroke's length when flat.
- **One stray dot can cost the kept sign.** In a window 900 pixels wide, type a word, and double-click the example "Hello, in one stroke". The second click lands on the wall and leaves a dot, which makes the example your own. Open "Café" and reload. "Bring back my sign" gives Hello with its dot, and the word is gone for good.
- **A marked word can be divided at any limit,** if no way is found for a link. In 15 mm glass with a limit of 4 m, type "Gin", press Smaller four times, and mark it. It's tubes of 0.87 and 1.09 m, and the notice's first advice, a longer tube or a smaller shape, doesn't fit the cause. That was 7 of 773 words that had length to spare, none of them in 8 or 12 mm glass.
- **Pattern's "unless it's marked" now has two meanings.** Its foot says that each stroke is 72 mm from the wall "unless it's marked", which means by a distance. The page also calls a shape with its own tube "marked".
- Two gaps that README.md names are as it says. "Hello, in one stroke" has 3 clashes at a limit of 0.8 m. From the far end of Walk past, the eraser missed two of five crossing strokes when pressed right on their glass.

### Tried, and found sound

- Marking twice, Undo, marks in two tabs, and bringing a sign back after an example was marked and unmarked, or nudged and put back.
- Full storage, which gives a notice. A save that's cut short gives way to the example without one, and its text is set aside.
- Odd and overlong typed text, sorting the list, the Night download opened by itself, a phone's width, touch with two fingers, and lifting the pen off the wall's edge.
- Nine full walls, such as 50 m of scribble, 150 dots on one spot and 150 exact copies, at both extremes of glass and limit. Each opened within about 2 s, and drew all three views.
- 1,200 generated tangles. None that was called clear had a clash by the slow measure, and links and electrodes landed within 0.01 mm.
- 2,300 strokes that had to be cut, measured after the cut. Their lit glass kept within 2.1 bend radii of the pen.

## 2027-01-09, at 98ffada

A second look at the same code, where the review above didn't look. Its five bugs are still open. Points and defaults are as above, and each case was seen on the built page, in Chromium.

### Bugs, worst first

1. **A distance on Pattern points at the wrong stroke.**
   - Input: the opening example, "Open all night", in 15 mm glass. Look at the n of "night" in Pattern.
   - Right: its arch is 83 mm from the wall, and its stem is at the usual 100 mm. README.md says that Pattern "gives the distance of each stroke that leaves it", and that the distances "agree with the glass".
   - Seen: "83 mm" stands to the left of the stem, and its line ends on the stem, at (1134, 679). The arch is hidden there, and has no figure beside it. So the pattern says that the stem is at 83 mm and the arch at 100, which is wrong for both. There's no notice.
   - In 12 mm glass, type "Room to rent". The "58 mm" for the r's arm ends on the edge of its stem, which is at 72 mm. It's rare: 3 of 480 typed signs.
2. **On a busy sign, the start of a quickly written stroke becomes a straight line.**
   - Input: type "Beer & Billiards", "Happy Birthday", "Fried Chicken", "Luigi's Pizzeria" and "Bed & Breakfast", which is 120 strokes. In Pattern, draw any stroke and lift the pen. A tenth of a second later, draw an O that's 140 mm across, in 0.6 s, with 60 moves of the mouse.
   - Right: an O, as it is after a pause of 2 s. Handwriting is what the page is for, and it tells you to "lift the pen between letters". README.md says that the glass stays within three bend radii of what you drew, "and reaches all of it".
   - Seen: 90 to 104 mm of the O is one straight line, in each of three tries. The pen's line is saved that way, so nothing brings the curve back.
   - It's worse on a slower device. With just the first three phrases, a pause of 0.2 s, and Chromium's processor slowed four times, half of the O is replaced by a line of about 130 mm, and it's lit as a D. That was four tries of four, in Night and Pattern. The browser delivered every position, some of them as coalesced events.
3. **Pattern draws a link in front of glass that it runs behind.**
   - Input: draw red from (300, 450) to (900, 450). Draw blue from (500, 100) to (500, 300), and from (500, 600) to (500, 800). Look at (500, 450) in Pattern.
   - Right: the dashes go under the red, since the link is behind it. README.md says "In every view, the nearer glass is drawn on top".
   - Seen: they go over it. Swap the two colors, and they go under. Typing "Jalapeño" does it twice to the p, and 3 of 120 typed signs had it.
   - This is the reverse of bug 2 above. So a bender can't trust either side of a crossing with dashes.

### For the owner to decide

- **A longer limit can give more tubes.** Type "Merry Christmas". At 2.3 m it's 4 tubes and 7.79 m of glass, and at the usual 2.4 m it's 5 tubes and 8.07 m. "Cold drinks" goes from 3 tubes to 4 when the limit is raised to 2.5 m. That happened somewhere on the slider for 9 of 70 typed signs. README.md allows it, since "fewest" is for the order that was chosen.
- **The eraser can take a stroke from what looks like bare wall.** Draw through (100, 100), (1500, 100), (1500, 800) and (100, 800), which is cut in two. Show only tube 1, and press the eraser at (400, 800), where nothing shows. Both tubes go. Undo mends it.
- **On a phone held sideways, a swipe to scroll draws instead.** At 844 by 340 pixels, the wall can fill the screen but for a strip at each side, and the controls are below it.
- **Shrinking a word and enlarging it again spoils it.** Type "Rosie's Diner", press Smaller until it stops, and then Larger until it fills the wall. The letters come back wobbly. Twenty presses each way move its points by up to 6 mm, and ten by 1 mm.
- **Shift and an arrow can change the view instead of nudging.** Pick a shape, click Daylight, and press Shift and Right. Pattern opens, and the shape stays where it is.
- **A tube's end can be out of the picture.** Draw from (1200, 450) to (1570, 450). In Daylight, at the usual angle, the middle of one socket is 13 mm past the right edge. In 26 of 1,000 generated signs in the wall's corners, an electrode really landed past the edge, by up to 11 mm.

### Tried, and found sound

- The proved rules, measured on the traced glass of those 1,000 signs, with mixed glass, limits and marks. No bend was too tight, no tube too long, no stroke missing or doubled, and no marked shape shared a tube. Pattern cut off no glass, number or distance.
- Every letter, digit and accent by itself in 12 mm glass, and 70 words and phrases in all four glasses. None had a clash, and nor did the 70 at any limit in 12 mm glass. In 12 and 15 mm glass, no number or distance wholly hid one of their strokes.
- README.md's "crowded wall": six small typed lines, with 127 strokes, are clear in 8, 10 and 12 mm glass. In 15 mm they have 28 clashes, and the notice.
- Storage that's blocked, which gives a notice. Several edits, Undo and bringing a sign back while storage is full. Going back to the page after another tab has changed the sign.
- Shortcuts before any click and after the focused button has gone, Backspace in the text field with a shape picked, and Escape in the middle of a stroke.
