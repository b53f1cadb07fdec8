# Bend It in Neon

This page is for anyone who is dreaming of a neon sign. You write or draw on a brick wall, and see it bent in glowing glass. The page rounds the bends that are too tight, links the strokes of each color into tubes, and paints out the links.

## Make a sign

You need Stet, and Node 22.15 or later. Stet's pages are experimental, and this one has only been tried in Chromium. Run this in the project's folder, and open http://127.0.0.1:8080.

    stet run

The page first opens on an example, with pink, 12 mm glass and a longest tube of 2.4 m chosen.

1. Press **Clear the wall**.
2. Type `Open` under **Or type some words**, and press **Add**. The word lights up.
3. Read the figures beside the wall. There are 2 tubes and 4 hidden links, with 2.69 m of lit glass and 3.88 m in all. Depth is 72 mm, and Clashes is 0.
4. Read the list below the wall. Tube 1 has 2 strokes and is 1.61 m long, and tube 2 has 4 and is 2.27 m.
5. Choose **Daylight** to see the glasswork, or **Pattern** to see the drawing that a bender would work from.

Each line of the pen becomes a *stroke* of lit glass. At each end, an *elbow* turns toward the wall, and leads either to a *link* to the next stroke or to an *electrode*. A *shape* is a line, a word or a picture, and it's *marked* if you've given it [its own tube](#a-tube-of-its-own). The *limit* is the longest tube that you allow. [Clashes and covers](#glass-over-glass) are places where glass gets in the way of other glass.

## What is proved

`stet prove` proves these for any drawing, glass and limit.

- **Each line that you draw becomes one stroke of glass,** in its color, unless that line [can't be bent](#if-a-stroke-cant-be-bent).
- **Every stroke belongs to exactly one tube,** in its own color. It keeps its shape there, except that it may rise or dip, and each end may stop up to a bend radius and a half short. It never goes wholly dark.
- **A tube is divided at a hidden link when possible.** A stroke is only cut if it's too long for a tube when it lies flat, with its ends at full length. The limit then wins over "exactly one tube". The stroke is cut into as few pieces as will fit, and each is in exactly one tube. They leave out only a radius and a half on each side of a cut.
- **Every tube has one color and two ends.** It's one chain of glass, with an electrode at each end and nowhere else. Its strokes are lit, and its links are painted out. So are its elbows, except at a cut.
- **No bend is tighter than the glass allows,** in a stroke, a rise or dip, an elbow or a link. A tube has no corners.
- **No tube is longer than the limit,** counting its links, its electrodes and any glass that's added to clear a clash. The list gives that length, to the nearest centimeter.
- **Strokes are divided into the fewest tubes that the chosen order and links allow.** That goes for each color's unmarked strokes, and for each marked shape. The choosing is only tested, so it isn't proved that any two strokes get linked, or that a marked shape is one tube.
- **A marked shape never shares a tube with another shape.** The notice about divided shapes counts just the marked ones that are in more than one tube.
- **If no clash is found in the flat sign, none of its glass is moved.**
- **Uncovering lit glass never adds to the clashes that are found,** in their number of rings or of points. It only changes a sign if fewer covers are then found.
- **Each clash that's found is in a ring that belongs to its tube, and each ring is centered on a clash.**
- **Bending a sign, clearing its clashes and uncovering it always end, and can't crash,** short of millions of kilometers of glass. Nor can tracing the tubes or working out their list.

Two more rules are checked on every call, and it's proved that no glass is used unless it has passed.

- **The glass stays within three bend radii of what you drew, and reaches all of it,** seen from the front and before any cut. The two are compared about every quarter of a radius, and allowed 2.875 radii, which leaves a margin for what lies between. It's proved that the comparison misses none of those points, and finding them is only tested. A stroke may only stop short if what's left is within 2.5 radii of all of the pen's line, and only rise or dip if it's within 2.5 radii of that line.
- **From the front, glass that rises or dips stays within half a bend radius of where it would lie flat.** Each of its steps has to be within a quarter of a radius of a step of the flat glass, and the other way round.

## What is only tested

`stet test` runs the tests, most of which need Chromium if they open the page. `stet test --scripts` adds the two in test/, one of which needs Python.

The proofs leave these gaps.

- **They cover the glass's lengths and bends, and not where it ends up.** Tests trace the glass and measure it again, up to a full wall. Each link lands on the next stroke, each electrode on the wall, and each post on its glass.
- **They allow the page to [give up](#if-a-stroke-cant-be-bent).** No real stroke is known to make it, so test/forced_faults.sh forces that. Zigzags, scribbles, retraced lines and joined-up words all pass their measure, and the worst that a search found strays by 2.82 radii.
- **They don't cover finding clashes and covers.** Both are measured afresh on the finished tubes, whatever the search did, and compared with slow measures that follow the true arcs a millimeter at a time. No clash is missed, and a gap of 2 mm passes. No cover is found where there's a gap, and no overlap of 2 mm is missed, except where the two also clash and are within 4 mm in depth.
- **Of the list's figures for lit and unlit glass, they cover only the sum.**

Every rule from here on is only tested too, and so is that the page passes your drawing, glass and limit to the proved code.

## Using the page

### Drawing

- **Write** on the wall with a mouse, a pen or a finger, or type some words, or add a picture. A pen or a mouse takes over from a touch, so you can rest your hand first.
- Hold **Shift** to go straight from where the pen is. Letting go of it keeps that line, so you can press it again at a corner.
- Moves of under 6 mm are taken for a tremor, and a sharp corner loses up to 10 mm on each side.
- A busy page may lag behind your hand, but your line and the eraser still go everywhere that the browser says the pen went. Even on a frozen page, the line is saved within 2 mm, and keeps the corners where Shift was let go.
- The keyboard can type, add pictures, and move, resize, recolor, mark or delete a whole shape. Its N picks each shape in turn, even one that's hidden.

### Move and Erase

**Move** picks a whole shape, to drag, resize, recolor or mark. **Erase** rubs out whole strokes. Both take hold by the pen's line, and never of something that's hidden.

So while one tube is shown by itself, anywhere but its strokes is bare wall. A piece of a cut stroke is then held by its glass, and the hidden pieces are bare wall too. Once they have hold, the tools still take the whole shape or stroke, but not a hidden copy. A shape that was already picked stays picked, until you press on something else or on bare wall.

### A tube of its own

**Own tube** marks the shape that's picked, or takes its mark off. That's one step to undo, and the shape stays picked. It never changes your pen's lines or their colors.

- A marked shape with length to spare is bent as one tube if its links find a way, and is routed as it would be alone. Its row in the list says "own". Unmarked shapes of one color are linked to each other, and their tubes come first in that color.
- The limit outranks a mark, and so do clearing a clash and uncovering lit glass. If a marked shape has to be divided, each of its tubes is still its own and says so, and a notice says that it couldn't be one tube.
- A mark stays with its shape when that's moved, resized, recolored, partly erased, saved or brought back, and doesn't pass to an exact copy. New shapes have none, and nor do signs that were saved before there were marks.

### Looking at the sign

- **Night** shows the sign lit, and **Daylight** shows the glasswork. In either, **Walk past** lets you see behind it.
- **Pattern** has your pen's line over the glass, and each tube's number at both ends. A number that would cover another steps aside, with a line to its end.
- Pattern states the usual distance from the wall. For each stroke that leaves it, it gives the distance, or the least and greatest, where that covers no number and no other distance. Each piece of a cut stroke has its own figure, which leaves out the lit elbow at the cut.
- In every view, the nearer glass is drawn on top, unless the two clash. That goes for Pattern's dashes too.
- A tube's number in the list shows it by itself. If it's a marked shape's, Pattern has only that tube's pen lines, and otherwise it has them all.
- **Depth** is the distance from the wall to the middle line of the foremost glass.
- **Download** saves the view as an SVG at its real size. Night and Daylight are the wall, which is 1.6 by 0.9 m. Pattern is always 2 by 1.125 m, so that it cuts off no glass and no number, and its grid covers just the wall.

### Keeping a sign

The sign is saved in your browser, and its tabs share it. A change to the drawing in one tab empties the others' Undo.

**Clear the wall** and the **Examples** replace the sign. The last sign of your own that was replaced is kept, even after a reload, and **Bring back my sign** restores its drawing, in the glass and limit that are chosen now. Only one is kept. An empty wall or an unchanged example isn't your own, and never displaces it, but an example that you've marked is. Bringing a sign back keeps the one that it replaces by the same rule, and so does undoing or redoing any of these steps. Erasing or deleting is only an edit, and keeps nothing.

## How a sign is bent

The same drawing, glass and limit always give the same sign, and bending never alters your pen's lines. Glass of 8, 10, 12 and 15 mm bends to a radius of 12, 15, 18 and 25 mm, and the limit goes from 0.6 to 4 m. These are plausible figures, and not a glassmaker's.

### Writing that's too tight

A stroke is never refused or broken up for being too tight. Its corners are rounded and its hairpins opened, and wiggles that are too small for the glass are flattened or left out. If the glass is then more than two bend radii from the pen's line, the whole stroke is bent again straight from that line, which can give it more loops. The examples, pictures and short typed words stay within about one radius. A long line of wide capitals is set smaller, and 18 Ws stray by 1.7.

### Links and cuts

- A link bends back toward the wall, runs across and comes forward again, so from straight ahead it can seem to have corners.
- To keep the flat sign's links short, a search orders all of a color's unmarked strokes, or a marked shape's, and then each tube's by themselves. It's never worse than the order that it starts from, and on six strokes it nearly always finds the best.
- Fewer tubes beat shorter links, so a link may cross the whole wall to save one. Of the divisions that give the fewest tubes, the one with the least glass is chosen.
- A stroke that's cut has even pieces, and a notice says that it was cut.

### Glass over glass

Two runs of glass **clash** where their middle lines come closer, in space, than the glass's diameter. That goes for lit glass, elbows, links and electrodes, in different tubes or more than half of the tightest circle apart along one. Glass that goes into the wall clashes too, except where an electrode ends. Posts and sockets don't count, and a gap of under 2 mm may be taken for a clash.

Painted glass or an electrode **covers** lit glass if, seen from straight ahead, it overlaps it and is farther from the wall. An overlap of under 2 mm may count or not, and a stroke's own elbow doesn't count where the two join. The bare elbow at a cut is lit glass.

The page first lays the sign flat, four bend radii from the wall. If that has a clash, it sets the glass apart in these ways. If any glass is then covered, it looks again, with the same means.

- An **end** may stop short, and its elbow may swing aside or reach on, where that clears it. So strokes that lie on each other and can't be cleared don't stop short. Each end is given room for an electrode, so that the tube can be divided there.
- A **stroke**, or part of one, may be set one layer back or up to four forward. A layer is the glass's diameter and 2 mm, so 12 mm glass stands from 58 to 128 mm out, and none is more than eight bend radii from the wall.
- A **link** may run deeper, or go round corners. If it has no way through, the tube is divided there, as long as the two electrodes are clear.

Clearing a clash comes first, then uncovering, and then fewer tubes and shorter links. No stroke is cut for either, and the strokes keep their order and directions. The examples, the pictures and short typed words come out clear in 12 mm glass, with a limit of 2.4 m. The examples and the words that were tried have no covered glass there either.

A sign with a clash left is still lit and listed, with a notice that it can't be bent as shown. In Daylight and Pattern, each clash is inside a ring that's 98 mm across, and **Clashes** counts the rings, so 0 means that there's none. A ring holds its clashes wherever you stand, so those at very different depths get different rings, which can coincide in Pattern.

Any cover that's left gets a notice that painted glass covers part of the sign. It has no ring, and isn't counted under Clashes.

### If a stroke can't be bent

These hold whether or not its shape is marked.

- A stroke whose glass fails its measure gets none. It shows as a striped pen line in every view, with a notice to redraw it, and can be erased. The other strokes are lit and listed. While one tube is shown by itself, the striped line is hidden too.
- A link is lost if its angles or length aren't numbers within range. The sign then has no tubes, and all of your pen's lines show in stripes, with a notice. Erase and Undo still work.

## Known limits

**The wall takes up to 150 strokes and 50 m of line.** A stroke that overfills it is dropped whole, with a notice, when the pen lifts. The search does a fixed amount of work, so a full wall opens in a second or two. One with covered glass takes about half as long again to bend.

**A clash can be left that a bender would clear,** since the search only tries the likely ways. That happens with these.

- More than six runs of glass over one place, or a line that winds round over itself three times or more.
- Many ends close together, since each needs its own way to the wall.
- A stroke that so nearly fills its tube that it has no glass to spare, or a cut that falls on a crossing or beside another cut. Another limit usually clears those. "Hello, in one stroke" has such clashes at 0.8 and 0.9 m.
- Writing so tight that its glass is already near three radii from the pen, and has no room to move.
- A crowded wall, where the search spends its work on the least crowded strokes first.

**Glass can be left covered.**

- A lone O that closes smoothly on its own start gets the notice in every glass, and at each size that was tried. Leaving a gap clears it. A circle that's 300 mm across has no notice in any glass if it's drawn only 95% of the way round.
- Otherwise it's likeliest in 15 mm glass, as with "Happy Birthday" or "Open all night", and in a tangle or on a crowded wall.
- An elbow that lies over a cut stays there if the flat sign has no clash.

**There can be more tubes or cuts than a bender would make.**

- Another order of strokes might need fewer tubes, so a longer limit can give more. "Merry Christmas" is 4 at 2.3 m, and 5 at 2.4 m.
- A stroke can be cut though its finished tube would fit. The star is 1.39 m, and is cut at 1.4 m.
- A marked shape that only just fits can be divided. "Love" is one tube of 2.68 m at a limit of 2.8 m, and two at 2.7 m. Rarely, one is divided at any limit, because a link finds no way, and then the notice's advice of a longer tube doesn't help.

**Some things are hard to see or read.**

- Small joined-up writing may be hard to read once it's bent, so write larger or choose finer glass.
- Near the wall's edge, a tube's end can be past it, and out of the picture in Night and Daylight.
- Pattern's numbers lie over the glass, so on a crowded sign, show a tube by itself to follow it.
- Where two strokes overlap in Pattern, the line from one's distance can end on the other, so that the figure seems to be the other's. In the opening example, the n of "night" does that in 15 mm glass.
- At the foot of Pattern, "unless it's marked" means by a distance, and has nothing to do with Own tube.

**The controls have some rough edges.**

- Over plain http, except from your own machine, a browser may not tell a busy page everywhere that the pen went.
- From far to one side, glass that's two or more layers forward can seem to be out of the reach of Move and Erase.
- One stray dot makes an example your own, so replacing that displaces the sign that was kept.
- Shrinking a shape a long way and enlarging it again leaves it wobbly.
- The keyboard doesn't draw, or erase one stroke of a word. Just after a view's tab is clicked, Shift and an arrow change the view, and don't nudge the shape that's picked.
- On a phone held sideways, the wall can fill the screen, and a swipe to scroll then draws.

## The code

| In site/src | |
|-|-|
| rules/ | From strokes to tubes. Start at sign.stet, which has the main claims. routing.stet orders the strokes, apart.stet searches for a way round clashes and covers, attempts.stet chooses among its searches, and clash.stet and cover.stet find what's left |
| drawing/ | What the person has drawn, the alphabet and the pictures. bent.stet knows which line became which glass, and grip.stet what a press takes hold of |
| scene/ | The three views, in SVG |
| stage.stet, moves.stet | The wall, and where the pointer goes on it |
| studio.stet, hand.stet, viewing.stet | The saved sign and the kept one, the gesture in hand, and the choice of view |
| The rest | The controls, and the figures that they show |

The claims are in rules/, in parts.stet, and on `Drawing.eased`. Each .tests file is named for its module or its subject. Spec functions and the tests' slow measures look like the code that they check, and are kept apart from it so that one slip can't change both.

The page uses Stet's look, icons, tabs, menus, tooltips, toasts, shortcuts, undo and data table. It leaves out extra/zoomable, which pans on a drag, since a drag on the wall has to draw.
