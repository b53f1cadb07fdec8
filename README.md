# Bend It in Neon

Write or draw on a brick wall, and see it bent in glowing glass. The page rounds the bends that are too tight, links the strokes of each color into tubes, and paints out the links.

It's written in Stet, whose pages are experimental. It has only been tried in Chromium.

    stet run      # serves it at http://127.0.0.1:8080, and needs Node 22.15 or later
    stet prove
    stet test     # most page tests need Chromium. --scripts adds forced faults, and real input from Python

## Using it

- **Write** on the wall with a mouse, a pen or a finger, or type some words, or add a picture. Hold Shift to go straight from where the pen is. Letting go of it keeps that line, so you can press it again at a corner. **Move** drags, resizes, recolors and gives a shape [its own tube](#a-tube-of-its-own), and **Erase** rubs out strokes. A pen or a mouse takes over from a touch, so you can rest your hand first. A busy wall may lag behind your hand, but your line and the eraser still go everywhere that the browser says the pen went. A browser may keep some of that from a page that's served over plain http, except from your own machine.
- **Night** shows the sign lit, and **Daylight** shows the glasswork. In either, **Walk past** lets you see behind it. **Pattern** is the bender's drawing, with your pen's line over the glass. A number that would cover another steps aside, with a line to its end. Numbers lie over the glass, so on a crowded sign, show a tube by itself to follow it. In every view, the nearer glass is drawn on top, unless the two clash. In Pattern that goes for dashes too.
- Choose the **glass** and the **longest tube**, and the list below the wall gives each tube's length. A tube's number shows it by itself. Move and Erase then take hold only where its strokes are, and anywhere else is bare wall, even a hidden piece of a cut stroke. Once it has hold, Move takes the whole shape and Erase the whole stroke, but not a hidden copy. A shape that was already picked stays picked, until you press on something else or on bare wall.
- **Clear the wall** and the **Examples** replace the sign. The last sign of your own that was replaced is kept, even after a reload, and **Bring back my sign** restores its drawing, in the glass and limit that are chosen now. Only one is kept. An empty wall or an unchanged example isn't your own, and never displaces it. Bringing a sign back keeps the one that it replaces by the same rule, and so does undoing or redoing any of these steps. Erasing or deleting is only an edit, and keeps nothing.
- **Download** saves the view as an SVG at its real size. Night and Daylight are the wall, which is 1.6 by 0.9 m. Pattern is 2 by 1.125 m for every sign, since glass and numbers can go past the wall's edge. Its grid covers just the wall. The sign is kept in your browser, and its tabs share it. A change to the drawing in one tab empties the others' Undo.

## The rules

These are proved for any drawing, glass and limit. The claims are in site/src/rules, in site/src/parts.stet, and on `Drawing.eased`.

- **Each line that you draw becomes one stroke of glass,** in its color, unless that line [can't be bent](#if-a-stroke-cant-be-bent).
- **Every stroke belongs to exactly one tube,** in its own color. It keeps its shape there, except that it may rise or dip, and each end may stop up to a bend radius and a half short. It never goes wholly dark.
- **A tube is divided at a hidden link when possible.** A stroke is only cut if it's too long for a tube when it lies flat, with its ends at full length. That's the one exception to "exactly one tube". It's cut into as few pieces as will fit, and each is in exactly one tube. They leave out only a radius and a half on each side of a cut.
- **Every tube has one color and two ends.** It's one chain of glass, with an electrode at each end and nowhere else. Its strokes are lit, and its links are painted out. So are its elbows, where the glass turns toward the wall, except at a cut.
- **No bend is tighter than the glass allows,** in a stroke, a rise or dip, an elbow or a link. A tube has no corners.
- **No tube is longer than the limit,** counting its links and electrodes. The list gives that length, to the nearest centimeter.
- **Strokes are divided into the fewest tubes that the chosen order and links allow.** That goes for each color's unmarked strokes, and for each marked shape. The choosing is only tested, including which links are given up to clear a clash or uncover lit glass. So it isn't proved that any two strokes get linked, or that a marked shape is one tube.
- **A marked shape never shares a tube with another shape.** The notice about divided shapes counts just the marked ones that are in more than one tube.
- **If no clash is found in the flat sign, none of its glass is moved.**
- **Uncovering lit glass never adds to the clashes that are found,** in their number of rings or of points. It only changes a sign if fewer covers are then found. Finding them is only tested.
- **Each clash that's found is in a ring that belongs to its tube, and each ring is centered on a clash.** Finding the clashes is only tested.
- **Bending a sign, clearing its clashes and uncovering it always end, and can't crash,** short of millions of kilometers of glass. Nor can tracing the tubes or working out their list. Drawing the views is only tested.

The proofs leave two gaps.

- **They cover the glass's lengths and bends, and not where it ends up.** It's only tested that each link lands on the next stroke, and so that the stroke is drawn in its place. So is keeping painted glass behind lit glass.
- **They allow the page to give up.** A stroke that can't be bent gets no glass, and a sign with a link that can't be worked out gets no tubes. It's only tested that neither happens.

These are checked on every call.

- **The glass stays within three bend radii of what you drew, and reaches all of it.** That's 36, 45, 54 and 75 mm for glass of 8, 10, 12 and 15 mm. Seen from the front, no point of a stroke's lit glass is farther than that from its pen line, and no point of the line is farther from the glass. A stroke that has to be cut is measured before the cut.
  - The glass and the line are compared about every quarter of a radius, with a margin for what lies between. It's proved that no glass is used unless it has passed, and that the comparison misses none of those points. Finding the points is only tested.
  - That every stroke does pass is only tested, on zigzags, scribbles, retraced lines and joined-up words, and by a search for the worst. The measure allows 2.875 radii, and the worst that was found is 2.82.
  - A stroke may only stop short if what's left is within 2.5 radii of all of the pen's line, and only rise or dip if it's within 2.5 radii of that line.
- **From the front, glass that rises or dips stays within half a bend radius of where it would lie flat.** It's proved that no such glass is used unless each of its steps is within a quarter of a radius of a step of the flat glass, and the other way round.

These are only tested.

- The examples, pictures and short typed words stay within about one bend radius. A long line of wide capitals is set smaller, and 18 Ws stray by 1.7.
- **"Clashes 0" means that there's none.** The finished tubes are measured afresh, whatever the search did. That measure is compared with a slow one, which follows the true arcs a millimeter at a time. It misses no clash, and passes a gap of 2 mm. The rings hold the clashes from both ends of the walk past.
- **Unless a notice says so, no painted glass covers lit glass.** That's measured afresh too, and compared with a slow measure. It misses no overlap of 2 mm, except where the two also clash and are within 4 mm in depth. It finds none where there's a gap.
- The examples, the pictures and short typed words come out clear in 12 mm glass, with a limit of 2.4 m. The examples and the words that were tried have no covered glass either.
- No glass is more than eight bend radii from the wall. Strokes that lie on each other and can't be cleared don't stop short.
- Each link lands on the next stroke, and each electrode at the wall's depth.
- The nearer of two strokes is drawn on top, and so is the nearer of Pattern's dashes and the lit glass that they cross. Posts reach their glass. Each of the pattern's distances is right for its own stroke, and covers no number and no other distance. Its line [can end on a neighbor](#known-limits).
- The arcs are traced and drawn where they should be. Tests measure the traced glass against the rules again, up to a full wall.
- The pattern and its download cut off no glass and no number, and are at real size.
- **Your pen's line is saved as you drew it, however busy the page is.** Lines that are drawn on the built page while it's frozen are saved within 2 mm, and keep the corners where Shift was let go. As always, moves of under 6 mm are taken for a tremor, and a sharp corner loses up to 10 mm on each side.
- **A press never takes hold of something that's hidden.** What Move and Erase hold is compared with the glass on the screen.
- The last sign of your own that was replaced can always be brought back. Runs of edits, Undo, Redo and reloads are compared with a model.
- The flat sign's links are short. A search orders all of a color's unmarked strokes, or a marked shape's, and then each tube's by themselves. It's never worse than the order that it starts from, and on six strokes it nearly always finds the best order, but it may miss that.
- A marked shape with length to spare comes out as one tube if its links find a way, and is routed as it would be alone. Marking leaves the pen's lines and colors alone, and a mark outlasts edits and saving.
- Of the divisions that give the fewest tubes, the one with the least glass is chosen.
- The pieces of a stroke that's cut are even.
- The list's figures for lit and unlit glass. Only their sum is proved.
- Everything else on the page: its tools, undo, saving, figures and views, and that it passes your drawing, glass and limit to the rules.

## A tube of its own

When Move has picked a stroke, a word or a picture, **Own tube** marks that shape, or takes its mark off. That's one step to undo, and the shape stays picked.

- A marked shape is bent as one tube where the page can manage it, and that has all of its strokes and no others. Its row in the list says "own". Unmarked shapes of one color are linked to each other, and their tubes come first in that color.
- Marking never changes your pen's lines or their colors.
- The length limit outranks a mark, and so do clearing a clash and uncovering lit glass. A marked shape that's too long for one tube, counting any glass that clears a clash, is divided like any other. So is one with a link for which no way through is found, and one that [only just fits](#known-limits) can be. Each of its tubes is still its own and says so, and a notice says that it couldn't be one tube. A stroke that can't be bent or linked has its usual notice, marked or not.
- A mark stays with its shape when that's moved, resized, recolored or partly erased, and doesn't pass to an exact copy. New shapes have none.
- Marks are saved and brought back with the sign, and an example that you've marked is your own. Signs that were saved before there were marks open with none.
- When a marked shape's tube is shown by itself, Pattern has only that tube's pen lines. With any other tube, it has them all.

## Glass over glass

Two runs of glass **clash** where their middle lines come closer, in space, than the glass's diameter. That covers lit glass, elbows, links and electrodes, in different tubes or more than half of the tightest circle apart along one. Glass that goes into the wall clashes too, except where an electrode ends. Posts and sockets don't count, and a gap of under 2 mm may be taken for a clash.

The page first lays the sign flat, four bend radii from the wall. If that's 2 mm clear, it's left as it is. Otherwise the page sets the glass apart, and never alters your pen's lines. The same drawing, glass and limit always give the same sign.

- An **end** may stop up to a radius and a half short, and its elbow may swing aside or reach on, where that clears it. Each end is given room for an electrode, so that the tube can be divided there.
- A **stroke**, or part of one, may be set one layer back or up to four forward. A layer is the glass's diameter and 2 mm, so 12 mm glass stands from 58 to 128 mm out.
- A **link** may run deeper, or go round corners. If it has no way through, the tube is divided there, as long as the two electrodes are clear.
- All added glass counts in the list and toward the limit. Clearing a clash beats fewer tubes and shorter links, but no stroke is cut to clear one, and the strokes keep their order and directions.

**Depth** is the distance from the wall to the middle line of the foremost glass. In Daylight and Pattern, each clash that's left is inside a ring that's 98 mm across, **Clashes** counts the rings, and a notice says that the sign can't be bent as shown. A ring has to hold its clashes wherever you stand, so those at very different depths get different rings, which can coincide in Pattern.

Pattern states the usual distance from the wall, and gives the distance of each stroke that leaves it, or its least and greatest. Each piece of a cut stroke has its own figure, which leaves out the lit elbow at the cut.

### Painted glass in front

Painted glass or an electrode **covers** lit glass if, seen from straight ahead, it overlaps it and is farther from the wall. An overlap of under 2 mm may count or not, and a stroke's own elbow doesn't count where the two join. The bare elbow at a cut is lit glass.

If clearing the clashes leaves any glass covered, the page looks again, with the same means: other depths and elbows, a deeper link, or a divided tube. Clearing a clash comes first, and uncovering beats fewer tubes and shorter links. A full wall then takes about half as long again to bend.

Where it finds no way, a notice says that painted glass covers part of the sign. That has no ring, and isn't counted under Clashes. It's likeliest in 15 mm glass, as with "Happy Birthday" or "Open all night", and in a tangle or on a crowded wall. A flat sign with no clash is still left as it is, so an elbow that lies over a cut there gets the notice.

### What can be left

The search tries the likely ways, and can miss one that a bender would find. A sign with a clash left is still lit and listed.

- More than six runs of glass over one place, or a line that winds round over itself three times or more.
- Many ends close together, since each needs its own way to the wall.
- A stroke that so nearly fills its tube that it has no glass to spare, or a cut that falls on a crossing or beside another cut. Another limit usually clears those. "Hello, in one stroke" has such clashes at 0.8 and 0.9 m.
- Writing so tight that its glass is already near three radii from the pen, and has no room to move.
- A crowded wall. The search does a fixed amount of work, so that a full wall opens in a second or two, and it spends that on the least crowded strokes first.

## Writing that's too tight

A stroke is never refused or broken up for being too tight. Its corners are rounded and its hairpins opened, and wiggles that are too small for the glass are flattened or left out. The glass is then measured against the pen's line. If they're more than two bend radii apart, the whole stroke is bent again straight from that line, which can give it more loops. Small joined-up writing may be hard to read either way, so write larger or choose finer glass.

## If a stroke can't be bent

No real stroke is known to cause either of these. So they're only tested by test/forced_faults.sh, which forces them in a copy of the page.

- A stroke whose glass fails its measure gets none. It shows as a striped pen line in every view, with a notice to redraw it, and can be erased. The other strokes are lit and listed. While one tube is shown by itself, the striped line is hidden too.
- A link is lost if its angles or length aren't numbers within range. The sign then has no tubes, and all of your pen's lines show in stripes, with a notice. Erase and Undo still work.

## Known limits

The reviews found these, and the owner has let them stay. REVIEWS.md has the inputs.

- **A marked shape that only just fits can be divided.** "Love" is one tube of 2.68 m at a limit of 2.8 m, and two at 2.7 m. Rarely, one is divided at any limit, because a link finds no way, and then the notice's advice of a longer tube doesn't help.
- **A distance's line can end on a neighboring stroke,** where the two overlap, so that the figure seems to be the neighbor's.
- **A lone O that closes smoothly on its own start gets the notice about painted glass,** in every glass, and at each size that was tried. Leaving a gap clears it.
- A stroke can be cut though its finished tube would fit, since its flat length decides. The star is 1.39 m, and is cut at 1.4 m.
- A longer limit can give more tubes. "Merry Christmas" is 4 at 2.3 m, and 5 at 2.4 m.
- One stray dot makes an example your own, so replacing that displaces the sign that was kept.
- Near the wall's edge, a tube's end can be past it, and out of the picture in Night and Daylight.
- Shrinking a shape a long way and enlarging it again leaves it wobbly.
- Just after a view's tab is clicked, Shift and an arrow change the view, and don't nudge.
- On a phone held sideways, the wall can fill the screen, and a swipe to scroll then draws.
- At the foot of Pattern, "unless it's marked" means by a distance, and has nothing to do with Own tube.

## What the brief left open

- Move and Erase go by the pen's line, except that a piece of a cut stroke that's shown by itself is held by its glass. From far to one side, glass that's two or more layers forward can seem to be out of their reach.
- "Exactly one tube" and the length limit can't both hold for a stroke that's longer than the limit. The limit wins, as the owner has agreed. The stroke is cut into even pieces, and the page says so.
- Glass of 8, 10, 12 and 15 mm bends to a radius of 12, 15, 18 and 25 mm. The limit goes from 0.6 to 4 m. These are plausible figures, and not a glassmaker's. The owner has accepted the radii.
- A link bends back toward the wall, runs across and comes forward again. So from straight ahead, as in the pattern, it can seem to have corners.
- The wall takes up to 150 strokes and 50 m of line. A stroke that overfills it is dropped whole, with a notice, when the pen lifts.
- The keyboard doesn't draw, or erase one stroke of a word. It can type, add pictures, and move, resize, recolor, mark or delete a whole shape. Its N picks each shape in turn, even one that's hidden.
- Fewer tubes beat shorter links, so a link may cross the whole wall to save one. "Fewest" is for the order that was chosen, and another order might need fewer.

## The code

| In site/src | |
|-|-|
| rules/ | From strokes to tubes. Start at sign.stet. apart.stet clears clashes and covers, and clash.stet and cover.stet find them |
| drawing/ | What the person has drawn, the alphabet and the pictures |
| scene/ | The three views, in SVG |
| stage.stet, moves.stet | The wall, and where the pointer goes on it |
| studio.stet, hand.stet, viewing.stet | The saved sign and the kept one, the gesture in hand, and the choice of view |
| The rest | The controls, and the figures that they show |

The page uses Stet's look, icons, tabs, menus, tooltips, toasts, shortcuts, undo and data table. It leaves out extra/zoomable, which pans on a drag, since a drag on the wall has to draw.
