# Bend It in Neon

Write or draw on a brick wall, and see it bent in glowing glass. The page rounds the bends that are too tight, links the strokes of each color into tubes, and paints out the links.

It's written in Stet, whose pages are experimental. It has only been tried in Chromium.

    stet run      # serves it at http://127.0.0.1:8080, and needs Node 22.15 or later
    stet prove
    stet test     # most of the page's tests need Chromium

## Using it

- **Write** on the wall with a mouse, a pen or a finger, or type some words, or add a picture. **Move** drags, resizes and recolors, and **Erase** rubs out strokes.
- **Night** shows the sign lit, and **Daylight** shows the glasswork. In either, **Walk past** lets you see behind it. **Pattern** is the bender's drawing, with your pen's line over the glass.
- Choose the **glass** and the **longest tube**, and the list below the wall gives each tube's length. A tube's number shows it by itself.
- **Download** saves the view as an SVG at its real size, which is 1.6 by 0.9 m. The sign is kept in your browser.

## The rules

These are proved for any strokes, glass and limit, in site/src/rules. The proofs are about the tubes that are returned, and don't show that the code can't panic.

- **Every stroke belongs to exactly one tube,** whole and in its own color. The one exception is a stroke that's too long for any tube. That's cut into pieces, and each part of it is in exactly one tube.
- **Every tube has one color and two ends.** It's one chain of glass, with an electrode at each end and nowhere else.
- **No bend is tighter than the glass allows.** That includes the links and the elbows behind the sign. A tube is kept as a list of arcs, each of which goes on from the last, so it can't have a corner.
- **No tube is longer than the limit,** counting its links and electrodes.
- **A tube is divided at a hidden link when possible.** A stroke that fits in a tube is never cut. Once a color's strokes are in order, no other choice of links would give fewer tubes.

These are only tested.

- **The glass stays within three bend radii of what you drew, and reaches all of it.** That's 36, 45, 54 and 75 mm for glass of 8, 10, 12 and 15 mm. Seen from the front, no point of a stroke's lit glass is farther than that from its pen line, and no point of the line is farther from the glass. A stroke that has to be cut is measured before the cut. The tests try zigzags, scribbles and joined-up words of many sizes.
- The examples, pictures and typed words stay within about one bend radius.
- Each link lands on the next stroke.
- The arcs are traced and drawn where they should be. A test measures the bends of the traced glass again.
- The links are short. The search is never worse than the order of drawing, and on six strokes it nearly always finds the best order, but it may miss that.
- Of the divisions that give the fewest tubes, the one with the least glass is chosen.
- Everything on the page: its tools, undo, saving, figures and views.

## Writing that's too tight

A stroke is never refused or broken up for being too tight. Its corners are rounded and its hairpins opened, and wiggles that are too small for the glass are flattened or left out. The glass is then measured against the pen's line. If they're more than two bend radii apart, the whole stroke is bent again straight from that line, which can give it more loops. Small joined-up writing may be hard to read either way, so write larger or choose finer glass.

## What the brief left open

- "Exactly one tube" and the length limit can't both hold for a stroke that's longer than the limit. The limit wins, as the owner has agreed. The stroke is cut into even pieces, and the page says so.
- Glass of 8, 10, 12 and 15 mm bends to a radius of 12, 15, 18 and 25 mm. The limit goes from 0.6 to 4 m. These are plausible figures, and not a glassmaker's. The owner has accepted the radii.
- A link bends back toward the wall, runs across and comes forward again. So from straight ahead, as in the pattern, it can seem to have corners.
- Tubes that cross or touch aren't moved apart, as a real bender would have to do.
- The wall takes up to 150 strokes and 50 m of line.

## The code

| In site/src | |
|-|-|
| rules/ | From strokes to tubes. Start at sign.stet |
| drawing/ | What the person has drawn, the alphabet and the pictures |
| scene/ | The three views, in SVG |
| studio.stet, hand.stet, viewing.stet | The saved sign, the gesture in hand, and the choice of view |
| The rest | The controls, and the figures that they show |

The page uses Stet's look, icons, tabs, menus, tooltips, toasts, shortcuts, undo and data table. It leaves out extra/zoomable, which pans on a drag, since a drag on the wall has to draw.
