# Notes

## Open questions about the spec
None.

## Rules that must always hold
1. No gap between a chain's bars is wider than its zone's spacing, at either end of a tapered face.
   If part of a zone is past the chain's ends, the pier's heading says so.
2. No bar is thinner than a zone that it's in at any level, or that a gap beside it reaches into.
3. A boundary between zones never gets two bars, and nor does a corner. No other parallel bars of two
   rules take one place without a note. "Bars of two rules" below says how they're compared.
4. No piece is longer than the stock, and no vertical piece's straight leg rises more than the
   projection above its pour.
5. Every overlap has its full length, stays out of forbidden zones and bends, and is staggered from
   its neighbours'. No vertical overlap crosses a joint. A bar that can't keep this rule and rule 4 is
   reported as unresolved. Only between two rules may neighbours be unstaggered, and then the pier's
   heading says so.
6. No row has more unresolved bars than it would with long last pieces and no other rules.
7. Identical shapes have one mark, even when described backward, and different shapes never do.
8. The lists order exactly the steel that was placed, cut to its legs plus its bend allowances. Every
   piece is in exactly one pour, so a pier's deliveries add up to its whole order.
9. With a clearance, no horizontal bar is nearer than that to a joint between the base and the top.
10. No move takes a bar towards the top or the base and leaves it less than its cover there.
11. No horizontal bar lacks its cover from the opposite face. At its final level, the pier is at
    least as deep as the bar's own diameter and two covers, each taken on the level and to the nearest
    millimetre. Hooks don't count, and past the base or the top the taper carries on.

## Other rules that a user would notice

### The file and the command line
- Lines end in LF or CR LF. Any other line break is refused, even in a comment.
- An allowance is refused if it takes off twice the radius plus twice the diameter, or more.
- Two places in a `joints` line are a repeated joint if they're at one level, however they're written.
- A rule that doesn't fit a pier is never skipped. It's refused if its ends cross, its bars would run
  into each other, or a leg is too short for its bends. Bars go past the base or the top only by a
  distance that's measured from that end.
- `--pour` takes a name just as the pour list prints it, so `01` isn't pour 1. It's refused if it's
  given twice.

### The shapes of piers and bars
- A pier is a solid rectangle, whose width and depth each change evenly from base to top.
- Cover is measured square to a sloping face. All of a vertical rule's bars are centred where its
  thickest has that cover.
- Vertical bars are straight, follow the taper past the ends of the pier, and are cut to their true
  lengths. A hook's angle is as written, whatever the bar's lean.
- A horizontal bar has square corners, and its hooks can only turn in. A four-faced one is closed
  only by its hooks. Its start is at the first face listed, or with one face at the left edge.

### Spacing zones
- A zone has a bar on each boundary, and the fewest equal gaps between them, before any are moved
  clear of joints. Spacing is between centres: vertically for horizontal bars, and on the level for
  vertical ones, whose wider end counts.
- A bar on a boundary or in a corner has the thicker of the two diameters. A shared corner bar is
  listed with the face that starts there.
- A zone has room if its narrower end holds the bars that its wider end needs, and at least two
  diameters, all at the chain's thickest. If every zone has room, no boundary is dropped. Otherwise
  one is dropped if it passes another, or leaves no such room between them at the chain's closest
  spacing. The pier's heading then has a note. A zone whose boundaries have passed each other asks
  for no diameter.
- The zones around a dropped boundary are merged at the closest of their spacings, and each one's
  diameter is carried on to the first bar past it.
- A chain's end wins over a zone that passes it. With `16 at 150 to base+2500` and then `16 at 300 to
  top-1500`, a pier 2800 high has those bars only up to 1300.
- A chain that ends where it starts is one bar.

### Bars of two rules
- Two parallel bars run into each other if their steel is in the same place, and touching doesn't
  count. Horizontal bars are compared at the levels that they move to, both at their covers and with
  their legs rounded. So one link inside another may need up to half of `round` between them.
- A bar on one rule's boundary doubles a bar of another in the cases below, and the file is refused.
  Put the zones or faces in one rule, or give the rules different covers.
  - Horizontal bars double if they run into each other along a face that both follow. Two that are
    written on one boundary count as level, even if they move apart.
  - Vertical bars double if they'd run into each other with each as thick as its rule's thickest.
    Whatever their diameters, they also double if they have the same cover, share more than a single
    level, and are in one corner or on a boundary that's written as the same place on the same face.
    `middle+0` is `middle`, but `start+600` is never `end-600`.
  - So starter bars in the same places as the main bars are refused, but bars to `middle` and bars
    from `middle` just meet end to end.
- Any other bars that run into each other, at their own diameters, get one note for that pair of
  rules. That includes horizontal bars that meet from opposite faces, even on a boundary.

### Overlaps
- Forbidden zones apply to horizontal bars too, if any of the bar's thickness is inside. One that a
  short pier turns upside down still covers what's between its ends.
- On a vertical bar, a forbidden zone is widened to multiples of `round`. So is a joint, which is a
  forbidden zone of no height. The level that a piece may reach is rounded down along the bar in the
  same way.
- An overlap may touch a forbidden zone. It never lies in a hook, in another overlap, or within the
  radius plus the diameter of a corner, or within what that bend's allowance takes off.
- A bar has the fewest pieces, with its overlaps as late as they can be.
- A row is divided in the first of these ways that leave the fewest of its bars unresolved:
  1. Clear of its neighbours in earlier rules, with each last piece at least two overlaps long where
     that takes no extra piece.
  2. The same, without preferring long last pieces.
  3. As 1, ignoring other rules.
  4. As 2, ignoring other rules.
- An unresolved bar's reason is about the bar alone, if it can be: first that it has no room even
  without pours, then that it has none with them. Only otherwise is its neighbour blamed.

### Stagger
- There's no rule about the percentage of overlaps in one section.
- Within a rule, stagger is measured along vertical bars from their bottoms, and along a face from
  its middle. On a horizontal bar it goes on round a corner, along the steel of the bar that's
  divided later. That includes the corner where a link closes. Bars on the two sides of a bare face
  aren't neighbours, however thin the pier.
- Between two rules, the distance that makes vertical bars neighbours is between their centres, at
  any level that both reach and on any faces. Their stagger is measured with no rounding.

### Pours, and clearance from the joints
- A piece's lowest point, which decides its pour, is the bottom of a vertical piece's straight leg, or
  a horizontal bar's underside.
- A hook or a horizontal bar may rise past the projection.
- A bar that's past the base or the top, and isn't clear, moves to a level between them. A bar that
  moves away from an end needn't go far enough to have its cover there.
- Rules 1 and 2 are about the zones as they lie after the moves. Merged zones keep their closest
  spacing.
- If the moves leave a gap that breaks rule 1 or 2, a bar is added at the clear level nearest its
  middle, or the higher of two, and so on for the gaps that this leaves. It has the thickest diameter
  of the zones that the gap reaches into, and isn't on a boundary. No zone is respaced to avoid it.
  Like a bar that the zones place, it needn't have its cover from the top or the base.
- Such a gap has no room if no clear level is the chain's thickest diameter from both its bars. That's
  always so if a zone's spacing is less than twice the clearance plus the diameter, and it has bars on
  both sides of a joint. A rule is also refused if a moved bar would pass the next, or land in a zone
  of thicker bars.

### Notes and marks
- Notes on zones come first, and are about the zones as they're written, before any move. Those on
  pairs of rules follow, in the file's order of the later rule and then of the earlier, with a pair's
  note on stagger first. Those on room for concrete come last, by rule in the file's order and then
  upward.
- Marks run through the project, so changing one pier can renumber the marks of later ones.
