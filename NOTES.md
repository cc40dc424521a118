# Notes

## Open questions about the spec
None.

## Rules that must always hold
1. No gap between a chain's bars is wider than its zone's spacing, at either end of a tapered face.
   If part of a zone is past the chain's ends, the pier's heading says so.
2. A boundary between zones never gets two bars, and nor does a corner.
3. No piece is longer than the stock.
4. Every overlap has its full length, stays out of forbidden zones and bends, and is staggered from
   its neighbours'. If that can't be done, the bar is reported as unresolved. Only between two rules
   may neighbours be unstaggered, and then the pier's heading says so.
5. Identical shapes have one mark, even when described backward, and different shapes never do.
6. The lists order exactly the steel that was placed, cut to its legs plus its bend allowances.
7. No bar is thinner than a zone that it's in at any level, or that a gap beside it reaches into.
8. Parallel bars of two rules never take one place without a refusal or a note.
9. No row has more unresolved bars than it would with long last pieces and no other rules.
10. No vertical piece's straight leg rises more than the projection above its pour, and no vertical
    overlap crosses a joint. If that can't be done, the bar is reported as unresolved.
11. Every piece is in exactly one pour, so a pier's deliveries add up to its whole order.
12. With a clearance, no horizontal bar is nearer than that to a joint between the base and the top.
    Without one, no bar is moved or added.
13. No move takes a bar towards the top or the base and leaves it less than its cover there.
14. No horizontal bar lacks its cover from the opposite face.

## Other rules that a user would notice
- A pier is a solid rectangle, whose width and depth each change evenly from base to top.
- A zone has a bar on each boundary, and the fewest equal gaps between them, before any are moved
  clear of joints. Spacing is between centres: vertically for horizontal bars, and on the level for
  vertical ones, whose wider end counts.
- A bar on a boundary or in a corner has the thicker of the two diameters. A shared corner bar is
  listed with the face that starts there.
- A zone has room if its narrower end holds the bars that its wider end needs, and at least two
  diameters, all at the chain's thickest. If every zone has room, no boundary is dropped. Otherwise
  one is dropped if it passes another, or leaves no such room between them at the chain's closest
  spacing. The pier's heading then has a note. A zone whose boundaries have passed each other asks
  for no diameter.
- The zones around a dropped boundary are merged at the closest of their spacings, and each one's
  diameter is carried on to the first bar past it.
- A chain's end wins over a zone that passes it, and the pier's heading has a note. With `16 at 150
  to base+2500` and then `16 at 300 to top-1500`, a pier 2800 high has those bars only up to 1300.
- A chain that ends where it starts is one bar.
- If a bar on one rule's boundary would run into a parallel bar of another rule, the file is refused.
  Put the zones or faces in one rule, or give the rules different covers. Horizontal bars are
  compared at their covers, and again with their legs rounded, so one link inside another may need
  up to half of `round` between them. Here a vertical bar counts as its rule's thickest.
- The file is also refused if two vertical rules with the same cover both put a bar at one corner,
  or on a boundary that's written as the same place on the same face, and share more than a single
  level, whatever the diameters. `middle+0` is `middle`, but `start+600` is never `end-600`, so bars
  at those two are refused only if they'd run into each other.
- Any other parallel bars of two rules that run into each other are both kept, and the heading has a
  note, once for that pair of rules. Each bar counts at its own diameter, and touching isn't running
  into. Horizontal bars are compared as above, and meet if both their levels and their depths do.
- Horizontal bars that meet from opposite faces get that note, and aren't refused, even on a boundary.
- Notes on pairs of rules follow those on zones, in the file's order of the later rule and then of
  the earlier, with a pair's note on stagger first. Those on room for concrete come last, by rule in
  the file's order and then upward. No note changes the exit code.
- Stacked rules aren't joined. Bars to `middle` and bars from `middle` meet end to end with no
  overlap, and starter bars in the same places as the main bars are refused as doubled.
- Hooks, and bars that cross, aren't checked for clashes. A hook may stick out of the concrete.
- A rule that doesn't fit a pier is refused, and never skipped: its ends cross, its bars would run
  into each other, or a leg is too short for its bends. Bars go past the base or the top only by a
  distance that's measured from that end.
- Cover is measured square to a sloping face. All of a vertical rule's bars are centred where its
  thickest has that cover.
- A horizontal bar needs the pier, at its final level, to be as deep as its own diameter and two covers.
  Each cover is taken on the level, to the nearest millimetre. Hooks don't count, and past the base or
  the top the taper carries on.
- Vertical bars are straight, follow the taper past the ends of the pier, and are cut to their true
  lengths. A hook's angle is as written, whatever the bar's lean.
- A horizontal bar has square corners, and its hooks can only turn in. A four-faced one is closed
  only by its hooks. Its start is at the first face listed, or with one face at the left edge.
- Forbidden zones apply to horizontal bars too, if any of the bar's thickness is inside. One that a
  short pier turns upside down still covers what's between its ends. On a vertical bar, a zone is
  widened to multiples of `round`.
- An overlap may touch a forbidden zone. It never lies in a hook, in another overlap, or within the
  radius plus the diameter of a corner, or within what that bend's allowance takes off.
- An allowance is refused if it takes off twice the radius plus twice the diameter, or more.
- Stagger is a clear distance between overlaps, with no rule about a percentage in one section.
  Within a rule, it isn't checked across a bare face, however thin the pier.
- Within a rule, stagger is measured along vertical bars from their bottoms, and along a face from
  its middle. On a horizontal bar it goes on round a corner, along the steel of the bar that's
  divided later. That includes the corner where a link closes.
- Vertical bars of two rules are neighbours if the rules have the same cover and, at some level that
  both bars reach, their centres are no farther apart than the widest spacing written in either
  rule. Faces don't matter. Their stagger is measured by level, with no rounding. The earlier rule
  keeps its overlaps. The heading has a note for each pair of rules with unstaggered neighbours.
- A bar has the fewest pieces, with its overlaps as late as they can be. Every second bar of a row
  or ring is divided first, and those between fit around them.
- A row is divided in the first of these ways that leave the fewest of its bars unresolved:
  1. Clear of its neighbours in earlier rules, with each last piece at least two overlaps long where
     that takes no extra piece.
  2. The same, without preferring long last pieces.
  3. As 1, ignoring other rules.
  4. As 2, ignoring other rules.
- A joint is a forbidden zone of no height for vertical bars, so it's widened to multiples of `round`.
  The level that a piece may reach is rounded down along the bar in the same way. A bar shorter than
  the stock may have to be divided. Horizontal bars are divided without regard to pours.
- Only a vertical piece's straight leg counts against the projection. A hook or a horizontal bar may
  rise past it.
- A bar that's past the base or the top, and isn't clear, moves to a level between them. A bar that
  moves away from an end needn't go far enough to have its cover there.
- A boundary moves with its bar, so rules 1 and 7 are about the zones as they lie after the moves.
  Merged zones keep their closest spacing. The notes on zones are about them as they're written.
- If the moves leave a gap that breaks rule 1 or 7, a bar is added at the clear level nearest its
  middle, or the higher of two, and so on for the gaps that this leaves. It has the thickest diameter
  of the zones that the gap reaches into, and isn't on a boundary. No zone is respaced to avoid it.
  Like a bar that the zones place, it needn't have its cover from the top or the base.
- A rule doesn't fit if such a gap has no clear level that's the chain's thickest diameter from both
  its bars. That's always so if a zone's spacing is less than twice the clearance plus the diameter,
  and it has bars on both sides of a joint. Nor does it fit if a moved bar would pass the next, come
  nearer to it than that diameter, or land in a zone of thicker bars.
- Bars of two rules are compared at the levels that they move to. Two that double one boundary are
  refused even if they move apart.
- A piece is in the pour that holds its lowest point, or the one above if that's on a joint. That's
  the bottom of a vertical piece's straight leg, or a horizontal bar's underside.
- An unresolved bar's reason is about the bar alone, if it can be: first that it has no room even
  without pours, then that it has none with them. Only otherwise is its neighbour blamed.
- Two places in a `joints` line are a repeated joint if they're at one level, however they're written.
- `--pour` takes a name just as the pour list prints it, so `01` isn't pour 1. It's refused if it's
  given twice, or if a pier to be printed has no pours.
- Marks run through the project, so changing one pier can renumber the marks of later ones.
- Lines end in LF or CR LF. Any other line break is refused, even in a comment.
