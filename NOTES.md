# Notes

## Open questions about the spec
SPEC.md is a brief, so these were decided without the owner.

- **What shape is a pier?** A solid rectangle with four faces, whose width and depth each change
  evenly from base to top. Round and hollow piers, and ties across the section, can't be described.
- **What does "staggered" ask for?** The overlaps of neighbouring bars of one rule are a clear
  distance apart, which the project gives. There's no rule about a percentage in one section.
- **What if a short pier squeezes a zone out?** The zones around it are merged at the closest of
  their spacings. That may use more steel than was needed, and never less.
- **Do marks run through the project, or start again at each pier?** Through the project, so that a
  mark is the same bar everywhere on site. Changing one pier can renumber the marks of later ones.

## Rules that must always hold
1. No gap between bars is wider than its zone's spacing, at either end of a tapered face.
2. A boundary between zones never gets two bars, and nor does a corner.
3. No piece is longer than the stock.
4. Every overlap has its full length, stays out of forbidden zones and bends, and is staggered from
   its neighbours'. If that can't be done, the bar is reported as unresolved.
5. Identical shapes have one mark, even when described backward, and different shapes never do.
6. The lists order exactly the steel that was placed, cut to its legs plus its bend allowances.
