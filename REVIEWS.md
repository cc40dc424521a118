# Reviews

## 2027-01-09, of "Keep horizontal bars clear of the joints" and all before it
Two small bugs. No panic, no lost piece, and no broken clearance or spacing was found.

The inputs below start with these lines. "The sample" is examples/viaduct.txt, with the given `pours`
line and one pier, `base 3000 x 1900 top 2400 x 1600`.

    stock 12000
    stagger 450
    diameter 16 overlap 800
    diameter 25 overlap 1250
    diameter 32 overlap 1600
    design d

### Bug 1: a horizontal bar on one face is listed though it's outside the concrete
      horizontal a
        cover 700
        faces front
          from base+50
          16 at 1000 to top-50
    pier P d height 3000 base 4000 x 600 top 4000 x 600

- **Right:** a refusal, as for any rule that doesn't fit. The bars are 700 in from the front of a
  pier that's 600 deep, so they're in the air behind it. A vertical rule with that cover is refused,
  and so is a horizontal one that turns a corner.
- **Seen:** four bars are listed, with no note, and it exits with 0. So are they with `cover 50` and
  `base 2000 x 1200 top 2000 x 12`, where the top bar is outside. It takes a mistyped figure, and no
  other rule in the design that refuses it.

### Bug 2: an added bar takes the lower of two levels that are equally near the middle
      pours 4500 projection 6500 clear 40
      horizontal a
        cover 50
        faces front
          from base
          16 at 1000 to top
    pier P d height 3000 base 2000 x 1200 top 2000 x 1200
      joints base+1001

- **Right:** the bar added between 953 and 2000 is at 1477. The middle is 1476.5, and NOTES.md says
  "the clear level nearest its middle, or the higher of two".
- **Seen:** 1476. With that `pours` line, it happens in 31 of the sample's 101 heights from 5000 to
  30000. At 9750, the link between 4225 and 4548 is at 4386, and not 4387. It's only a millimetre,
  and the spacing still holds.

### For the owner to decide
Each of these follows the ticket, README.md or NOTES.md, but could hurt. The first five exit with 0
and have no note.
1. **A moved link can lose its cover at the top, or stick out.** In the sample at height 13550, with
   `pours 4500 projection 6500 clear 40`, the link at `top-50` moves to 13548. Its centre is 2 below
   the top, so 6 of its 16 are above it. At 13560 to 13590 it's 12 to 42 below the top. The ticket
   limits only the centre. Should such a bar go down instead, or get a note?
2. **An added bar can touch a bar on a boundary.** With `clear 50`, a joint at 4500, a height of 6100
   and `from base+62`, `25 at 150 to base+4412`, `25 at 150 to top-38`, a bar is added at 4437. No
   concrete fits between it and the one at 4412, so on site it looks like the doubled bar that SPEC.md
   rules out. Should there be a least clear gap?
3. **Some neighbours overlap at the same place.** Horizontal rules from `base+50` and `base+200`, both
   `16 at 300` on a face 14000 wide, have overlaps from `middle+4250` at both levels 50 and 200.
   Vertical rules with covers of 66 and 67 aren't compared either. Nor are the end bars of
   `faces front back` in a pier 300 deep.
4. **Stacked rules aren't joined.** Bars to `middle` and bars from `middle` have no overlap at all.
5. **A hook can stick out of a face,** as `start-hook 90 600 out` does on bars from `base+1000`.
6. **An added bar ignores other rules.** Take `16 at 300` from `base+60` to `top-240`, and a second
   rule from `base+210` to `top-90`, with a height of 6000, `clear 40` and `joints base+4520`. The first
   gets a bar at 4414, in the second's bar at 4410. Both are ordered, with a note and exit code 0.
7. **Close spacing with a clearance refuses the whole file,** as NOTES.md's first question says. One
   pier 6090 high does it, with `16 at 100` from `base+50` to `top-50`, `pours 4500` and `clear 40`.
8. **A bar can be unresolved though a layout exists.** Take three vertical bars of 32 from base to top,
   a height of 24000 and `no-overlaps base+14000 to base+20000`. The middle one is unresolved. Overlaps
   from 9600 and 20000 in the outer bars, and from 7550 and 12000 in it, would do.

### What was tried
- 40,000 random files, with one to three rules, pours, clearances, joints close to boundaries, bars
  past the ends, backward rules, and sizes down to a few millimetres. The lists of the 27,800 or so
  that weren't refused were checked by a separate script for clearance, moves, horizontal gaps and
  diameters, stock, cut lengths, marks, counts and pours.
- The sample at every 10 from 3000 to 30000 high, with three `pours` lines. None was refused.
- The sample cut short at every byte, given twice, with CR LF, tabs, a byte order mark, other
  encodings, odd numbers and odd names, through a link and a pipe, and its output as input. Also a
  full disk, a closed output, and bad `--pier`, `--pour` and `clear` values.
- 5,000 piers (4 s), and 3,000 zones, 120 rules and a clearance of 100,000 (each under 1 s).

## 2027-01-09, a second review of the same code
It looked where the first didn't: at vertical bars, hooks, overlaps, pairs of rules and deliveries.
One small bug. The first review's two bugs and eight questions stand, since no code has changed.

The inputs below start with these lines.

    stock 12000
    stagger 450
    diameter 6 overlap 300
    diameter 16 overlap 800
      bend 90 radius 32 allowance -33
    diameter 32 overlap 1600
    diameter 40 overlap 2000
    design d

### Bug 3: a boundary on a face gets both a 40 and a 6
      vertical a
        cover 50
        levels base to top
        faces front
          from start
          40 at 600 to start+600
      vertical b
        cover 50
        levels base to top
        faces front
          from start+600
          6 at 600 to end
    pier P d height 3000 base 1340 x 1200 top 1340 x 1200

- **Right:** a refusal. Two zones with one cover meet at `start+600`, and each puts a bar there.
  SPEC.md and rule 2 of NOTES.md say that a boundary never gets two bars, and README.md says that the
  file is refused. So it is with a 32 for the 40, or with the boundary at `middle`.
- **Seen:** bars at `front 670` and `front 653`, 1 apart at their surfaces, with no note and exit
  code 0. The same happens at `end-600`, and with a 50 and an 8.
- It's rare, since one rule's thickest bar has to be about six times the other's. NOTES.md's smaller
  rule refuses only bars that run into each other, which these just don't. It's counted as a bug
  because an earlier ticket called the same two bars in a corner a fault.

### For the owner to decide
Each of these follows the written rules, but could hurt. All exit with 0, and have no note.

9. **Links can be too small to go round the vertical bars.** Links of 16 with `cover 60` pass through
   vertical bars of 32 with `cover 50`. Rounding does it even when the covers are right: in the sample
   with `round 25`, P2's link at level 50 is 2875 wide where 2897 is needed, so it's 11 into the main
   bars on each side. Should that get a note?
10. **A move can open a gap between two rules.** Take `16 at 300` from `base+3600` to `base+4200`, and
    a second rule from `base+4500` to `base+5100`, with `pours 4500 projection 6500 clear 40` and a
    height of 6000. The bars were 300 apart throughout, but are now at 4200 and 4548. No bar is added,
    since the gap is in neither rule's zone.
11. **On a flared pier, overlaps are nearer by level than the stagger.** Take vertical bars with
    `cover 50` from base to top, `32 at 300` across the front, and `height 14000 base 2000 x 1200 top
    8000 x 1200`. Bar 2's overlap starts at level 8190 and is 1600 long, and bar 1's starts at 10169.
    That's about 410 clear by level, and the printed figures suggest 379. Within a rule, the 450 is
    measured along the bars.
12. **A piece can be all overlap.** With those bars at 600, `no-overlaps base to base+8350` and `height
    12001 base 1340 x 1200 top 1340 x 1200`, two bars are each a 12000 and a 1601, overlapped by 1600.
    The second piece adds 1 to the bar. Should a last piece have a least length?
13. **A link on four faces with no hooks is left open.** It's listed as `1220 L90 1080 L90 1220 L90
    1080`, and its two ends just meet. Forgetting the two hook lines does it.

### What was tried
- 20,000 random files with one to four rules, hooks, tapers both ways, rounding, forbidden zones and
  pours. A separate script checked the 14,300 or so that weren't refused. It put each bar together
  again from the bending list, and checked its legs, bends, overlaps, stagger, projection and pours.
  It also checked the gaps and corners of vertical bars, both notes on pairs of vertical rules, and
  7,000 deliveries. It found nothing wrong.
- Those files again, with every zone, level and face written backward (the same output), turned to
  other faces (the same places), and with the piers first and another pier added (the same pieces).
  In 57, turning changed whether any bar was unresolved, which is more of question 8.
- 5,000 more without `clear`, against the program as it was before that ticket (the same output),
  and through the release build (the same). A clearance changed no vertical bar.
- 30,000 files with up to five figures mistyped, from 0 to 1,000,000. None panicked or took 8 s.
- The 24 given cases, README.md's file, the sample at every 50 from 5000 to 30000 high with four
  `pours` lines and none, an empty delivery, Japanese names, a folder as the file, and the output
  added to its own input.
- A tower 300 m high and 40 m wide with three rules, 2,000 designs, 333 forbidden zones, and the
  sample with `pours 1` or `stock 12`. Each took under 1 s.
