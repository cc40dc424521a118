# One pier. Its bars are much farther apart than real ones, to keep the lists short.
stock 12000                         # the longest piece of steel
stagger 450                         # the clear distance between neighbouring bars' overlaps

diameter 16 overlap 800
  bend 90 radius 32 allowance -33   # the inside radius, and what the bend adds to the cut length
  bend 135 radius 32 allowance -2
diameter 32 overlap 1600
  bend 90 radius 112 allowance -87

design standard
  no-overlaps base to base+2500     # a forbidden zone

  vertical main
    cover 66                        # from the surface to the outside of the bar
    levels base-1200 to top
    start-hook 90 600 out           # degrees, length, and in or out
    faces front back
      from start                    # start and end are the face's two corner bars
      32 at 1000 to end             # diameter, greatest spacing, and where the zone ends

  horizontal links
    cover 50
    start-hook 135 160 in
    end-hook 135 160 in
    faces front right back left
      from base+50
      16 at 2500 to base+2500
      16 at 6000 to top-50

pier P1 standard height 14000 base 2000 x 1200 top 2000 x 1200    # width x depth
