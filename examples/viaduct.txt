# Three piers of a viaduct. Distances are in millimetres.
# These figures are only an illustration: use your project's own.
stock 12000
stagger 450
round 5

diameter 16 overlap 800
  bend 90 radius 32 allowance -33
  bend 135 radius 32 allowance -2
diameter 25 overlap 1250
  bend 90 radius 88 allowance -68
diameter 32 overlap 1600
  bend 90 radius 112 allowance -87

design standard
  no-overlaps base-1200 to base+2500
  no-overlaps top-1500 to top+900

  vertical main
    cover 66
    levels base-1200 to top+900
    start-hook 90 600 out
    faces front back
      from start
      32 at 150 to start+450
      32 at 250 to end-450
      32 at 150 to end
    faces left right
      from start
      25 at 250 to end

  horizontal links
    cover 50
    start-hook 135 160 in
    end-hook 135 160 in
    faces front right back left
      from base+50
      16 at 150 to base+2500
      16 at 300 to top-1500
      16 at 150 to top-50

pier P1 standard height 3800 base 2400 x 1600 top 2400 x 1600
pier P2 standard height 14500 base 3000 x 1900 top 2400 x 1600
pier P3 standard height 26000 base 3400 x 2100 top 2400 x 1600
