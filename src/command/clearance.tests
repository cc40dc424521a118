// Moving horizontal bars clear of the joints.
import server/scenarios { CommandResult }
import ../main { refusal, run_on, with_tool }

test "a clearance of 0 is refused" with scenarios {
  file = """
    round 5
    design d
      pours 4500 projection 6500 clear 0
      horizontal bars
        cover 50
        faces front
          from base+50
          16 at 1200 to top-50
    pier P1 d height 4100 base 2000 x 1200 top 2000 x 1200
    """
  with_tool(() => {
    expect run_on(file, "") == refusal("in:3: '0' should be a whole number from 1 to 1000000")
  })
}

test "bars move to the nearer side of a pier's own joints, unless they're just clear"
    with scenarios {
  file = """
    round 5
    design d
      pours 4500 projection 6500 clear 40
      horizontal bars
        cover 50
        faces front
          from base+50
          16 at 1200 to top-50
    pier P1 d height 4100 base 2000 x 1200 top 2000 x 1200
      joints base+1060 base+2098 base+3003
    """
  stdout = """
    Pier P1: design d, height 4100, base 2000 x 1200, top 2000 x 1200

    Bar list
    Bar  Rule  Place       Dia  Marks  Pours  Overlaps
      1  bars  level 50     16  1      1
      2  bars  level 1012   16  1      1
      3  bars  level 2050   16  1      2
      4  bars  level 3051   16  1      4
      5  bars  level 4050   16  1      4

    """
  with_tool(() => { expect run_on(file) == CommandResult { stdout } })
}

test "a bar moves clear of two joints at once, and ignores the base and the top" with scenarios {
  file = """
    round 5
    design d
      pours 2060 projection 6500 clear 40
      horizontal bars
        cover 50
        faces front
          from base+20
          25 at 1200 to top-20
    pier P1 d height 4040 base 2000 x 1200 top 2000 x 1200
    pier P2 d height 4040 base 2000 x 1200 top 2000 x 1200
      joints base+1970 base+2050
    """
  stdout = """
    Pier P1: design d, height 4040, base 2000 x 1200, top 2000 x 1200

    Bar list
    Bar  Rule  Place       Dia  Marks  Pours  Overlaps
      1  bars  level 20     25  1      1
      2  bars  level 1020   25  1      1
      3  bars  level 2007   25  1      1
      4  bars  level 3020   25  1      2
      5  bars  level 4020   25  1      2


    Pier P2: design d, height 4040, base 2000 x 1200, top 2000 x 1200

    Bar list
    Bar  Rule  Place       Dia  Marks  Pours  Overlaps
      1  bars  level 20     25  1      1
      2  bars  level 1020   25  1      1
      3  bars  level 2103   25  1      3
      4  bars  level 3020   25  1      3
      5  bars  level 4020   25  1      3

    """
  with_tool(() => { expect run_on(file) == CommandResult { stdout } })
}

test "a link that's moved off a joint is bent for its new level" with scenarios {
  file = """
    round 5
    design d
      pours 2050 projection 6500 clear 40
      vertical main
        cover 66
        levels base to top
        faces front
          from start
          25 at 3000 to end
      horizontal links
        cover 50
        start-hook 135 160 in
        end-hook 135 160 in
        faces front right back left
          from base+50
          16 at 1200 to top-50
    pier P1 d height 4100 base 3000 x 1900 top 2000 x 1200
    """
  stdout = """
    Pier P1: design d, height 4100, base 3000 x 1900, top 2000 x 1200

    Bar list
    Bar  Rule   Place            Dia  Marks  Pours  Overlaps
      1  main   front 80          25  1      1
      2  main   front 2920/1920   25  1      1
      3  links  level 50          16  2      1
      4  links  level 1050        16  3      1
      5  links  level 2098        16  4      2
      6  links  level 3050        16  5      2
      7  links  level 4050        16  6      2

    Cutting list
    Dia    Cut  Pieces  Metres    Kg  Marks
     25   4145       2   8.290  31.9  1
     25  total       2   8.290  31.9
     16   9567       1   9.567  15.1  2
     16   8737       1   8.737  13.8  3
     16   7867       1   7.867  12.4  4
     16   7077       1   7.077  11.2  5
     16   6247       1   6.247   9.9  6
     16  total       5  39.495  62.3
    all  total       7  47.785  94.3

    Bending list
    Mark  Dia  Pieces   Cut  Radius  Legs and bends
       1   25       2  4145       -  straight
       2   16       1  9567      32  160 L135 2885 L90 1790 L90 2885 L90 1790 L135 160
       3   16       1  8737      32  160 L135 2640 L90 1620 L90 2640 L90 1620 L135 160
       4   16       1  7867      32  160 L135 2385 L90 1440 L90 2385 L90 1440 L135 160
       5   16       1  7077      32  160 L135 2155 L90 1275 L90 2155 L90 1275 L135 160
       6   16       1  6247      32  160 L135 1910 L90 1105 L90 1910 L90 1105 L135 160

    Pour list
    Pour     From    To  Pieces    Kg  Marks
    footing     -     0       0   0.0
    1           0  2050       4  60.8  1 2 3
    2        2050  4100       3  33.4  4 5 6
    cap      4100     -       0   0.0

    """
  with_tool(() => { expect run_on(file, "") == CommandResult { stdout } })
}

test "a bar on a boundary keeps its diameter, and is delivered for its new pour" with scenarios {
  file = """
    round 5
    design d
      pours 2040 projection 6500 clear 40
      horizontal bars
        cover 50
        faces front
          from base+50
          25 at 1200 to base+2050
          16 at 1200 to top-50
    pier P1 d height 4100 base 3000 x 1900 top 2000 x 1200
      joints base+2040
    """
  stdout = """
    Pier P1: design d, height 4100, base 3000 x 1900, top 2000 x 1200
    Only for pour 2.

    Bar list
    Bar  Rule  Place       Dia  Marks  Pours  Overlaps
      3  bars  level 2093   25  3      2
      4  bars  level 3050   16  4      2
      5  bars  level 4050   16  5      2

    Cutting list
    Dia    Cut  Pieces  Metres    Kg  Marks
     25   2385       1   2.385   9.2  3
     25  total       1   2.385   9.2
     16   2155       1   2.155   3.4  4
     16   1910       1   1.910   3.0  5
     16  total       2   4.065   6.4
    all  total       3   6.450  15.6

    Bending list
    Mark  Dia  Pieces   Cut  Radius  Legs and bends
       3   25       1  2385       -  straight
       4   16       1  2155       -  straight
       5   16       1  1910       -  straight

    Pour list
    Pour  From    To  Pieces    Kg  Marks
    2     2040  4100       3  15.6  3 4 5

    """
  with_tool(() => { expect run_on(file, "--pour 2") == CommandResult { stdout } })
}

test "a link that's moved out of a forbidden zone may be overlapped" with scenarios {
  file = """
    round 5
    design d
      pours 2050 projection 6500 clear 40
      no-overlaps base+1500 to base+2050
      horizontal links
        cover 50
        start-hook 135 160 in
        end-hook 135 160 in
        faces front right back left
          from base+50
          16 at 1200 to top-50
    pier P1 d height 4100 base 2000 x 1200 top 2000 x 1200
    """
  stdout = """
    Pier P1: design d, height 4100, base 2000 x 1200, top 2000 x 1200

    Bar list
    Bar  Rule   Place       Dia  Marks  Pours  Overlaps
      1  links  level 50     16  1+2    1+1    800 from back middle+102
      2  links  level 1050   16  3+4    1+1    800 from right middle-298
      3  links  level 2098   16  1+2    2+2    800 from back middle+102
      4  links  level 3050   16  3+4    2+2    800 from right middle-298
      5  links  level 4050   16  1+2    2+2    800 from back middle+102

    """
  with_tool(() => { expect run_on(file, stock: 6000) == CommandResult { stdout } })
}

test "a bar with no clear level is refused" with scenarios {
  file = """
    round 5
    design d
      pours 500 projection 6500 clear 500
      horizontal bars
        cover 50
        faces front
          from middle
          16 at 1200 to middle
    pier P1 d height 1000 base 2000 x 1200 top 2000 x 1200
    """
  with_tool(() => {
    expect run_on(file, "") == refusal(
      "in:4: bars doesn't fit pier P1: its bar at level 500 has no level that's clear of the joints and keeps its cover"
    )
  })
}
