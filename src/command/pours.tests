// Piers that are concreted in pours.
import server/scenarios { CommandResult }
import ../main { refusal, run_on, with_tool }

pub const poured = """
  design D
    pours 4500 projection 6500
    no-overlaps base-1200 to base+2500
    vertical main
      cover 66
      levels base-1200 to top+900
      start-hook 90 600 out
      faces front
        from start
        32 at 450 to end
    horizontal ties
      cover 50
      faces front
        from base+500
        16 at 4000 to top-1500
  pier P1 D height 14000 base 1064 x 1000 top 1064 x 1000
  """

test "a pier with pours has each piece's pour, and a list of its pours" with scenarios {
  stdout = """
    Pier P1: design D, height 14000, base 1064 x 1000, top 1064 x 1000

    Bar list
    Bar  Rule  Place        Dia  Marks  Pours        Overlaps
      1  main  front 82      32  1+2    footing+2    1600 from level 4900
      2  main  front 532     32  3+4+5  footing+1+3  1600 from level 2850, level 9400
      3  main  front 982     32  1+2    footing+2    1600 from level 4900
      4  ties  level 500     16  6      1
      5  ties  level 4500    16  6      1
      6  ties  level 8500    16  6      2
      7  ties  level 12500   16  6      3

    Cutting list
    Dia    Cut  Pieces  Metres     Kg  Marks
     32  10000       2  20.000  126.3  2
     32   8213       2  16.426  103.7  1
     32   8150       1   8.150   51.5  4
     32   6163       1   6.163   38.9  3
     32   5500       1   5.500   34.7  5
     32  total       7  56.239  355.1
     16    964       4   3.856    6.1  6
     16  total       4   3.856    6.1
    all  total      11  60.095  361.1

    Bending list
    Mark  Dia  Pieces    Cut  Radius  Legs and bends
       1   32       2   8213     112  600 R90 7700
       2   32       2  10000       -  straight
       3   32       1   6163     112  600 R90 5650
       4   32       1   8150       -  straight
       5   32       1   5500       -  straight
       6   16       4    964       -  straight

    Pour list
    Pour      From     To  Pieces     Kg  Marks
    footing      -      0       3  142.6  1 3
    1            0   4500       3   54.5  4 6
    2         4500   9000       3  127.8  2 6
    3         9000  13500       2   36.2  5 6
    4        13500  14000       0    0.0
    cap      14000      -       0    0.0

    """
  with_tool(() => { expect run_on(poured, "") == CommandResult { stdout } })
}

pub const three_piers = """
  design D
    pours 3000 projection 5000
    vertical main
      cover 50
      levels base to top
      faces front
        from start
        32 at 900 to end
  design plain
    vertical main
      cover 50
      levels base to top
      faces front
        from start
        32 at 900 to end
  pier A D height 8000 base 1032 x 1000 top 1032 x 1000
  pier B D height 8001 base 1032 x 1000 top 1032 x 1000
  pier C plain height 8001 base 1032 x 1000 top 1032 x 1000
  """

test "a millimetre past the projection divides a bar, but only in a design with pours"
    with scenarios {
  stdout = """
    Pier A: design D, height 8000, base 1032 x 1000, top 1032 x 1000

    Bar list
    Bar  Rule  Place      Dia  Marks  Pours  Overlaps
      1  main  front 66    32  1      1
      2  main  front 966   32  1      1

    Pour list
    Pour     From    To  Pieces     Kg  Marks
    footing     -     0       0    0.0
    1           0  3000       2  101.0  1
    2        3000  6000       0    0.0
    3        6000  8000       0    0.0
    cap      8000     -       0    0.0


    Pier B: design D, height 8001, base 1032 x 1000, top 1032 x 1000

    Bar list
    Bar  Rule  Place      Dia  Marks  Pours  Overlaps
      1  main  front 66    32  1+2    1+3    1600 from level 6400
      2  main  front 966   32  3+4    1+2    1600 from level 4350

    Pour list
    Pour     From    To  Pieces    Kg  Marks
    footing     -     0       0   0.0
    1           0  3000       2  88.1  1 3
    2        3000  6000       1  23.1  4
    3        6000  8001       1  10.1  2
    cap      8001     -       0   0.0


    Pier C: design plain, height 8001, base 1032 x 1000, top 1032 x 1000

    Bar list
    Bar  Rule  Place      Dia  Marks  Overlaps
      1  main  front 66    32  5
      2  main  front 966   32  5

    """
  with_tool(() => {
    expect run_on(three_piers, "--list bars --list pours") == CommandResult { stdout }
  })
}

test "leaning bars of two rules are staggered within the projection, rounded down" with scenarios {
  file = """
    round 25
    design D
      pours 6000 projection 5000
      vertical main
        cover 50
        levels base to top
        faces front
          from start
          25 at 1000 to end
      vertical short
        cover 50
        levels base to top-4500
        faces front
          from middle
          25 at 1000 to middle
    pier P D height 16000 base 1100 x 2400 top 700 x 1000
    """
  stdout = """
    Pier P: design D, height 16000, base 1100 x 2400, top 700 x 1000

    Bar list
    Bar  Rule   Place           Dia  Marks  Pours  Overlaps
      1  main   front 63         25  1+2    1+2    1250 from level 9740
      2  main   front 1037/637   25  3+4    1+2    1250 from level 8041
      3  short  front 550/406    25  5+6    1+2    1250 from level 6342

    Bending list
    Mark  Dia  Pieces    Cut  Radius  Legs and bends
       1   25       1  11000       -  straight
       2   25       1   6250       -  straight
       3   25       1   9300       -  straight
       4   25       1   7950       -  straight
       5   25       1   7599       -  straight
       6   25       1   5151       -  straight

    """
  with_tool(() => {
    expect run_on(file, "--list bars --list bending") == CommandResult { stdout }
  })
}

pub const own_joints = """
  design D
    horizontal ties
      cover 50
      faces front
        from base
        16 at 5000 to base+2007
        16 at 5000 to base+5008
        16 at 5000 to top+8
    pours 3000 projection 5000
  pier P D height 9000 base 1000 x 1000 top 1000 x 1000
    joints top-4000 base+2000
  """

test "a horizontal bar is in the pour of its underside, between a pier's own joints"
    with scenarios {
  stdout = """
    Pier P: design D, height 9000, base 1000 x 1000, top 1000 x 1000

    Bar list
    Bar  Rule  Place       Dia  Marks  Pours    Overlaps
      1  ties  level 0      16  1      footing
      2  ties  level 2007   16  1      1
      3  ties  level 5008   16  1      3
      4  ties  level 9008   16  1      cap

    Pour list
    Pour     From    To  Pieces   Kg  Marks
    footing     -     0       1  1.4  1
    1           0  2000       1  1.4  1
    2        2000  5000       0  0.0
    3        5000  9000       1  1.4  1
    cap      9000     -       1  1.4  1

    """
  with_tool(() => {
    expect run_on(own_joints, "--list pours --list bars") == CommandResult { stdout }
  })
}

test "a joint at the top is refused" with scenarios {
  with_tool(() => {
    expect run_on(own_joints.replace("top-4000 base+2000", "base+2000 top"), "")
      == refusal("in:11: 'top' is level 9000, which isn't between the base and the top")
  })
}
