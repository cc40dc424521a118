// Printing one pour's delivery, with --pour.
import server/scenarios { CommandResult }
import ../main { refusal, run_on, with_tool }
import ./overlaps { long_and_short }
import ./pours { own_joints, poured, three_piers }

test "one pour's delivery has only its pieces, and the bars that they belong to" with scenarios {
  stdout = """
    Pier P1: design D, height 14000, base 1064 x 1000, top 1064 x 1000
    Only for pour 2.

    Bar list
    Bar  Rule  Place       Dia  Marks  Pours      Overlaps
      1  main  front 82     32  1+2    footing+2  1600 from level 4900
      3  main  front 982    32  1+2    footing+2  1600 from level 4900
      6  ties  level 8500   16  6      2

    Cutting list
    Dia    Cut  Pieces  Metres     Kg  Marks
     32  10000       2  20.000  126.3  2
     32  total       2  20.000  126.3
     16    964       1   0.964    1.5  6
     16  total       1   0.964    1.5
    all  total       3  20.964  127.8

    Bending list
    Mark  Dia  Pieces    Cut  Radius  Legs and bends
       2   32       2  10000       -  straight
       6   16       1    964       -  straight

    Pour list
    Pour  From    To  Pieces     Kg  Marks
    2     4500  9000       3  127.8  2 6

    """
  with_tool(() => {
    expect run_on(poured, "--pour 2") == CommandResult { stdout }
  })
}

test "a delivery reports all of the pier's unresolved bars" with scenarios {
  file = """
    design D
      pours 4500 projection 1500
      vertical main
        cover 50
        levels base to top+900
        faces front
          from start
          32 at 900 to end
      vertical dowels
        cover 150
        levels base-800 to base+1500
        faces front
          from middle
          16 at 300 to middle
    pier P D height 9000 base 1032 x 1000 top 1032 x 1000
    """
  stdout = """
    Pier P: design D, height 9000, base 1032 x 1000, top 1032 x 1000
    Only for pour footing.
    INCOMPLETE: the cutting and bending lists leave out 2 unresolved bars.

    Bar list
    Bar  Rule    Place      Dia  Marks       Pours    Overlaps
      1  main    front 66    32  UNRESOLVED
      2  main    front 966   32  UNRESOLVED
      3  dowels  front 516   16  1           footing

    Cutting list
    Dia    Cut  Pieces  Metres   Kg  Marks
     16   2300       1   2.300  3.6  1
     16  total       1   2.300  3.6
    all  total       1   2.300  3.6

    Unresolved bars
    Bar  Rule  Place      Dia  Reason
      1  main  front 66    32  no room for its overlaps between the joints, within the projection
      2  main  front 966   32  no room for its overlaps between the joints, within the projection

    """
  with_tool(() => {
    expect run_on(file, "--pour footing --list bars --list cutting")
      == CommandResult { exit_code: 1, stdout, stderr: "barlist: 2 bars are unresolved\n" }
  })
}

test "a delivery's heading names its pour before the notes of the whole pier" with scenarios {
  file = long_and_short.replace("2500", "7000\n  pours 17000 projection 1")
  stdout = """
    Pier P: design D, height 17000, base 1032 x 1000, top 1032 x 1000
    Only for pour cap.
    Note: overlaps of short aren't staggered from those of main.

    Bar list
    Bar  Rule  Place  Dia  Marks  Pours  Overlaps

    Cutting list
    Dia    Cut  Pieces  Metres   Kg  Marks
    all  total       0   0.000  0.0

    Bending list
    Mark  Dia  Pieces  Cut  Radius  Legs and bends

    Pour list
    Pour   From  To  Pieces   Kg  Marks
    cap   17000   -       0  0.0

    """
  with_tool(() => {
    expect run_on(file, "--pour cap") == CommandResult { stdout }
  })
}

test "each pier's delivery for the cap is its own, however many pours it has" with scenarios {
  file = "{own_joints}\npier Q D height 9000 base 1000 x 1000 top 1000 x 1000\n  joints middle"
  with_tool(() => {
    expect run_on(file, "--pour cap --list pours").stdout.count("cap   9000   -       1  1.4  1\n")
      == 2
  })
}

test "every pier to be printed has to have the pour, by just that name" with scenarios {
  file = three_piers.replace("B D height 8001", "B D height 9001")
  with_tool(() => {
    expect run_on(file, "--pier A --pier B --pour 4") == refusal("pier A has no pour 4")
    expect run_on(file, "--pier B --pour 4").exit_code == 0
    expect run_on(file, "--pour 1") == refusal("pier C has no pour 1")
    for name in ["0", "01", "+1", "5", "Cap"] {
      expect run_on(file, "--pier B --pour {name}") == refusal("pier B has no pour {name}")
    }
  })
}

test "only one pour can be asked for" with scenarios {
  with_tool(() => {
    run = run_on(poured, "--pour 1 --pour 2")
    expect (run.exit_code, run.stdout) == (2, "")
    expect run.stderr.contains("--pour was given twice")
  })
}
