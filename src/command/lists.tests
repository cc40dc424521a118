// What the command prints: its lists, their marks, and the order of its notes.
import server/scenarios { CommandResult, run_command, write_file }
import ../main { main_and_links, run_on, wide_pier, with_tool }
import ../samples { project_text }

const readme: [u8] = embed "../../README.md"
const one_pier: [u8] = embed "../../examples/one-pier.txt"

test "README.md shows its example's file, and just what that prints" with scenarios {
  with_tool(() => {
    write_file("in", one_pier)
    run = run_command("in")
    expect run.exit_code == 0
    expect readme.contains("```\n{one_pier.utf8_lossy()}```")
    expect readme.contains("```\n{run.stdout}```")
  })
}

// These figures were worked out by hand.
const expected_lists = """
  Pier P1: design D, height 14000, base 4100 x 2600, top 4100 x 2600

  Bar list
  Bar  Rule   Place        Dia  Marks  Overlaps
    1  main   front 100     32  1+2    1500 from level 8990
    2  main   front 2050    32  3+4    1500 from level 6990
    3  main   front 4000    32  1+2    1500 from level 8990
    4  links  level 100     16  5+6    800 from left middle-630
    5  links  level 13900   16  7+8    800 from back middle+1152

  Cutting list
  Dia    Cut  Pieces  Metres     Kg  Marks
   32  12000       2  24.000  151.5  1
   32  10000       1  10.000   63.1  3
   32   7010       1   7.010   44.3  4
   32   5010       2  10.020   63.3  2
   32  total       6  51.030  322.2
   16  12000       1  12.000   18.9  5
   16  10562       1  10.562   16.7  7
   16   3318       1   3.318    5.2  8
   16   1880       1   1.880    3.0  6
   16  total       4  27.760   43.8
  all  total      10  78.790  366.0

  Bending list
  Mark  Dia  Pieces    Cut  Radius  Legs and bends
     1   32       2  12000     112  600 R90 11490
     2   32       2   5010       -  straight
     3   32       1  10000     112  600 R90 9490
     4   32       1   7010       -  straight
     5   16       1  12000      32  160 L135 4000 L90 2500 L90 4000 L90 1420
     6   16       1   1880       -  straight
     7   16       1  10562      32  160 L135 4000 L90 2500 L90 3952
     8   16       1   3318      32  848 L90 2500

  """

test "the bar, cutting and bending lists are printed" with scenarios {
  with_tool(() => {
    expect run_command("in") == CommandResult { stdout: expected_lists }
  })
}

test "one pier or one list is printed just as it is in the whole" with scenarios {
  with_tool(() => {
    whole = run_command("viaduct").stdout
    expect whole.ends_with("\n\n\n" + run_command("viaduct --pier P3").stdout)

    (heading, some(list)) = run_command("viaduct --pier P2 --list bending").stdout.cut_text("\n\n")
      else panic("a list follows the heading")
    expect heading.starts_with("Pier P2") and list.starts_with("Bending list")
    expect whole.contains("{list}\n\nPier P3")
  })
}

test "chosen piers are printed in the file's order, with the marks of the whole project"
    with scenarios {
  file = """
    design d
      horizontal a
        cover 50
        start-hook 135 160 in
        faces front right
          from base+100
          16 at 900 to top-100
    design e
      horizontal b
        cover 50
        start-hook 135 160 in
        faces right front
          from top-100
          16 at 900 to base+100
    pier P1 d height 1100 base 2000 x 1200 top 2000 x 1200
    pier P2 d height 1100 base 2400 x 1200 top 2400 x 1200
    pier P3 e height 2000 base 1200 x 2400 top 1200 x 2400
    """
  stdout = """
    Pier P2: design d, height 1100, base 2400 x 1200, top 2400 x 1200

    Bar list
    Bar  Rule  Place       Dia  Marks  Overlaps
      1  a     level 100    16  2
      2  a     level 1000   16  2

    Bending list
    Mark  Dia  Pieces   Cut  Radius  Legs and bends
       2   16       2  3525   48/32  160 L135 2300 L90 1100


    Pier P3: design e, height 2000, base 1200 x 2400, top 1200 x 2400

    Bar list
    Bar  Rule  Place       Dia  Marks  Overlaps
      1  b     level 100    16  2
      2  b     level 1000   16  2
      3  b     level 1900   16  2

    Bending list
    Mark  Dia  Pieces   Cut  Radius  Legs and bends
       2   16       3  3525   48/32  160 L135 2300 L90 1100

    """
  with_tool(() => {
    expect run_on(file, "--pier P3 --pier P2 --list bars --list bending", hook_radius: 48)
      == CommandResult { stdout }
  })
}

test "a rule that's written from the top down has its start hook at the top" with scenarios {
  file = """
    round 5
    design d
      no-overlaps base-1200 to base+2500
      vertical main
        cover 66
        levels top+900 to base-1200
        start-hook 90 500 in
        end-hook 90 600 out
        faces front back
          from start
          32 at 1200 to end
        faces left right
          from start
          25 at 800 to end
    pier P d height 14500 base 2000 x 1400 top 1600 x 1200
    """
  stdout = """
    Pier P: design d, height 14500, base 2000 x 1400, top 1600 x 1200

    Bar list
    Bar  Rule  Place           Dia  Marks  Overlaps
      1  main  front 82         32  1+2    1600 from level 8686
      2  main  front 1016/787   32  3+4    1600 from level 6637
      3  main  right 82         32  1+2    1600 from level 8686
      4  main  right 708/593    25  5+6    1250 from level 6986
      5  main  back 82          32  1+2    1600 from level 8686
      6  main  back 1016/787    32  3+4    1600 from level 6637
      7  main  left 82          32  1+2    1600 from level 8686
      8  main  left 708/593     25  5+6    1250 from level 6986

    Cutting list
    Dia    Cut  Pieces   Metres     Kg  Marks
     32  12000       4   48.000  303.0  1
     32   9950       2   19.900  125.6  3
     32   9176       2   18.352  115.9  4
     32   7126       4   28.504  180.0  2
     32  total      12  114.756  724.5
     25   9969       2   19.938   76.8  5
     25   8845       2   17.690   68.2  6
     25  total       4   37.628  145.0
    all  total      16  152.384  869.5

    Bending list
    Mark  Dia  Pieces    Cut  Radius  Legs and bends
       1   32       4  12000     112  600 R90 11487
       2   32       4   7126     112  6713 L90 500
       3   32       2   9950     112  600 R90 9437
       4   32       2   9176     112  8763 L90 500
       5   25       2   9969      88  600 R90 9437
       6   25       2   8845      88  8413 L90 500

    """
  with_tool(() => { expect run_on(file, "") == CommandResult { stdout } })
}

test "an unresolved bar is reported whichever list is printed" with scenarios {
  with_tool(() => {
    write_file("in", project_text("no-overlaps top-500 to top\n{main_and_links}", wide_pier))
    run = run_command("in --list {each("bars", "cutting", "bending")}")
    expect (run.exit_code, run.stderr) == (1, "barlist: 1 bar is unresolved\n")
    expect run.stdout.contains(
      "INCOMPLETE: the cutting and bending lists leave out 1 unresolved bar."
    )
    expect run.stdout.contains(
      "Unresolved bars\nBar  Rule   Place        Dia  Reason\n  5  links  level 13900   16  no room for its overlaps"
    )
  })
}

test "notes on zones come first, then those on pairs of rules, then those on room for concrete"
    with scenarios {
  file = """
    design d
      pours 4500 projection 20000 clear 50
      no-overlaps base to base+7000
      horizontal a
        cover 50
        faces front
          from base+4262
          25 at 150 to base+4412
          25 at 150 to base+4712
      vertical main
        cover 80
        levels base to top
        faces back
          from start
          32 at 300 to end
      vertical short
        cover 80
        levels base to top-3000
        faces back
          from start+150
          32 at 300 to end-150
      horizontal b
        cover 50
        faces front
          from base+4063
          16 at 500 to base+4073
          16 at 500 to base+5063
    pier P d height 17000 base 792 x 1000 top 792 x 1000
      joints base+4500
    """
  stdout = """
    Pier P: design d, height 17000, base 792 x 1000, top 792 x 1000
    Note: zones of b meet or cross here, and were merged at the closest spacing.
    Note: overlaps of short aren't staggered from those of main.
    Note: bars of b run into bars of a.
    Note: bars of a at levels 4412 and 4437 leave too little room for concrete.

    Bar list
    Bar  Rule   Place       Dia  Marks  Pours  Overlaps
      1  a      level 4262   25  1      1
      2  a      level 4412   25  1      1
      3  a      level 4437   25  1      1
      4  a      level 4563   25  1      2
      5  a      level 4712   25  1      2
      6  main   back 96      32  2+3    1+2    1600 from level 10400
      7  main   back 396     32  4+5    1+2    1600 from level 8350
      8  main   back 696     32  2+3    1+2    1600 from level 10400
      9  short  back 246     32  2+6    1+2    1600 from level 10400
     10  short  back 546     32  4+7    1+2    1600 from level 8350
     11  b      level 4063   16  8      1
     12  b      level 4563   16  8      2
     13  b      level 5063   16  8      2

    """
  with_tool(() => { expect run_on(file) == CommandResult { stdout } })
}
