// These tests run the real main on a simulated machine.
import server/scenarios { CommandResult, run_command, start_command, write_file }
import ./samples { project_text }

const example: [u8] = embed "../examples/viaduct.txt"

const design = """
  vertical main
    cover 84
    levels base-1000 to top
    start-hook 90 600 out
    faces front
      from start
      32 at 2000 to end
  horizontal links
    cover 50
    start-hook 135 160 in
    faces front right back left
      from base+100
      16 at 14000 to top-100
  """

const size = "height 14000 base 4100 x 2600 top 4100 x 2600"

fn with_tool(scene: fn()) {
  scenarios.run(main, autostart: false, files: [("viaduct", example)], () => {
    write_file("in", project_text(design, size))
    scene()
  })
}

// These figures were worked out by hand.
const expected_lists = """
  Pier P1: design D, height 14000, base 4100 x 2600, top 4100 x 2600

  Bar list
  Bar  Rule   Place        Dia  Marks  Overlaps
    1  main   front 100     32  1+2    1500 from level 8990
    2  main   front 2050    32  3+4    1500 from level 6990
    3  main   front 4000    32  1+2    1500 from level 8990
    4  links  level 100     16  5+6    800 from left middle-630
    5  links  level 13900   16  7+8    800 from back middle+1152

  Cutting list
  Dia    Cut  Pieces  Metres     Kg  Marks
   32  12000       2  24.000  151.5  1
   32  10000       1  10.000   63.1  3
   32   7010       1   7.010   44.3  4
   32   5010       2  10.020   63.3  2
   32  total       6  51.030  322.2
   16  12000       1  12.000   18.9  5
   16  10562       1  10.562   16.7  7
   16   3318       1   3.318    5.2  8
   16   1880       1   1.880    3.0  6
   16  total       4  27.760   43.8
  all  total      10  78.790  366.0

  Bending list
  Mark  Dia  Pieces    Cut  Radius  Legs and bends
     1   32       2  12000     112  600 R90 11490
     2   32       2   5010       -  straight
     3   32       1  10000     112  600 R90 9490
     4   32       1   7010       -  straight
     5   16       1  12000      32  160 L135 4000 L90 2500 L90 4000 L90 1420
     6   16       1   1880       -  straight
     7   16       1  10562      32  160 L135 4000 L90 2500 L90 3952
     8   16       1   3318      32  848 L90 2500

  """

test "all three lists are printed" with scenarios {
  with_tool(() => {
    expect run_command("in") == CommandResult { stdout: expected_lists }
  })
}

test "one pier or one list is printed just as it is in the whole" with scenarios {
  with_tool(() => {
    whole = run_command("viaduct").stdout
    expect whole.ends_with("\n\n\n" + run_command("viaduct --pier P3").stdout)

    (heading, some(list)) = run_command("viaduct --pier P2 --list bending").stdout.cut_text("\n\n")
      else panic("a list follows the heading")
    expect heading.starts_with("Pier P2") and list.starts_with("Bending list")
    expect whole.contains("{list}\n\nPier P3")
  })
}

test "merged zones are noted" with scenarios {
  with_tool(() => {
    expect run_command("viaduct --pier P1").stdout.contains("Note: zones of links meet or cross")
    expect not run_command("viaduct --pier P2").stdout.contains("Note")
  })
}

test "a zone that a short pier cuts short is noted" with scenarios {
  with_tool(() => {
    zones = "from base+50\n  16 at 150 to base+2500\n  16 at 300 to top-1500"
    rule = "horizontal hinge\n cover 50\n faces front\n  {zones}"
    (height, is_cut_short) = each((2800, true), (3999, true), (4000, false))
    write_file("in", project_text(rule, "height {height} base 2000 x 2000 top 2000 x 2000"))
    note = "Note: a zone of hinge reaches past where its bars end, and has none there.\n"
    expect run_command("in").stdout.contains(note) == is_cut_short
  })
}

test "an unresolved bar is reported whichever list is printed" with scenarios {
  with_tool(() => {
    write_file("in", project_text("no-overlaps top-500 to top\n{design}", size))
    run = run_command("in --list {each("bars", "cutting", "bending")}")
    expect (run.exit_code, run.stderr) == (1, "barlist: 1 bar is unresolved\n")
    expect run.stdout.contains(
      "INCOMPLETE: the cutting and bending lists leave out 1 unresolved bar."
    )
    expect run.stdout.contains(
      "Unresolved bars\nBar  Rule   Place        Dia  Reason\n  5  links  level 13900   16  no room for its overlaps"
    )
  })
}

test "the exit code counts the unresolved bars of just the piers that are printed" with scenarios {
  with_tool(() => {
    small = "height 9000 base 2000 x 2000 top 2000 x 2000"
    first = project_text("no-overlaps top-500 to top\n{design}", small)
    write_file("in", "{first}\npier P2 D {size}\npier P3 D {size}")
    (arguments, exit_code, stderr) = each(
      ("in", 1, "barlist: 2 bars are unresolved\n"),
      ("in --pier P1", 0, ""),
      ("in --pier P1 --pier P3", 1, "barlist: 1 bar is unresolved\n"),
    )
    run = run_command(arguments)
    expect (run.exit_code, run.stderr) == (exit_code, stderr)
  })
}

fn refusal(message: Str) -> CommandResult {
  CommandResult { exit_code: 2, stderr: "barlist: {message}\n" }
}

test "bad input prints no lists" with scenarios {
  with_tool(() => {
    expect run_command("x") == refusal("\"x\": no such file or folder")
    expect run_command("in --pier P9") == refusal("there's no pier P9")
    write_file(
      "in",
      "{project_text(design, size)}\npier P2 D height 150 base 900 x 900 top 900 x 900",
    )
    expect run_command("in")
      == refusal("in:16: links doesn't fit pier P2: its zones leave no room for its bars")
    write_file("in", "")
    expect run_command("in") == refusal("in: 'stock' is missing")
  })
}

test "a reader that goes away ends the tool with 141" with scenarios {
  with_tool(() => {
    process = start_command("in")
    process.close_output()
    expect process.wait_for_exit(1m) == 141
  })
}

// Runs the tool on these lines. The figures for the steel follow them, so a line's number in a
// refusal is its number here.
fn run_on(
  lines: Str,
  options: Str = "--list bars",
  stock: Int = 12_000,
  hook_radius: Int = 32,
) -> CommandResult {
  figures = """
    stock {stock}
    stagger 450
    diameter 6 overlap 300
    diameter 16 overlap 800
      bend 90 radius 32 allowance -33
      bend 135 radius {hook_radius} allowance -2
    diameter 25 overlap 1250
      bend 90 radius 88 allowance -68
    diameter 32 overlap 1600
      bend 90 radius 112 allowance -87
    diameter 40 overlap 2000
    """
  write_file("in", "{lines}\n{figures}\n")
  run_command("in {options}")
}

test "a corner isn't given both a 40 and a 6" with scenarios {
  file = """
    design D
      vertical main
        cover 50
        levels base to top
        faces front
          from start
          40 at 300 to end
      vertical skin
        cover 50
        levels base to top
        faces right
          from start
          6 at 300 to end
    pier P D height 5000 base 1040 x 1006 top 1040 x 1006
    """
  with_tool(() => {
    expect run_on(file)
      == refusal("in:8: skin doesn't fit pier P: it doubles a bar of main, at front 970")
  })
}

test "bars of two rules in one place are both kept, with a note" with scenarios {
  file = """
    design D
      horizontal first
        cover 50
        faces front
          from base+100
          16 at 200 to base+1100
      horizontal second
        cover 50
        faces front
          from base+200
          16 at 300 to base+800
    pier P D height 3000 base 2000 x 1000 top 2000 x 1000
    """
  stdout = """
    Pier P: design D, height 3000, base 2000 x 1000, top 2000 x 1000
    Note: bars of second run into bars of first.

    Bar list
    Bar  Rule    Place       Dia  Marks  Overlaps
      1  first   level 100    16  1
      2  first   level 300    16  1
      3  first   level 500    16  1
      4  first   level 700    16  1
      5  first   level 900    16  1
      6  first   level 1100   16  1
      7  second  level 200    16  1
      8  second  level 500    16  1
      9  second  level 800    16  1

    """
  with_tool(() => { expect run_on(file) == CommandResult { stdout } })
}

const short_of_room = """
  design D
    no-overlaps base to base+8000
    vertical main
      cover 50
      levels base to top
      faces front
        from start
        32 at 300 to end
  pier P D height 12500 base 1032 x 1000 top 1032 x 1000
  """

test "last pieces are left short if that resolves more bars" with scenarios {
  stdout = """
    Pier P: design D, height 12500, base 1032 x 1000, top 1032 x 1000

    Bar list
    Bar  Rule  Place      Dia  Marks  Overlaps
      1  main  front 66    32  1+2    1600 from level 10400
      2  main  front 366   32  3+4    1600 from level 8350
      3  main  front 666   32  1+2    1600 from level 10400
      4  main  front 966   32  3+4    1600 from level 8350

    Cutting list
    Dia    Cut  Pieces  Metres     Kg  Marks
     32  12000       2  24.000  151.5  1
     32   9950       2  19.900  125.6  3
     32   4150       2   8.300   52.4  4
     32   2100       2   4.200   26.5  2
     32  total       8  56.400  356.1
    all  total       8  56.400  356.1

    """
  with_tool(() => {
    expect run_on(short_of_room, "--list bars --list cutting") == CommandResult { stdout }
  })
}

test "they aren't if it resolves no more" with scenarios {
  stdout = """
    Pier P: design D, height 12500, base 1032 x 1000, top 1032 x 1000
    INCOMPLETE: the cutting and bending lists leave out 2 unresolved bars.

    Bar list
    Bar  Rule  Place      Dia  Marks       Overlaps
      1  main  front 66    32  1+2         1600 from level 9300
      2  main  front 366   32  UNRESOLVED
      3  main  front 666   32  1+2         1600 from level 9300
      4  main  front 966   32  UNRESOLVED

    Unresolved bars
    Bar  Rule  Place      Dia  Reason
      2  main  front 366   32  no room to stagger its overlaps from those of the bar beside it
      4  main  front 966   32  no room to stagger its overlaps from those of the bar beside it

    """
  with_tool(() => {
    expect run_on(short_of_room.replace("8000", "8400"))
      == CommandResult { exit_code: 1, stdout, stderr: "barlist: 2 bars are unresolved\n" }
  })
}

const long_and_short = """
  design D
    no-overlaps base to base+2500
    vertical main
      cover 50
      levels base to top
      faces front
        from start
        32 at 300 to end
    vertical short
      cover 50
      levels base to top-3000
      faces front
        from start+150
        32 at 300 to end-150
  pier P D height 17000 base 1032 x 1000 top 1032 x 1000
  """

test "short bars between long ones overlap clear of them" with scenarios {
  stdout = """
    Pier P: design D, height 17000, base 1032 x 1000, top 1032 x 1000

    Bar list
    Bar  Rule   Place      Dia  Marks  Overlaps
      1  main   front 66    32  1+2    1600 from level 10400
      2  main   front 366   32  3+4    1600 from level 8350
      3  main   front 666   32  1+2    1600 from level 10400
      4  main   front 966   32  3+4    1600 from level 8350
      5  short  front 216   32  5+6    1600 from level 6300
      6  short  front 516   32  7+8    1600 from level 4250
      7  short  front 816   32  5+6    1600 from level 6300

    """
  with_tool(() => { expect run_on(long_and_short) == CommandResult { stdout } })
}

test "that's by level, wherever the bars start" with scenarios {
  file = long_and_short.replace("base to top-3000", "base-500 to top-3000")
  stdout = """
    Pier P: design D, height 17000, base 1032 x 1000, top 1032 x 1000

    Bar list
    Bar  Rule   Place      Dia  Marks  Overlaps
      1  main   front 66    32  1+2    1600 from level 10400
      2  main   front 366   32  3+4    1600 from level 8350
      3  main   front 666   32  1+2    1600 from level 10400
      4  main   front 966   32  3+4    1600 from level 8350
      5  short  front 216   32  5+6    1600 from level 6300
      6  short  front 516   32  7+8    1600 from level 4250
      7  short  front 816   32  5+6    1600 from level 6300

    Cutting list
    Dia    Cut  Pieces   Metres     Kg  Marks
     32  12000       2   24.000  151.5  1
     32   9950       2   19.900  125.6  3
     32   9750       1    9.750   61.6  8
     32   8650       2   17.300  109.2  4
     32   8400       2   16.800  106.1  5
     32   7700       2   15.400   97.2  6
     32   6600       2   13.200   83.3  2
     32   6350       1    6.350   40.1  7
     32  total      14  122.700  774.6
    all  total      14  122.700  774.6

    Bending list
    Mark  Dia  Pieces    Cut  Radius  Legs and bends
       1   32       2  12000       -  straight
       2   32       2   6600       -  straight
       3   32       2   9950       -  straight
       4   32       2   8650       -  straight
       5   32       2   8400       -  straight
       6   32       2   7700       -  straight
       7   32       1   6350       -  straight
       8   32       1   9750       -  straight

    """
  with_tool(() => { expect run_on(file, "") == CommandResult { stdout } })
}

test "bars with different covers aren't staggered" with scenarios {
  file = long_and_short.replace("short\n    cover 50", "short\n    cover 120")
  stdout = """
    Pier P: design D, height 17000, base 1032 x 1000, top 1032 x 1000

    Bar list
    Bar  Rule   Place      Dia  Marks  Overlaps
      1  main   front 66    32  1+2    1600 from level 10400
      2  main   front 366   32  3+4    1600 from level 8350
      3  main   front 666   32  1+2    1600 from level 10400
      4  main   front 966   32  3+4    1600 from level 8350
      5  short  front 286   32  1+5    1600 from level 10400
      6  short  front 516   32  3+6    1600 from level 8350
      7  short  front 746   32  1+5    1600 from level 10400

    """
  with_tool(() => { expect run_on(file) == CommandResult { stdout } })
}

test "with no room to stagger two rules, their bars are still ordered, with a note" with scenarios {
  stdout = """
    Pier P: design D, height 17000, base 1032 x 1000, top 1032 x 1000
    Note: overlaps of short aren't staggered from those of main.

    Bar list
    Bar  Rule   Place      Dia  Marks  Overlaps
      1  main   front 66    32  1+2    1600 from level 10400
      2  main   front 366   32  3+4    1600 from level 8350
      3  main   front 666   32  1+2    1600 from level 10400
      4  main   front 966   32  3+4    1600 from level 8350
      5  short  front 216   32  1+5    1600 from level 10400
      6  short  front 516   32  3+6    1600 from level 8350
      7  short  front 816   32  1+5    1600 from level 10400

    """
  with_tool(() => {
    expect run_on(long_and_short.replace("2500", "7000")) == CommandResult { stdout }
  })
}

const poured = """
  design D
    pours 4500 projection 6500
    no-overlaps base-1200 to base+2500
    vertical main
      cover 66
      levels base-1200 to top+900
      start-hook 90 600 out
      faces front
        from start
        32 at 450 to end
    horizontal ties
      cover 50
      faces front
        from base+500
        16 at 4000 to top-1500
  pier P1 D height 14000 base 1064 x 1000 top 1064 x 1000
  """

test "a pier with pours has each piece's pour, and a list of its pours" with scenarios {
  stdout = """
    Pier P1: design D, height 14000, base 1064 x 1000, top 1064 x 1000

    Bar list
    Bar  Rule  Place        Dia  Marks  Pours        Overlaps
      1  main  front 82      32  1+2    footing+2    1600 from level 4900
      2  main  front 532     32  3+4+5  footing+1+3  1600 from level 2850, level 9400
      3  main  front 982     32  1+2    footing+2    1600 from level 4900
      4  ties  level 500     16  6      1
      5  ties  level 4500    16  6      1
      6  ties  level 8500    16  6      2
      7  ties  level 12500   16  6      3

    Cutting list
    Dia    Cut  Pieces  Metres     Kg  Marks
     32  10000       2  20.000  126.3  2
     32   8213       2  16.426  103.7  1
     32   8150       1   8.150   51.5  4
     32   6163       1   6.163   38.9  3
     32   5500       1   5.500   34.7  5
     32  total       7  56.239  355.1
     16    964       4   3.856    6.1  6
     16  total       4   3.856    6.1
    all  total      11  60.095  361.1

    Bending list
    Mark  Dia  Pieces    Cut  Radius  Legs and bends
       1   32       2   8213     112  600 R90 7700
       2   32       2  10000       -  straight
       3   32       1   6163     112  600 R90 5650
       4   32       1   8150       -  straight
       5   32       1   5500       -  straight
       6   16       4    964       -  straight

    Pour list
    Pour      From     To  Pieces     Kg  Marks
    footing      -      0       3  142.6  1 3
    1            0   4500       3   54.5  4 6
    2         4500   9000       3  127.8  2 6
    3         9000  13500       2   36.2  5 6
    4        13500  14000       0    0.0
    cap      14000      -       0    0.0

    """
  with_tool(() => { expect run_on(poured, "") == CommandResult { stdout } })
}

const three_piers = """
  design D
    pours 3000 projection 5000
    vertical main
      cover 50
      levels base to top
      faces front
        from start
        32 at 900 to end
  design plain
    vertical main
      cover 50
      levels base to top
      faces front
        from start
        32 at 900 to end
  pier A D height 8000 base 1032 x 1000 top 1032 x 1000
  pier B D height 8001 base 1032 x 1000 top 1032 x 1000
  pier C plain height 8001 base 1032 x 1000 top 1032 x 1000
  """

test "a millimetre past the projection divides a bar, but only in a design with pours"
    with scenarios {
  stdout = """
    Pier A: design D, height 8000, base 1032 x 1000, top 1032 x 1000

    Bar list
    Bar  Rule  Place      Dia  Marks  Pours  Overlaps
      1  main  front 66    32  1      1
      2  main  front 966   32  1      1

    Pour list
    Pour     From    To  Pieces     Kg  Marks
    footing     -     0       0    0.0
    1           0  3000       2  101.0  1
    2        3000  6000       0    0.0
    3        6000  8000       0    0.0
    cap      8000     -       0    0.0


    Pier B: design D, height 8001, base 1032 x 1000, top 1032 x 1000

    Bar list
    Bar  Rule  Place      Dia  Marks  Pours  Overlaps
      1  main  front 66    32  1+2    1+3    1600 from level 6400
      2  main  front 966   32  3+4    1+2    1600 from level 4350

    Pour list
    Pour     From    To  Pieces    Kg  Marks
    footing     -     0       0   0.0
    1           0  3000       2  88.1  1 3
    2        3000  6000       1  23.1  4
    3        6000  8001       1  10.1  2
    cap      8001     -       0   0.0


    Pier C: design plain, height 8001, base 1032 x 1000, top 1032 x 1000

    Bar list
    Bar  Rule  Place      Dia  Marks  Overlaps
      1  main  front 66    32  5
      2  main  front 966   32  5

    """
  with_tool(() => {
    expect run_on(three_piers, "--list bars --list pours") == CommandResult { stdout }
  })
}

const own_joints = """
  design D
    horizontal ties
      cover 50
      faces front
        from base
        16 at 5000 to base+2007
        16 at 5000 to base+5008
        16 at 5000 to top+8
    pours 3000 projection 5000
  pier P D height 9000 base 1000 x 1000 top 1000 x 1000
    joints top-4000 base+2000
  """

test "a horizontal bar is in the pour of its underside, between a pier's own joints"
    with scenarios {
  stdout = """
    Pier P: design D, height 9000, base 1000 x 1000, top 1000 x 1000

    Bar list
    Bar  Rule  Place       Dia  Marks  Pours    Overlaps
      1  ties  level 0      16  1      footing
      2  ties  level 2007   16  1      1
      3  ties  level 5008   16  1      3
      4  ties  level 9008   16  1      cap

    Pour list
    Pour     From    To  Pieces   Kg  Marks
    footing     -     0       1  1.4  1
    1           0  2000       1  1.4  1
    2        2000  5000       0  0.0
    3        5000  9000       1  1.4  1
    cap      9000     -       1  1.4  1

    """
  with_tool(() => {
    expect run_on(own_joints, "--list pours --list bars") == CommandResult { stdout }
  })
}

test "leaning bars of two rules are staggered within the projection, rounded down" with scenarios {
  file = """
    round 25
    design D
      pours 6000 projection 5000
      vertical main
        cover 50
        levels base to top
        faces front
          from start
          25 at 1000 to end
      vertical short
        cover 50
        levels base to top-4500
        faces front
          from middle
          25 at 1000 to middle
    pier P D height 16000 base 1100 x 2400 top 700 x 1000
    """
  stdout = """
    Pier P: design D, height 16000, base 1100 x 2400, top 700 x 1000

    Bar list
    Bar  Rule   Place           Dia  Marks  Pours  Overlaps
      1  main   front 63         25  1+2    1+2    1250 from level 9740
      2  main   front 1037/637   25  3+4    1+2    1250 from level 8041
      3  short  front 550/406    25  5+6    1+2    1250 from level 6342

    Bending list
    Mark  Dia  Pieces    Cut  Radius  Legs and bends
       1   25       1  11000       -  straight
       2   25       1   6250       -  straight
       3   25       1   9300       -  straight
       4   25       1   7950       -  straight
       5   25       1   7599       -  straight
       6   25       1   5151       -  straight

    """
  with_tool(() => {
    expect run_on(file, "--list bars --list bending") == CommandResult { stdout }
  })
}

test "a joint at the top is refused" with scenarios {
  with_tool(() => {
    expect run_on(own_joints.replace("top-4000 base+2000", "base+2000 top"), "")
      == refusal("in:11: 'top' is level 9000, which isn't between the base and the top")
  })
}

test "one pour's delivery has only its pieces, and the bars that they belong to" with scenarios {
  stdout = """
    Pier P1: design D, height 14000, base 1064 x 1000, top 1064 x 1000
    Only for pour 2.

    Bar list
    Bar  Rule  Place       Dia  Marks  Pours      Overlaps
      1  main  front 82     32  1+2    footing+2  1600 from level 4900
      3  main  front 982    32  1+2    footing+2  1600 from level 4900
      6  ties  level 8500   16  6      2

    Cutting list
    Dia    Cut  Pieces  Metres     Kg  Marks
     32  10000       2  20.000  126.3  2
     32  total       2  20.000  126.3
     16    964       1   0.964    1.5  6
     16  total       1   0.964    1.5
    all  total       3  20.964  127.8

    Bending list
    Mark  Dia  Pieces    Cut  Radius  Legs and bends
       2   32       2  10000       -  straight
       6   16       1    964       -  straight

    Pour list
    Pour  From    To  Pieces     Kg  Marks
    2     4500  9000       3  127.8  2 6

    """
  with_tool(() => {
    expect run_on(poured, "--pour 2") == CommandResult { stdout }
  })
}

test "a delivery reports all of the pier's unresolved bars" with scenarios {
  file = """
    design D
      pours 4500 projection 1500
      vertical main
        cover 50
        levels base to top+900
        faces front
          from start
          32 at 900 to end
      vertical dowels
        cover 150
        levels base-800 to base+1500
        faces front
          from middle
          16 at 300 to middle
    pier P D height 9000 base 1032 x 1000 top 1032 x 1000
    """
  stdout = """
    Pier P: design D, height 9000, base 1032 x 1000, top 1032 x 1000
    Only for pour footing.
    INCOMPLETE: the cutting and bending lists leave out 2 unresolved bars.

    Bar list
    Bar  Rule    Place      Dia  Marks       Pours    Overlaps
      1  main    front 66    32  UNRESOLVED
      2  main    front 966   32  UNRESOLVED
      3  dowels  front 516   16  1           footing

    Cutting list
    Dia    Cut  Pieces  Metres   Kg  Marks
     16   2300       1   2.300  3.6  1
     16  total       1   2.300  3.6
    all  total       1   2.300  3.6

    Unresolved bars
    Bar  Rule  Place      Dia  Reason
      1  main  front 66    32  no room for its overlaps between the joints, within the projection
      2  main  front 966   32  no room for its overlaps between the joints, within the projection

    """
  with_tool(() => {
    expect run_on(file, "--pour footing --list bars --list cutting")
      == CommandResult { exit_code: 1, stdout, stderr: "barlist: 2 bars are unresolved\n" }
  })
}

test "a delivery's heading names its pour before the notes of the whole pier" with scenarios {
  file = long_and_short.replace("2500", "7000\n  pours 17000 projection 1")
  stdout = """
    Pier P: design D, height 17000, base 1032 x 1000, top 1032 x 1000
    Only for pour cap.
    Note: overlaps of short aren't staggered from those of main.

    Bar list
    Bar  Rule  Place  Dia  Marks  Pours  Overlaps

    Cutting list
    Dia    Cut  Pieces  Metres   Kg  Marks
    all  total       0   0.000  0.0

    Bending list
    Mark  Dia  Pieces  Cut  Radius  Legs and bends

    Pour list
    Pour   From  To  Pieces   Kg  Marks
    cap   17000   -       0  0.0

    """
  with_tool(() => {
    expect run_on(file, "--pour cap") == CommandResult { stdout }
  })
}

test "every pier to be printed has to have the pour, by just that name" with scenarios {
  file = three_piers.replace("B D height 8001", "B D height 9001")
  with_tool(() => {
    expect run_on(file, "--pier A --pier B --pour 4") == refusal("pier A has no pour 4")
    expect run_on(file, "--pier B --pour 4").exit_code == 0
    expect run_on(file, "--pour 1") == refusal("pier C has no pour 1")
    for name in ["0", "01", "+1", "5", "Cap"] {
      expect run_on(file, "--pier B --pour {name}") == refusal("pier B has no pour {name}")
    }
  })
}

test "each pier's delivery for the cap is its own, however many pours it has" with scenarios {
  file = "{own_joints}\npier Q D height 9000 base 1000 x 1000 top 1000 x 1000\n  joints middle"
  with_tool(() => {
    expect run_on(file, "--pour cap --list pours").stdout.count("cap   9000   -       1  1.4  1\n")
      == 2
  })
}

test "only one pour can be asked for" with scenarios {
  with_tool(() => {
    run = run_on(poured, "--pour 1 --pour 2")
    expect (run.exit_code, run.stdout) == (2, "")
    expect run.stderr.contains("--pour was given twice")
  })
}

test "a link that's moved off a joint is bent for its new level" with scenarios {
  file = """
    round 5
    design d
      pours 2050 projection 6500 clear 40
      vertical main
        cover 66
        levels base to top
        faces front
          from start
          25 at 3000 to end
      horizontal links
        cover 50
        start-hook 135 160 in
        end-hook 135 160 in
        faces front right back left
          from base+50
          16 at 1200 to top-50
    pier P1 d height 4100 base 3000 x 1900 top 2000 x 1200
    """
  stdout = """
    Pier P1: design d, height 4100, base 3000 x 1900, top 2000 x 1200

    Bar list
    Bar  Rule   Place            Dia  Marks  Pours  Overlaps
      1  main   front 80          25  1      1
      2  main   front 2920/1920   25  1      1
      3  links  level 50          16  2      1
      4  links  level 1050        16  3      1
      5  links  level 2098        16  4      2
      6  links  level 3050        16  5      2
      7  links  level 4050        16  6      2

    Cutting list
    Dia    Cut  Pieces  Metres    Kg  Marks
     25   4145       2   8.290  31.9  1
     25  total       2   8.290  31.9
     16   9567       1   9.567  15.1  2
     16   8737       1   8.737  13.8  3
     16   7867       1   7.867  12.4  4
     16   7077       1   7.077  11.2  5
     16   6247       1   6.247   9.9  6
     16  total       5  39.495  62.3
    all  total       7  47.785  94.3

    Bending list
    Mark  Dia  Pieces   Cut  Radius  Legs and bends
       1   25       2  4145       -  straight
       2   16       1  9567      32  160 L135 2885 L90 1790 L90 2885 L90 1790 L135 160
       3   16       1  8737      32  160 L135 2640 L90 1620 L90 2640 L90 1620 L135 160
       4   16       1  7867      32  160 L135 2385 L90 1440 L90 2385 L90 1440 L135 160
       5   16       1  7077      32  160 L135 2155 L90 1275 L90 2155 L90 1275 L135 160
       6   16       1  6247      32  160 L135 1910 L90 1105 L90 1910 L90 1105 L135 160

    Pour list
    Pour     From    To  Pieces    Kg  Marks
    footing     -     0       0   0.0
    1           0  2050       4  60.8  1 2 3
    2        2050  4100       3  33.4  4 5 6
    cap      4100     -       0   0.0

    """
  with_tool(() => { expect run_on(file, "") == CommandResult { stdout } })
}

test "bars move to the nearer side of a pier's own joints, unless they're just clear"
    with scenarios {
  file = """
    round 5
    design d
      pours 4500 projection 6500 clear 40
      horizontal bars
        cover 50
        faces front
          from base+50
          16 at 1200 to top-50
    pier P1 d height 4100 base 2000 x 1200 top 2000 x 1200
      joints base+1060 base+2098 base+3003
    """
  stdout = """
    Pier P1: design d, height 4100, base 2000 x 1200, top 2000 x 1200

    Bar list
    Bar  Rule  Place       Dia  Marks  Pours  Overlaps
      1  bars  level 50     16  1      1
      2  bars  level 1012   16  1      1
      3  bars  level 2050   16  1      2
      4  bars  level 3051   16  1      4
      5  bars  level 4050   16  1      4

    """
  with_tool(() => { expect run_on(file) == CommandResult { stdout } })
}

test "a bar moves clear of two joints at once, and ignores the base and the top" with scenarios {
  file = """
    round 5
    design d
      pours 2060 projection 6500 clear 40
      horizontal bars
        cover 50
        faces front
          from base+20
          25 at 1200 to top-20
    pier P1 d height 4040 base 2000 x 1200 top 2000 x 1200
    pier P2 d height 4040 base 2000 x 1200 top 2000 x 1200
      joints base+1970 base+2050
    """
  stdout = """
    Pier P1: design d, height 4040, base 2000 x 1200, top 2000 x 1200

    Bar list
    Bar  Rule  Place       Dia  Marks  Pours  Overlaps
      1  bars  level 20     25  1      1
      2  bars  level 1020   25  1      1
      3  bars  level 2007   25  1      1
      4  bars  level 3020   25  1      2
      5  bars  level 4020   25  1      2


    Pier P2: design d, height 4040, base 2000 x 1200, top 2000 x 1200

    Bar list
    Bar  Rule  Place       Dia  Marks  Pours  Overlaps
      1  bars  level 20     25  1      1
      2  bars  level 1020   25  1      1
      3  bars  level 2103   25  1      3
      4  bars  level 3020   25  1      3
      5  bars  level 4020   25  1      3

    """
  with_tool(() => { expect run_on(file) == CommandResult { stdout } })
}

test "a bar moves down if moving up would pass the top" with scenarios {
  file = """
    round 5
    design d
      pours 3040 projection 6500 clear 40
      horizontal bars
        cover 50
        faces front
          from base+50
          16 at 1200 to top+980
    pier P1 d height 3070 base 2000 x 1200 top 2000 x 1200
    """
  stdout = """
    Pier P1: design d, height 3070, base 2000 x 1200, top 2000 x 1200

    Bar list
    Bar  Rule  Place       Dia  Marks  Pours  Overlaps
      1  bars  level 50     16  1      1
      2  bars  level 1050   16  1      1
      3  bars  level 2050   16  1      1
      4  bars  level 2992   16  1      1
      5  bars  level 4050   16  1      cap

    Pour list
    Pour     From    To  Pieces    Kg  Marks
    footing     -     0       0   0.0
    1           0  3040       4  12.0  1
    2        3040  3070       0   0.0
    cap      3070     -       1   3.0  1

    """
  with_tool(() => {
    expect run_on(file, "--list bars --list pours") == CommandResult { stdout }
  })
}

test "a bar on a boundary keeps its diameter, and is delivered for its new pour" with scenarios {
  file = """
    round 5
    design d
      pours 2040 projection 6500 clear 40
      horizontal bars
        cover 50
        faces front
          from base+50
          25 at 1200 to base+2050
          16 at 1200 to top-50
    pier P1 d height 4100 base 3000 x 1900 top 2000 x 1200
      joints base+2040
    """
  stdout = """
    Pier P1: design d, height 4100, base 3000 x 1900, top 2000 x 1200
    Only for pour 2.

    Bar list
    Bar  Rule  Place       Dia  Marks  Pours  Overlaps
      3  bars  level 2093   25  3      2
      4  bars  level 3050   16  4      2
      5  bars  level 4050   16  5      2

    Cutting list
    Dia    Cut  Pieces  Metres    Kg  Marks
     25   2385       1   2.385   9.2  3
     25  total       1   2.385   9.2
     16   2155       1   2.155   3.4  4
     16   1910       1   1.910   3.0  5
     16  total       2   4.065   6.4
    all  total       3   6.450  15.6

    Bending list
    Mark  Dia  Pieces   Cut  Radius  Legs and bends
       3   25       1  2385       -  straight
       4   16       1  2155       -  straight
       5   16       1  1910       -  straight

    Pour list
    Pour  From    To  Pieces    Kg  Marks
    2     2040  4100       3  15.6  3 4 5

    """
  with_tool(() => { expect run_on(file, "--pour 2") == CommandResult { stdout } })
}

test "a link that's moved out of a forbidden zone may be overlapped" with scenarios {
  file = """
    round 5
    design d
      pours 2050 projection 6500 clear 40
      no-overlaps base+1500 to base+2050
      horizontal links
        cover 50
        start-hook 135 160 in
        end-hook 135 160 in
        faces front right back left
          from base+50
          16 at 1200 to top-50
    pier P1 d height 4100 base 2000 x 1200 top 2000 x 1200
    """
  stdout = """
    Pier P1: design d, height 4100, base 2000 x 1200, top 2000 x 1200

    Bar list
    Bar  Rule   Place       Dia  Marks  Pours  Overlaps
      1  links  level 50     16  1+2    1+1    800 from back middle+102
      2  links  level 1050   16  3+4    1+1    800 from right middle-298
      3  links  level 2098   16  1+2    2+2    800 from back middle+102
      4  links  level 3050   16  3+4    2+2    800 from right middle-298
      5  links  level 4050   16  1+2    2+2    800 from back middle+102

    """
  with_tool(() => { expect run_on(file, stock: 6000) == CommandResult { stdout } })
}

test "a bar with no clear level is refused" with scenarios {
  file = """
    round 5
    design d
      pours 500 projection 6500 clear 500
      horizontal bars
        cover 50
        faces front
          from middle
          16 at 1200 to middle
    pier P1 d height 1000 base 2000 x 1200 top 2000 x 1200
    """
  with_tool(() => {
    expect run_on(file, "") == refusal(
      "in:4: bars doesn't fit pier P1: its bar at level 500 has no level that's clear of the joints and keeps its cover"
    )
  })
}

test "a clearance of 0 is refused" with scenarios {
  file = """
    round 5
    design d
      pours 4500 projection 6500 clear 0
      horizontal bars
        cover 50
        faces front
          from base+50
          16 at 1200 to top-50
    pier P1 d height 4100 base 2000 x 1200 top 2000 x 1200
    """
  with_tool(() => {
    expect run_on(file, "") == refusal("in:3: '0' should be a whole number from 1 to 1000000")
  })
}

test "the sample's link in a joint is moved, and the gap that it leaves gets a bar" with scenarios {
  with_tool(() => {
    pours = "design standard\n  pours 4500 projection 6500 clear 40"
    write_file("in", example.utf8_lossy().replace("design standard", pours))
    run = run_command("in --pier P3 --list bars")
    expect not run.stdout.contains("Note")
    links = run.stdout.lines().filter(line => line.contains("  links  "))
    levels = links.filter_map(line => line.words().get(3)?.to_int())
    expect levels.filter(level => 13_000 < level < 14_000) == [13_202, 13_375, 13_548, 13_797]
  })
}

test "bars of two rules that move to one place are both kept, with a note" with scenarios {
  file = """
    round 5
    design d
      pours 2000 projection 6500 clear 40
      horizontal first
        cover 50
        faces front
          from base+1000
          16 at 1200 to base+3000
      horizontal second
        cover 50
        faces front
          from base+1030
          16 at 1200 to base+3030
    pier P1 d height 4000 base 2000 x 1200 top 2000 x 1200
    """
  with_tool(() => {
    run = run_on(file)
    expect run.stdout.contains("Note: bars of second run into bars of first.")
    expect (run.exit_code, run.stdout.count("level 2048")) == (0, 2)
  })
}

test "the sample's top link moves down, and not out of the concrete" with scenarios {
  with_tool(() => {
    pours = "design standard\n  pours 4500 projection 6500 clear 40"
    file = example.utf8_lossy().replace("design standard", pours)
    write_file("in", file.replace("height 14500", "height 13550"))
    run = run_command("in --pier P2 --list bars")
    top_link = run.stdout.lines().last_where(line => line.contains("  links  "))
    expect top_link?.contains("level 13452") == true
  })
}

test "a bar that moves down to keep its cover is cut for its new level" with scenarios {
  file = """
    design d
      pours 4500 projection 6500 clear 40
      horizontal a
        cover 50
        faces front
          from top-350
          16 at 300 to top-50
    pier P d height 4550 base 2000 x 1200 top 1545 x 1200
    """
  stdout = """
    Pier P: design d, height 4550, base 2000 x 1200, top 1545 x 1200

    Bar list
    Bar  Rule  Place       Dia  Marks  Pours  Overlaps
      1  a     level 4200   16  1      1
      2  a     level 4452   16  2      1

    Bending list
    Mark  Dia  Pieces   Cut  Radius  Legs and bends
       1   16       1  1480       -  straight
       2   16       1  1454       -  straight

    """
  with_tool(() => {
    expect run_on(file, "--list bars --list bending") == CommandResult { stdout }
  })
}

test "a bar may move to exactly its cover from the top or the base, and no nearer" with scenarios {
  file = """
    design d
      pours 4500 projection 6500 clear 40
      horizontal a
        cover 50
        faces front
          from base+100
          16 at 6000 to top-100
    pier P1 d height 4606 base 2000 x 1200 top 2000 x 1200
    pier P2 d height 4605 base 2000 x 1200 top 2000 x 1200
    pier P3 d height 3000 base 2000 x 1200 top 2000 x 1200
      joints base+106
    pier P4 d height 3000 base 2000 x 1200 top 2000 x 1200
      joints base+105
    """
  stdout = """
    Pier P1: design d, height 4606, base 2000 x 1200, top 2000 x 1200

    Bar list
    Bar  Rule  Place       Dia  Marks  Pours  Overlaps
      1  a     level 100    16  1      1
      2  a     level 4548   16  1      2


    Pier P2: design d, height 4605, base 2000 x 1200, top 2000 x 1200

    Bar list
    Bar  Rule  Place       Dia  Marks  Pours  Overlaps
      1  a     level 100    16  1      1
      2  a     level 4452   16  1      1


    Pier P3: design d, height 3000, base 2000 x 1200, top 2000 x 1200

    Bar list
    Bar  Rule  Place       Dia  Marks  Pours  Overlaps
      1  a     level 58     16  1      1
      2  a     level 2900   16  1      2


    Pier P4: design d, height 3000, base 2000 x 1200, top 2000 x 1200

    Bar list
    Bar  Rule  Place       Dia  Marks  Pours  Overlaps
      1  a     level 153    16  1      2
      2  a     level 2900   16  1      2

    """
  with_tool(() => { expect run_on(file) == CommandResult { stdout } })
}

test "a bar that would lose its cover whichever way it moved is refused" with scenarios {
  file = """
    design d
      pours 4500 projection 6500 clear 40
      horizontal a
        cover 50
        faces front
          from middle
          16 at 300 to middle
    pier P d height 200 base 2000 x 1200 top 2000 x 1200
      joints middle
    """
  with_tool(() => {
    expect run_on(file, "") == refusal(
      "in:3: a doesn't fit pier P: its bar at level 100 has no level that's clear of the joints and keeps its cover"
    )
  })
}

test "an added bar that's less than a diameter from the next is kept, with a note" with scenarios {
  file = """
    design d
      pours 4500 projection 6500 clear 50
      horizontal a
        cover 50
        faces front
          from base+4262
          25 at 150 to base+4412
          25 at 150 to base+4712
    design e
      pours 4500 projection 6500 clear 50
      horizontal a
        cover 50
        faces front
          from base+4237
          25 at 150 to base+4387
          25 at 150 to base+4687
    pier P1 d height 6100 base 2000 x 1200 top 2000 x 1200
    pier P2 e height 6100 base 2000 x 1200 top 2000 x 1200
    pier P3 e height 6100 base 2000 x 1200 top 2000 x 1200
      joints base+4499
    """
  stdout = """
    Pier P1: design d, height 6100, base 2000 x 1200, top 2000 x 1200
    Note: bars of a at levels 4412 and 4437 leave too little room for concrete.

    Bar list
    Bar  Rule  Place       Dia  Marks  Pours  Overlaps
      1  a     level 4262   25  1      1
      2  a     level 4412   25  1      1
      3  a     level 4437   25  1      1
      4  a     level 4563   25  1      2
      5  a     level 4712   25  1      2


    Pier P2: design e, height 6100, base 2000 x 1200, top 2000 x 1200

    Bar list
    Bar  Rule  Place       Dia  Marks  Pours  Overlaps
      1  a     level 4237   25  1      1
      2  a     level 4387   25  1      1
      3  a     level 4437   25  1      1
      4  a     level 4563   25  1      2
      5  a     level 4687   25  1      2


    Pier P3: design e, height 6100, base 2000 x 1200, top 2000 x 1200
    Note: bars of a at levels 4387 and 4436 leave too little room for concrete.

    Bar list
    Bar  Rule  Place       Dia  Marks  Pours  Overlaps
      1  a     level 4237   25  1      1
      2  a     level 4387   25  1      1
      3  a     level 4436   25  1      1
      4  a     level 4562   25  1      2
      5  a     level 4687   25  1      2

    """
  with_tool(() => { expect run_on(file) == CommandResult { stdout } })
}

test "a bar on one face isn't listed in the air behind the pier" with scenarios {
  file = """
    design d
      horizontal a
        cover 700
        faces front
          from base+50
          16 at 1000 to top-50
    pier P d height 3000 base 4000 x 600 top 4000 x 600
    """
  with_tool(() => {
    expect run_on(file, "") == refusal(
      "in:2: a doesn't fit pier P: its bar at level 50 lacks its cover from the back face"
    )
  })
}

test "a bar needs its cover from the opposite face, square to the slope" with scenarios {
  file = """
    design d
      horizontal a
        cover 50
        faces front
          from base
          16 at 1000 to top
    pier P d height 2000 base 2000 x 1200 top 2000 x 120
    """
  stdout = """
    Pier P: design d, height 2000, base 2000 x 1200, top 2000 x 120

    Bar list
    Bar  Rule  Place       Dia  Marks  Overlaps
      1  a     level 0      16  1
      2  a     level 1000   16  1
      3  a     level 2000   16  1

    """
  with_tool(() => {
    expect run_on(file) == CommandResult { stdout }
    expect run_on(file.replace("top 2000 x 120", "top 2000 x 119"), "") == refusal(
      "in:2: a doesn't fit pier P: its bar at level 2000 lacks its cover from the back face"
    )
  })
}

test "a boundary on a face isn't given both a 40 and a 6" with scenarios {
  file = """
    design d
      vertical a
        cover 50
        levels base to top
        faces front
          from start
          40 at 600 to start+600
      vertical b
        cover 50
        levels base to top
        faces front
          from start+600
          6 at 600 to end
    pier P d height 3000 base 1340 x 1200 top 1340 x 1200
    """
  with_tool(() => {
    expect run_on(file, "")
      == refusal("in:8: b doesn't fit pier P: it doubles a bar of a, at front 670")
  })
}

test "an added bar takes the higher of two levels beside the middle of its gap" with scenarios {
  file = """
    design d
      pours 4500 projection 6500 clear 40
      horizontal a
        cover 50
        faces front
          from base
          16 at 1000 to top
    pier P d height 3000 base 2000 x 1200 top 2000 x 1200
      joints base+1001
    """
  stdout = """
    Pier P: design d, height 3000, base 2000 x 1200, top 2000 x 1200

    Bar list
    Bar  Rule  Place       Dia  Marks  Pours    Overlaps
      1  a     level 0      16  1      footing
      2  a     level 953    16  1      1
      3  a     level 1477   16  1      2
      4  a     level 2000   16  1      2
      5  a     level 3000   16  1      2

    """
  with_tool(() => { expect run_on(file) == CommandResult { stdout } })
}

test "each pier has its own notes on zones, by rule and with a merge before a zone that's cut short"
    with scenarios {
  file = """
    design d
      horizontal a
        cover 50
        faces front
          from base+50
          16 at 300 to base+1000
          16 at 600 to top-1000
          16 at 400 to top-50
      horizontal b
        cover 50
        faces back
          from base+50
          25 at 300 to base+1200
          16 at 600 to top-1000
    pier P1 d height 1900 base 2000 x 1200 top 2000 x 1200
    pier P2 d height 2800 base 2000 x 1200 top 2000 x 1200
    """
  stdout = """
    Pier P1: design d, height 1900, base 2000 x 1200, top 2000 x 1200
    Note: zones of a meet or cross here, and were merged at the closest spacing.
    Note: zones of b meet or cross here, and were merged at the closest spacing.
    Note: a zone of b reaches past where its bars end, and has none there.

    Bar list
    Bar  Rule  Place       Dia  Marks  Overlaps
      1  a     level 50     16  1
      2  a     level 350    16  1
      3  a     level 650    16  1
      4  a     level 950    16  1
      5  a     level 1250   16  1
      6  a     level 1550   16  1
      7  a     level 1850   16  1
      8  b     level 50     25  2
      9  b     level 333    25  2
     10  b     level 616    25  2
     11  b     level 900    25  2


    Pier P2: design d, height 2800, base 2000 x 1200, top 2000 x 1200

    Bar list
    Bar  Rule  Place       Dia  Marks  Overlaps
      1  a     level 50     16  1
      2  a     level 287    16  1
      3  a     level 525    16  1
      4  a     level 762    16  1
      5  a     level 1000   16  1
      6  a     level 1400   16  1
      7  a     level 1800   16  1
      8  a     level 2116   16  1
      9  a     level 2433   16  1
     10  a     level 2750   16  1
     11  b     level 50     25  2
     12  b     level 337    25  2
     13  b     level 625    25  2
     14  b     level 912    25  2
     15  b     level 1200   25  2
     16  b     level 1800   16  1

    """
  with_tool(() => { expect run_on(file) == CommandResult { stdout } })
}

test "chosen piers are printed in the file's order, with the marks of the whole project"
    with scenarios {
  file = """
    design d
      horizontal a
        cover 50
        start-hook 135 160 in
        faces front right
          from base+100
          16 at 900 to top-100
    design e
      horizontal b
        cover 50
        start-hook 135 160 in
        faces right front
          from top-100
          16 at 900 to base+100
    pier P1 d height 1100 base 2000 x 1200 top 2000 x 1200
    pier P2 d height 1100 base 2400 x 1200 top 2400 x 1200
    pier P3 e height 2000 base 1200 x 2400 top 1200 x 2400
    """
  stdout = """
    Pier P2: design d, height 1100, base 2400 x 1200, top 2400 x 1200

    Bar list
    Bar  Rule  Place       Dia  Marks  Overlaps
      1  a     level 100    16  2
      2  a     level 1000   16  2

    Bending list
    Mark  Dia  Pieces   Cut  Radius  Legs and bends
       2   16       2  3525   48/32  160 L135 2300 L90 1100


    Pier P3: design e, height 2000, base 1200 x 2400, top 1200 x 2400

    Bar list
    Bar  Rule  Place       Dia  Marks  Overlaps
      1  b     level 100    16  2
      2  b     level 1000   16  2
      3  b     level 1900   16  2

    Bending list
    Mark  Dia  Pieces   Cut  Radius  Legs and bends
       2   16       3  3525   48/32  160 L135 2300 L90 1100

    """
  with_tool(() => {
    expect run_on(file, "--pier P3 --pier P2 --list bars --list bending", hook_radius: 48)
      == CommandResult { stdout }
  })
}

test "a rule that's written from the top down has its start hook at the top" with scenarios {
  file = """
    round 5
    design d
      no-overlaps base-1200 to base+2500
      vertical main
        cover 66
        levels top+900 to base-1200
        start-hook 90 500 in
        end-hook 90 600 out
        faces front back
          from start
          32 at 1200 to end
        faces left right
          from start
          25 at 800 to end
    pier P d height 14500 base 2000 x 1400 top 1600 x 1200
    """
  stdout = """
    Pier P: design d, height 14500, base 2000 x 1400, top 1600 x 1200

    Bar list
    Bar  Rule  Place           Dia  Marks  Overlaps
      1  main  front 82         32  1+2    1600 from level 8686
      2  main  front 1016/787   32  3+4    1600 from level 6637
      3  main  right 82         32  1+2    1600 from level 8686
      4  main  right 708/593    25  5+6    1250 from level 6986
      5  main  back 82          32  1+2    1600 from level 8686
      6  main  back 1016/787    32  3+4    1600 from level 6637
      7  main  left 82          32  1+2    1600 from level 8686
      8  main  left 708/593     25  5+6    1250 from level 6986

    Cutting list
    Dia    Cut  Pieces   Metres     Kg  Marks
     32  12000       4   48.000  303.0  1
     32   9950       2   19.900  125.6  3
     32   9176       2   18.352  115.9  4
     32   7126       4   28.504  180.0  2
     32  total      12  114.756  724.5
     25   9969       2   19.938   76.8  5
     25   8845       2   17.690   68.2  6
     25  total       4   37.628  145.0
    all  total      16  152.384  869.5

    Bending list
    Mark  Dia  Pieces    Cut  Radius  Legs and bends
       1   32       4  12000     112  600 R90 11487
       2   32       4   7126     112  6713 L90 500
       3   32       2   9950     112  600 R90 9437
       4   32       2   9176     112  8763 L90 500
       5   25       2   9969      88  600 R90 9437
       6   25       2   8845      88  8413 L90 500

    """
  with_tool(() => { expect run_on(file, "") == CommandResult { stdout } })
}

test "long links that touch a forbidden zone are unresolved, and the rest are ordered"
    with scenarios {
  file = """
    design d
      horizontal links
        cover 50
        no-overlaps base to base+343
        start-hook 135 160 in
        end-hook 135 160 in
        faces front right back left
          from base+50
          16 at 300 to top-50
    pier P d height 1300 base 4300 x 3100 top 4300 x 3100
    """
  stdout = """
    Pier P: design d, height 1300, base 4300 x 3100, top 4300 x 3100
    INCOMPLETE: the cutting and bending lists leave out 2 unresolved bars.

    Bar list
    Bar  Rule   Place       Dia  Marks       Overlaps
      1  links  level 50     16  UNRESOLVED
      2  links  level 350    16  UNRESOLVED
      3  links  level 650    16  1+2         800 from back middle+1252
      4  links  level 950    16  3+4         800 from back middle+2
      5  links  level 1250   16  1+2         800 from back middle+1252

    Cutting list
    Dia    Cut  Pieces  Metres    Kg  Marks
     16  11444       2  22.888  36.1  1
     16  10194       1  10.194  16.1  3
     16   5223       1   5.223   8.2  4
     16   3973       2   7.946  12.5  2
     16  total       6  46.251  73.0
    all  total       6  46.251  73.0

    Bending list
    Mark  Dia  Pieces    Cut    Radius  Legs and bends
       1   16       2  11444  48/32/32  160 L135 4200 L90 3000 L90 4152
       2   16       2   3973     32/48  848 L90 3000 L135 160
       3   16       1  10194  48/32/32  160 L135 4200 L90 3000 L90 2902
       4   16       1   5223     32/48  2098 L90 3000 L135 160

    Unresolved bars
    Bar  Rule   Place      Dia  Reason
      1  links  level 50    16  no room for its overlaps, clear of forbidden zones and bends, within the stock length
      2  links  level 350   16  no room for its overlaps, clear of forbidden zones and bends, within the stock length

    """
  with_tool(() => {
    expect run_on(file, "", hook_radius: 48)
      == CommandResult { exit_code: 1, stdout, stderr: "barlist: 2 bars are unresolved\n" }
  })
}

test "notes on zones come first, then those on pairs of rules, then those on room for concrete"
    with scenarios {
  file = """
    design d
      pours 4500 projection 20000 clear 50
      no-overlaps base to base+7000
      horizontal a
        cover 50
        faces front
          from base+4262
          25 at 150 to base+4412
          25 at 150 to base+4712
      vertical main
        cover 80
        levels base to top
        faces back
          from start
          32 at 300 to end
      vertical short
        cover 80
        levels base to top-3000
        faces back
          from start+150
          32 at 300 to end-150
      horizontal b
        cover 50
        faces front
          from base+4063
          16 at 500 to base+4073
          16 at 500 to base+5063
    pier P d height 17000 base 792 x 1000 top 792 x 1000
      joints base+4500
    """
  stdout = """
    Pier P: design d, height 17000, base 792 x 1000, top 792 x 1000
    Note: zones of b meet or cross here, and were merged at the closest spacing.
    Note: overlaps of short aren't staggered from those of main.
    Note: bars of b run into bars of a.
    Note: bars of a at levels 4412 and 4437 leave too little room for concrete.

    Bar list
    Bar  Rule   Place       Dia  Marks  Pours  Overlaps
      1  a      level 4262   25  1      1
      2  a      level 4412   25  1      1
      3  a      level 4437   25  1      1
      4  a      level 4563   25  1      2
      5  a      level 4712   25  1      2
      6  main   back 96      32  2+3    1+2    1600 from level 10400
      7  main   back 396     32  4+5    1+2    1600 from level 8350
      8  main   back 696     32  2+3    1+2    1600 from level 10400
      9  short  back 246     32  2+6    1+2    1600 from level 10400
     10  short  back 546     32  4+7    1+2    1600 from level 8350
     11  b      level 4063   16  8      1
     12  b      level 4563   16  8      2
     13  b      level 5063   16  8      2

    """
  with_tool(() => { expect run_on(file) == CommandResult { stdout } })
}

test "two bars on one boundary are refused, though the joints move them apart" with scenarios {
  file = """
    design d
      pours 4500 projection 6500 clear 40
      horizontal thin
        cover 50
        faces front
          from base+2000
          16 at 300 to base+2000
      horizontal thick
        cover 50
        faces front
          from base+2000
          32 at 300 to base+2000
    pier P d height 4000 base 2000 x 1200 top 2000 x 1200
      joints base+2000 base+2100
    """
  with_tool(() => {
    expect run_on(file, "")
      == refusal("in:8: thick doesn't fit pier P: it doubles a bar of thin, at level 2048")
  })
}

test "links with different covers are refused if rounding gives them one size on a boundary"
    with scenarios {
  file = """
    round 50
    design d
      horizontal lower
        cover 50
        faces front right back left
          from base+50
          16 at 500 to base+1000
      horizontal upper
        cover 66
        faces front right back left
          from base+1000
          16 at 500 to top-50
    pier P d height 2000 base 2040 x 2040 top 2040 x 2040
    """
  with_tool(() => {
    expect run_on(file, "")
      == refusal("in:8: upper doesn't fit pier P: it doubles a bar of lower, at level 1000")
  })
}

test "bars from opposite faces get a note if they run into each other, but not if they touch"
    with scenarios {
  file = """
    design d
      horizontal a
        cover 50
        faces front
          from base+50
          16 at 900 to top-50
      horizontal b
        cover 50
        faces back
          from base+50
          16 at 900 to top-50
    pier P1 d height 1000 base 2000 x 132 top 2000 x 132
    pier P2 d height 1000 base 2000 x 131 top 2000 x 131
    """
  stdout = """
    Pier P1: design d, height 1000, base 2000 x 132, top 2000 x 132

    Bar list
    Bar  Rule  Place      Dia  Marks  Overlaps
      1  a     level 50    16  1
      2  a     level 950   16  1
      3  b     level 50    16  1
      4  b     level 950   16  1


    Pier P2: design d, height 1000, base 2000 x 131, top 2000 x 131
    Note: bars of b run into bars of a.

    Bar list
    Bar  Rule  Place      Dia  Marks  Overlaps
      1  a     level 50    16  1
      2  a     level 950   16  1
      3  b     level 50    16  1
      4  b     level 950   16  1

    """
  with_tool(() => { expect run_on(file) == CommandResult { stdout } })
}
