// Where long bars are overlapped, and how the overlaps are staggered.
import server/scenarios { CommandResult }
import ../main { run_on, with_tool }

test "long links that touch a forbidden zone are unresolved, and the rest are ordered"
    with scenarios {
  file = """
    design d
      horizontal links
        cover 50
        no-overlaps base to base+343
        start-hook 135 160 in
        end-hook 135 160 in
        faces front right back left
          from base+50
          16 at 300 to top-50
    pier P d height 1300 base 4300 x 3100 top 4300 x 3100
    """
  stdout = """
    Pier P: design d, height 1300, base 4300 x 3100, top 4300 x 3100
    INCOMPLETE: the cutting and bending lists leave out 2 unresolved bars.

    Bar list
    Bar  Rule   Place       Dia  Marks       Overlaps
      1  links  level 50     16  UNRESOLVED
      2  links  level 350    16  UNRESOLVED
      3  links  level 650    16  1+2         800 from back middle+1252
      4  links  level 950    16  3+4         800 from back middle+2
      5  links  level 1250   16  1+2         800 from back middle+1252

    Cutting list
    Dia    Cut  Pieces  Metres    Kg  Marks
     16  11444       2  22.888  36.1  1
     16  10194       1  10.194  16.1  3
     16   5223       1   5.223   8.2  4
     16   3973       2   7.946  12.5  2
     16  total       6  46.251  73.0
    all  total       6  46.251  73.0

    Bending list
    Mark  Dia  Pieces    Cut    Radius  Legs and bends
       1   16       2  11444  48/32/32  160 L135 4200 L90 3000 L90 4152
       2   16       2   3973     32/48  848 L90 3000 L135 160
       3   16       1  10194  48/32/32  160 L135 4200 L90 3000 L90 2902
       4   16       1   5223     32/48  2098 L90 3000 L135 160

    Unresolved bars
    Bar  Rule   Place      Dia  Reason
      1  links  level 50    16  no room for its overlaps, clear of forbidden zones and bends, within the stock length
      2  links  level 350   16  no room for its overlaps, clear of forbidden zones and bends, within the stock length

    """
  with_tool(() => {
    expect run_on(file, "", hook_radius: 48)
      == CommandResult { exit_code: 1, stdout, stderr: "barlist: 2 bars are unresolved\n" }
  })
}

const short_of_room = """
  design D
    no-overlaps base to base+8000
    vertical main
      cover 50
      levels base to top
      faces front
        from start
        32 at 300 to end
  pier P D height 12500 base 1032 x 1000 top 1032 x 1000
  """

test "last pieces are left short if that resolves more bars" with scenarios {
  stdout = """
    Pier P: design D, height 12500, base 1032 x 1000, top 1032 x 1000

    Bar list
    Bar  Rule  Place      Dia  Marks  Overlaps
      1  main  front 66    32  1+2    1600 from level 10400
      2  main  front 366   32  3+4    1600 from level 8350
      3  main  front 666   32  1+2    1600 from level 10400
      4  main  front 966   32  3+4    1600 from level 8350

    Cutting list
    Dia    Cut  Pieces  Metres     Kg  Marks
     32  12000       2  24.000  151.5  1
     32   9950       2  19.900  125.6  3
     32   4150       2   8.300   52.4  4
     32   2100       2   4.200   26.5  2
     32  total       8  56.400  356.1
    all  total       8  56.400  356.1

    """
  with_tool(() => {
    expect run_on(short_of_room, "--list bars --list cutting") == CommandResult { stdout }
  })
}

test "last pieces stay long if short ones would resolve no more bars" with scenarios {
  stdout = """
    Pier P: design D, height 12500, base 1032 x 1000, top 1032 x 1000
    INCOMPLETE: the cutting and bending lists leave out 2 unresolved bars.

    Bar list
    Bar  Rule  Place      Dia  Marks       Overlaps
      1  main  front 66    32  1+2         1600 from level 9300
      2  main  front 366   32  UNRESOLVED
      3  main  front 666   32  1+2         1600 from level 9300
      4  main  front 966   32  UNRESOLVED

    Unresolved bars
    Bar  Rule  Place      Dia  Reason
      2  main  front 366   32  no room to stagger its overlaps from those of the bar beside it
      4  main  front 966   32  no room to stagger its overlaps from those of the bar beside it

    """
  with_tool(() => {
    expect run_on(short_of_room.replace("8000", "8400"))
      == CommandResult { exit_code: 1, stdout, stderr: "barlist: 2 bars are unresolved\n" }
  })
}

pub const long_and_short = """
  design D
    no-overlaps base to base+2500
    vertical main
      cover 50
      levels base to top
      faces front
        from start
        32 at 300 to end
    vertical short
      cover 50
      levels base to top-3000
      faces front
        from start+150
        32 at 300 to end-150
  pier P D height 17000 base 1032 x 1000 top 1032 x 1000
  """

test "short bars between long ones overlap clear of them" with scenarios {
  stdout = """
    Pier P: design D, height 17000, base 1032 x 1000, top 1032 x 1000

    Bar list
    Bar  Rule   Place      Dia  Marks  Overlaps
      1  main   front 66    32  1+2    1600 from level 10400
      2  main   front 366   32  3+4    1600 from level 8350
      3  main   front 666   32  1+2    1600 from level 10400
      4  main   front 966   32  3+4    1600 from level 8350
      5  short  front 216   32  5+6    1600 from level 6300
      6  short  front 516   32  7+8    1600 from level 4250
      7  short  front 816   32  5+6    1600 from level 6300

    """
  with_tool(() => { expect run_on(long_and_short) == CommandResult { stdout } })
}

test "two rules are staggered by level, wherever their bars start" with scenarios {
  file = long_and_short.replace("base to top-3000", "base-500 to top-3000")
  stdout = """
    Pier P: design D, height 17000, base 1032 x 1000, top 1032 x 1000

    Bar list
    Bar  Rule   Place      Dia  Marks  Overlaps
      1  main   front 66    32  1+2    1600 from level 10400
      2  main   front 366   32  3+4    1600 from level 8350
      3  main   front 666   32  1+2    1600 from level 10400
      4  main   front 966   32  3+4    1600 from level 8350
      5  short  front 216   32  5+6    1600 from level 6300
      6  short  front 516   32  7+8    1600 from level 4250
      7  short  front 816   32  5+6    1600 from level 6300

    Cutting list
    Dia    Cut  Pieces   Metres     Kg  Marks
     32  12000       2   24.000  151.5  1
     32   9950       2   19.900  125.6  3
     32   9750       1    9.750   61.6  8
     32   8650       2   17.300  109.2  4
     32   8400       2   16.800  106.1  5
     32   7700       2   15.400   97.2  6
     32   6600       2   13.200   83.3  2
     32   6350       1    6.350   40.1  7
     32  total      14  122.700  774.6
    all  total      14  122.700  774.6

    Bending list
    Mark  Dia  Pieces    Cut  Radius  Legs and bends
       1   32       2  12000       -  straight
       2   32       2   6600       -  straight
       3   32       2   9950       -  straight
       4   32       2   8650       -  straight
       5   32       2   8400       -  straight
       6   32       2   7700       -  straight
       7   32       1   6350       -  straight
       8   32       1   9750       -  straight

    """
  with_tool(() => { expect run_on(file, "") == CommandResult { stdout } })
}

test "bars with different covers aren't staggered" with scenarios {
  file = long_and_short.replace("short\n    cover 50", "short\n    cover 120")
  stdout = """
    Pier P: design D, height 17000, base 1032 x 1000, top 1032 x 1000

    Bar list
    Bar  Rule   Place      Dia  Marks  Overlaps
      1  main   front 66    32  1+2    1600 from level 10400
      2  main   front 366   32  3+4    1600 from level 8350
      3  main   front 666   32  1+2    1600 from level 10400
      4  main   front 966   32  3+4    1600 from level 8350
      5  short  front 286   32  1+5    1600 from level 10400
      6  short  front 516   32  3+6    1600 from level 8350
      7  short  front 746   32  1+5    1600 from level 10400

    """
  with_tool(() => { expect run_on(file) == CommandResult { stdout } })
}

test "with no room to stagger two rules, their bars are still ordered, with a note" with scenarios {
  stdout = """
    Pier P: design D, height 17000, base 1032 x 1000, top 1032 x 1000
    Note: overlaps of short aren't staggered from those of main.

    Bar list
    Bar  Rule   Place      Dia  Marks  Overlaps
      1  main   front 66    32  1+2    1600 from level 10400
      2  main   front 366   32  3+4    1600 from level 8350
      3  main   front 666   32  1+2    1600 from level 10400
      4  main   front 966   32  3+4    1600 from level 8350
      5  short  front 216   32  1+5    1600 from level 10400
      6  short  front 516   32  3+6    1600 from level 8350
      7  short  front 816   32  1+5    1600 from level 10400

    """
  with_tool(() => {
    expect run_on(long_and_short.replace("2500", "7000")) == CommandResult { stdout }
  })
}
