// Two rules whose bars clash. Doubled bars are refused, and others get a note.
import server/scenarios { CommandResult }
import ../main { refusal, run_on, with_tool }

test "a corner isn't given both a 40 and a 6" with scenarios {
  file = """
    design D
      vertical main
        cover 50
        levels base to top
        faces front
          from start
          40 at 300 to end
      vertical skin
        cover 50
        levels base to top
        faces right
          from start
          6 at 300 to end
    pier P D height 5000 base 1040 x 1006 top 1040 x 1006
    """
  with_tool(() => {
    expect run_on(file)
      == refusal("in:8: skin doesn't fit pier P: it doubles a bar of main, at front 970")
  })
}

test "a boundary on a face isn't given both a 40 and a 6" with scenarios {
  file = """
    design d
      vertical a
        cover 50
        levels base to top
        faces front
          from start
          40 at 600 to start+600
      vertical b
        cover 50
        levels base to top
        faces front
          from start+600
          6 at 600 to end
    pier P d height 3000 base 1340 x 1200 top 1340 x 1200
    """
  with_tool(() => {
    expect run_on(file, "")
      == refusal("in:8: b doesn't fit pier P: it doubles a bar of a, at front 670")
  })
}

test "two bars on one boundary are refused, though the joints move them apart" with scenarios {
  file = """
    design d
      pours 4500 projection 6500 clear 40
      horizontal thin
        cover 50
        faces front
          from base+2000
          16 at 300 to base+2000
      horizontal thick
        cover 50
        faces front
          from base+2000
          32 at 300 to base+2000
    pier P d height 4000 base 2000 x 1200 top 2000 x 1200
      joints base+2000 base+2100
    """
  with_tool(() => {
    expect run_on(file, "")
      == refusal("in:8: thick doesn't fit pier P: it doubles a bar of thin, at level 2048")
  })
}

test "links with different covers are refused if rounding gives them one size on a boundary"
    with scenarios {
  file = """
    round 50
    design d
      horizontal lower
        cover 50
        faces front right back left
          from base+50
          16 at 500 to base+1000
      horizontal upper
        cover 66
        faces front right back left
          from base+1000
          16 at 500 to top-50
    pier P d height 2000 base 2040 x 2040 top 2040 x 2040
    """
  with_tool(() => {
    expect run_on(file, "")
      == refusal("in:8: upper doesn't fit pier P: it doubles a bar of lower, at level 1000")
  })
}

test "bars of two rules in one place are both kept, with a note" with scenarios {
  file = """
    design D
      horizontal first
        cover 50
        faces front
          from base+100
          16 at 200 to base+1100
      horizontal second
        cover 50
        faces front
          from base+200
          16 at 300 to base+800
    pier P D height 3000 base 2000 x 1000 top 2000 x 1000
    """
  stdout = """
    Pier P: design D, height 3000, base 2000 x 1000, top 2000 x 1000
    Note: bars of second run into bars of first.

    Bar list
    Bar  Rule    Place       Dia  Marks  Overlaps
      1  first   level 100    16  1
      2  first   level 300    16  1
      3  first   level 500    16  1
      4  first   level 700    16  1
      5  first   level 900    16  1
      6  first   level 1100   16  1
      7  second  level 200    16  1
      8  second  level 500    16  1
      9  second  level 800    16  1

    """
  with_tool(() => { expect run_on(file) == CommandResult { stdout } })
}

test "bars of two rules that move to one place are both kept, with a note" with scenarios {
  file = """
    round 5
    design d
      pours 2000 projection 6500 clear 40
      horizontal first
        cover 50
        faces front
          from base+1000
          16 at 1200 to base+3000
      horizontal second
        cover 50
        faces front
          from base+1030
          16 at 1200 to base+3030
    pier P1 d height 4000 base 2000 x 1200 top 2000 x 1200
    """
  with_tool(() => {
    run = run_on(file)
    expect run.stdout.contains("Note: bars of second run into bars of first.")
    expect (run.exit_code, run.stdout.count("level 2048")) == (0, 2)
  })
}

test "bars from opposite faces get a note if they run into each other, but not if they touch"
    with scenarios {
  file = """
    design d
      horizontal a
        cover 50
        faces front
          from base+50
          16 at 900 to top-50
      horizontal b
        cover 50
        faces back
          from base+50
          16 at 900 to top-50
    pier P1 d height 1000 base 2000 x 132 top 2000 x 132
    pier P2 d height 1000 base 2000 x 131 top 2000 x 131
    """
  stdout = """
    Pier P1: design d, height 1000, base 2000 x 132, top 2000 x 132

    Bar list
    Bar  Rule  Place      Dia  Marks  Overlaps
      1  a     level 50    16  1
      2  a     level 950   16  1
      3  b     level 50    16  1
      4  b     level 950   16  1


    Pier P2: design d, height 1000, base 2000 x 131, top 2000 x 131
    Note: bars of b run into bars of a.

    Bar list
    Bar  Rule  Place      Dia  Marks  Overlaps
      1  a     level 50    16  1
      2  a     level 950   16  1
      3  b     level 50    16  1
      4  b     level 950   16  1

    """
  with_tool(() => { expect run_on(file) == CommandResult { stdout } })
}
