// The cover of horizontal bars: from the opposite face, and from the top and the base after a move.
import server/scenarios { CommandResult, run_command, write_file }
import ../main { example, refusal, run_on, with_tool }

test "a bar on one face isn't listed in the air behind the pier" with scenarios {
  file = """
    design d
      horizontal a
        cover 700
        faces front
          from base+50
          16 at 1000 to top-50
    pier P d height 3000 base 4000 x 600 top 4000 x 600
    """
  with_tool(() => {
    expect run_on(file, "") == refusal(
      "in:2: a doesn't fit pier P: its bar at level 50 lacks its cover from the back face"
    )
  })
}

test "a bar needs its cover from the opposite face, square to the slope" with scenarios {
  file = """
    design d
      horizontal a
        cover 50
        faces front
          from base
          16 at 1000 to top
    pier P d height 2000 base 2000 x 1200 top 2000 x 120
    """
  stdout = """
    Pier P: design d, height 2000, base 2000 x 1200, top 2000 x 120

    Bar list
    Bar  Rule  Place       Dia  Marks  Overlaps
      1  a     level 0      16  1
      2  a     level 1000   16  1
      3  a     level 2000   16  1

    """
  with_tool(() => {
    expect run_on(file) == CommandResult { stdout }
    expect run_on(file.replace("top 2000 x 120", "top 2000 x 119"), "") == refusal(
      "in:2: a doesn't fit pier P: its bar at level 2000 lacks its cover from the back face"
    )
  })
}

test "a bar moves down if moving up would pass the top" with scenarios {
  file = """
    round 5
    design d
      pours 3040 projection 6500 clear 40
      horizontal bars
        cover 50
        faces front
          from base+50
          16 at 1200 to top+980
    pier P1 d height 3070 base 2000 x 1200 top 2000 x 1200
    """
  stdout = """
    Pier P1: design d, height 3070, base 2000 x 1200, top 2000 x 1200

    Bar list
    Bar  Rule  Place       Dia  Marks  Pours  Overlaps
      1  bars  level 50     16  1      1
      2  bars  level 1050   16  1      1
      3  bars  level 2050   16  1      1
      4  bars  level 2992   16  1      1
      5  bars  level 4050   16  1      cap

    Pour list
    Pour     From    To  Pieces    Kg  Marks
    footing     -     0       0   0.0
    1           0  3040       4  12.0  1
    2        3040  3070       0   0.0
    cap      3070     -       1   3.0  1

    """
  with_tool(() => {
    expect run_on(file, "--list bars --list pours") == CommandResult { stdout }
  })
}

test "the sample's top link moves down, and not out of the concrete" with scenarios {
  with_tool(() => {
    pours = "design standard\n  pours 4500 projection 6500 clear 40"
    file = example.utf8_lossy().replace("design standard", pours)
    write_file("in", file.replace("height 14500", "height 13550"))
    run = run_command("in --pier P2 --list bars")
    top_link = run.stdout.lines().last_where(line => line.contains("  links  "))
    expect top_link?.contains("level 13452") == true
  })
}

test "a bar that moves down to keep its cover is cut for its new level" with scenarios {
  file = """
    design d
      pours 4500 projection 6500 clear 40
      horizontal a
        cover 50
        faces front
          from top-350
          16 at 300 to top-50
    pier P d height 4550 base 2000 x 1200 top 1545 x 1200
    """
  stdout = """
    Pier P: design d, height 4550, base 2000 x 1200, top 1545 x 1200

    Bar list
    Bar  Rule  Place       Dia  Marks  Pours  Overlaps
      1  a     level 4200   16  1      1
      2  a     level 4452   16  2      1

    Bending list
    Mark  Dia  Pieces   Cut  Radius  Legs and bends
       1   16       1  1480       -  straight
       2   16       1  1454       -  straight

    """
  with_tool(() => {
    expect run_on(file, "--list bars --list bending") == CommandResult { stdout }
  })
}

test "a bar may move to exactly its cover from the top or the base, and no nearer" with scenarios {
  file = """
    design d
      pours 4500 projection 6500 clear 40
      horizontal a
        cover 50
        faces front
          from base+100
          16 at 6000 to top-100
    pier P1 d height 4606 base 2000 x 1200 top 2000 x 1200
    pier P2 d height 4605 base 2000 x 1200 top 2000 x 1200
    pier P3 d height 3000 base 2000 x 1200 top 2000 x 1200
      joints base+106
    pier P4 d height 3000 base 2000 x 1200 top 2000 x 1200
      joints base+105
    """
  stdout = """
    Pier P1: design d, height 4606, base 2000 x 1200, top 2000 x 1200

    Bar list
    Bar  Rule  Place       Dia  Marks  Pours  Overlaps
      1  a     level 100    16  1      1
      2  a     level 4548   16  1      2


    Pier P2: design d, height 4605, base 2000 x 1200, top 2000 x 1200

    Bar list
    Bar  Rule  Place       Dia  Marks  Pours  Overlaps
      1  a     level 100    16  1      1
      2  a     level 4452   16  1      1


    Pier P3: design d, height 3000, base 2000 x 1200, top 2000 x 1200

    Bar list
    Bar  Rule  Place       Dia  Marks  Pours  Overlaps
      1  a     level 58     16  1      1
      2  a     level 2900   16  1      2


    Pier P4: design d, height 3000, base 2000 x 1200, top 2000 x 1200

    Bar list
    Bar  Rule  Place       Dia  Marks  Pours  Overlaps
      1  a     level 153    16  1      2
      2  a     level 2900   16  1      2

    """
  with_tool(() => { expect run_on(file) == CommandResult { stdout } })
}

test "a bar that would lose its cover whichever way it moved is refused" with scenarios {
  file = """
    design d
      pours 4500 projection 6500 clear 40
      horizontal a
        cover 50
        faces front
          from middle
          16 at 300 to middle
    pier P d height 200 base 2000 x 1200 top 2000 x 1200
      joints middle
    """
  with_tool(() => {
    expect run_on(file, "") == refusal(
      "in:3: a doesn't fit pier P: its bar at level 100 has no level that's clear of the joints and keeps its cover"
    )
  })
}
