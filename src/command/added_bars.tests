// Bars that are added to the gaps that moves leave.
import server/scenarios { CommandResult, run_command, write_file }
import ../main { example, run_on, with_tool }

test "the sample's link in a joint is moved, and the gap that it leaves gets a bar" with scenarios {
  with_tool(() => {
    pours = "design standard\n  pours 4500 projection 6500 clear 40"
    write_file("in", example.utf8_lossy().replace("design standard", pours))
    run = run_command("in --pier P3 --list bars")
    expect not run.stdout.contains("Note")
    links = run.stdout.lines().filter(line => line.contains("  links  "))
    levels = links.filter_map(line => line.words().get(3)?.to_int())
    expect levels.filter(level => 13_000 < level < 14_000) == [13_202, 13_375, 13_548, 13_797]
  })
}

test "an added bar takes the higher of two levels beside the middle of its gap" with scenarios {
  file = """
    design d
      pours 4500 projection 6500 clear 40
      horizontal a
        cover 50
        faces front
          from base
          16 at 1000 to top
    pier P d height 3000 base 2000 x 1200 top 2000 x 1200
      joints base+1001
    """
  stdout = """
    Pier P: design d, height 3000, base 2000 x 1200, top 2000 x 1200

    Bar list
    Bar  Rule  Place       Dia  Marks  Pours    Overlaps
      1  a     level 0      16  1      footing
      2  a     level 953    16  1      1
      3  a     level 1477   16  1      2
      4  a     level 2000   16  1      2
      5  a     level 3000   16  1      2

    """
  with_tool(() => { expect run_on(file) == CommandResult { stdout } })
}

test "an added bar that's less than a diameter from the next is kept, with a note" with scenarios {
  file = """
    design d
      pours 4500 projection 6500 clear 50
      horizontal a
        cover 50
        faces front
          from base+4262
          25 at 150 to base+4412
          25 at 150 to base+4712
    design e
      pours 4500 projection 6500 clear 50
      horizontal a
        cover 50
        faces front
          from base+4237
          25 at 150 to base+4387
          25 at 150 to base+4687
    pier P1 d height 6100 base 2000 x 1200 top 2000 x 1200
    pier P2 e height 6100 base 2000 x 1200 top 2000 x 1200
    pier P3 e height 6100 base 2000 x 1200 top 2000 x 1200
      joints base+4499
    """
  stdout = """
    Pier P1: design d, height 6100, base 2000 x 1200, top 2000 x 1200
    Note: bars of a at levels 4412 and 4437 leave too little room for concrete.

    Bar list
    Bar  Rule  Place       Dia  Marks  Pours  Overlaps
      1  a     level 4262   25  1      1
      2  a     level 4412   25  1      1
      3  a     level 4437   25  1      1
      4  a     level 4563   25  1      2
      5  a     level 4712   25  1      2


    Pier P2: design e, height 6100, base 2000 x 1200, top 2000 x 1200

    Bar list
    Bar  Rule  Place       Dia  Marks  Pours  Overlaps
      1  a     level 4237   25  1      1
      2  a     level 4387   25  1      1
      3  a     level 4437   25  1      1
      4  a     level 4563   25  1      2
      5  a     level 4687   25  1      2


    Pier P3: design e, height 6100, base 2000 x 1200, top 2000 x 1200
    Note: bars of a at levels 4387 and 4436 leave too little room for concrete.

    Bar list
    Bar  Rule  Place       Dia  Marks  Pours  Overlaps
      1  a     level 4237   25  1      1
      2  a     level 4387   25  1      1
      3  a     level 4436   25  1      1
      4  a     level 4562   25  1      2
      5  a     level 4687   25  1      2

    """
  with_tool(() => { expect run_on(file) == CommandResult { stdout } })
}
