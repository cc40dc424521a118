// Zones that a short pier merges or cuts short.
import server/scenarios { CommandResult, run_command, write_file }
import ../main { run_on, with_tool }
import ../samples { project_text }

test "merged zones are noted" with scenarios {
  with_tool(() => {
    expect run_command("viaduct --pier P1").stdout.contains("Note: zones of links meet or cross")
    expect not run_command("viaduct --pier P2").stdout.contains("Note")
  })
}

test "a zone that a short pier cuts short is noted" with scenarios {
  with_tool(() => {
    zones = "from base+50\n  16 at 150 to base+2500\n  16 at 300 to top-1500"
    rule = "horizontal hinge\n cover 50\n faces front\n  {zones}"
    (height, is_cut_short) = each((2800, true), (3999, true), (4000, false))
    write_file("in", project_text(rule, "height {height} base 2000 x 2000 top 2000 x 2000"))
    note = "Note: a zone of hinge reaches past where its bars end, and has none there.\n"
    expect run_command("in").stdout.contains(note) == is_cut_short
  })
}

test "each pier has its own notes on zones, by rule and with a merge before a zone that's cut short"
    with scenarios {
  file = """
    design d
      horizontal a
        cover 50
        faces front
          from base+50
          16 at 300 to base+1000
          16 at 600 to top-1000
          16 at 400 to top-50
      horizontal b
        cover 50
        faces back
          from base+50
          25 at 300 to base+1200
          16 at 600 to top-1000
    pier P1 d height 1900 base 2000 x 1200 top 2000 x 1200
    pier P2 d height 2800 base 2000 x 1200 top 2000 x 1200
    """
  stdout = """
    Pier P1: design d, height 1900, base 2000 x 1200, top 2000 x 1200
    Note: zones of a meet or cross here, and were merged at the closest spacing.
    Note: zones of b meet or cross here, and were merged at the closest spacing.
    Note: a zone of b reaches past where its bars end, and has none there.

    Bar list
    Bar  Rule  Place       Dia  Marks  Overlaps
      1  a     level 50     16  1
      2  a     level 350    16  1
      3  a     level 650    16  1
      4  a     level 950    16  1
      5  a     level 1250   16  1
      6  a     level 1550   16  1
      7  a     level 1850   16  1
      8  b     level 50     25  2
      9  b     level 333    25  2
     10  b     level 616    25  2
     11  b     level 900    25  2


    Pier P2: design d, height 2800, base 2000 x 1200, top 2000 x 1200

    Bar list
    Bar  Rule  Place       Dia  Marks  Overlaps
      1  a     level 50     16  1
      2  a     level 287    16  1
      3  a     level 525    16  1
      4  a     level 762    16  1
      5  a     level 1000   16  1
      6  a     level 1400   16  1
      7  a     level 1800   16  1
      8  a     level 2116   16  1
      9  a     level 2433   16  1
     10  a     level 2750   16  1
     11  b     level 50     25  2
     12  b     level 337    25  2
     13  b     level 625    25  2
     14  b     level 912    25  2
     15  b     level 1200   25  2
     16  b     level 1800   16  1

    """
  with_tool(() => { expect run_on(file) == CommandResult { stdout } })
}
