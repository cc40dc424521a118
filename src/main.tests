// These tests run the real main on a simulated machine. Here are the helpers, and the tests of exit
// codes. The tests of each other subject have a file in command/.
import server/scenarios { CommandResult, run_command, start_command, write_file }
import ./samples { project_text }

pub const example: [u8] = embed "../examples/viaduct.txt"

pub const main_and_links = """
  vertical main
    cover 84
    levels base-1000 to top
    start-hook 90 600 out
    faces front
      from start
      32 at 2000 to end
  horizontal links
    cover 50
    start-hook 135 160 in
    faces front right back left
      from base+100
      16 at 14000 to top-100
  """

pub const wide_pier = "height 14000 base 4100 x 2600 top 4100 x 2600"

// Starts a machine with the sample in the file "viaduct", and those two rules in the file "in".
pub fn with_tool(scene: fn()) {
  scenarios.run(main, autostart: false, files: [("viaduct", example)], () => {
    write_file("in", project_text(main_and_links, wide_pier))
    scene()
  })
}

// Runs the tool on these lines. The figures for the steel follow them, so a line's number in a
// refusal is its number here.
pub fn run_on(
  lines: Str,
  options: Str = "--list bars",
  stock: Int = 12_000,
  hook_radius: Int = 32,
) -> CommandResult {
  figures = """
    stock {stock}
    stagger 450
    diameter 6 overlap 300
    diameter 16 overlap 800
      bend 90 radius 32 allowance -33
      bend 135 radius {hook_radius} allowance -2
    diameter 25 overlap 1250
      bend 90 radius 88 allowance -68
    diameter 32 overlap 1600
      bend 90 radius 112 allowance -87
    diameter 40 overlap 2000
    """
  write_file("in", "{lines}\n{figures}\n")
  run_command("in {options}")
}

pub fn refusal(message: Str) -> CommandResult {
  CommandResult { exit_code: 2, stderr: "barlist: {message}\n" }
}

test "the exit code counts the unresolved bars of just the piers that are printed" with scenarios {
  with_tool(() => {
    small = "height 9000 base 2000 x 2000 top 2000 x 2000"
    first = project_text("no-overlaps top-500 to top\n{main_and_links}", small)
    write_file("in", "{first}\npier P2 D {wide_pier}\npier P3 D {wide_pier}")
    (arguments, exit_code, stderr) = each(
      ("in", 1, "barlist: 2 bars are unresolved\n"),
      ("in --pier P1", 0, ""),
      ("in --pier P1 --pier P3", 1, "barlist: 1 bar is unresolved\n"),
    )
    run = run_command(arguments)
    expect (run.exit_code, run.stderr) == (exit_code, stderr)
  })
}

test "bad input prints no lists" with scenarios {
  with_tool(() => {
    expect run_command("x") == refusal("\"x\": no such file or folder")
    expect run_command("in --pier P9") == refusal("there's no pier P9")
    write_file(
      "in",
      "{project_text(main_and_links, wide_pier)}\npier P2 D height 150 base 900 x 900 top 900 x 900",
    )
    expect run_command("in")
      == refusal("in:16: links doesn't fit pier P2: its zones leave no room for its bars")
    write_file("in", "")
    expect run_command("in") == refusal("in: 'stock' is missing")
  })
}

test "a reader that goes away ends the tool with 141" with scenarios {
  with_tool(() => {
    process = start_command("in")
    process.close_output()
    expect process.wait_for_exit(1m) == 141
  })
}
