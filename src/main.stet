// barlist FILE
//
// Exits with 1 if a bar is unresolved, with 2 if the command line or the file is wrong, and with 3
// if output was lost.
import cli
import io
import system
import ./deliveries { Delivery }
import ./lists
import ./outline { Mistake }
import ./project
import ./schedule { PierSchedule }

// Expands the spacing rules of concrete piers into bar, cutting and bending lists.
data Options {
  file: cli.File,
  piers: List<Text> = [],        // print only this pier
  kinds: List<lists.Kind> = [],  // print only this list
  pour: Text?,                   // print only this pour's delivery
}

Options is cli.Cli {
  file as "FILE", piers as "--pier NAME", kinds as "--list", pour as "--pour NAME"
}

type Failure = bad_input(Text) | lost_output(Text)

// Returns how many of the bars that it printed are unresolved.
fn run(options: Options) -> Int {
  text = io.read_text(options.file.path()) catch e { fail Failure.bad_input("{e}") }

  // Every pier is compiled, so that a mark doesn't depend on which ones are printed.
  compiled = schedule.compile(project.read(text)) catch Mistake { line, message } {
    place = if line is some(number) { ":{number}" } else { "" }
    fail Failure.bad_input("{options.file.text()}{place}: {message}")
  }

  chosen = choose_piers(compiled.piers, options.piers)
  delivery_by_pier = chosen.map(pier => choose_delivery(pier, options.pour))
  kinds: [lists.Kind] = if options.kinds.is_empty() { lists.Kind.all } else { options.kinds }
  io.with_stdout(add => {
    for index, pier in chosen {
      if index > 0 { add("\n\n") }
      add(lists.write(pier, compiled.marks, kinds, delivery_by_pier[index]))
    }
  }) catch e {
    fail Failure.lost_output("the output is incomplete: {e.text()}")
  }

  chosen.sum(pier => pier.unresolved_count())
}

fn choose_piers(all: [PierSchedule], names: [Text]) -> List<PierSchedule> {
  for name in names {
    if not all.any(each => each.pier.name == name) {
      fail Failure.bad_input("there's no pier {name}")
    }
  }

  all.filter(each => names.is_empty() or names.has(each.pier.name))
}

fn choose_delivery(chosen: PierSchedule, pour: Text?) -> Delivery? {
  name = try pour
  delivery = deliveries.find(chosen, name)
    else fail Failure.bad_input("pier {chosen.pier.name} has no pour {name}")
  delivery
}

// Prints the message on standard error, with any control characters escaped, and returns the code.
fn report(exit_code: u8, message: Str) -> u8 {
  io.report(exit_code, "barlist: {system.unquoted_line(message)}")
}

fn main() -> u8 {
  options = cli.read<Options>("barlist", reject_repeats: true) catch e { return cli.report(e) }
  unresolved = run(options) catch failure {
    return match failure {
      :bad_input(message) => report(2, message)
      :lost_output(message) => report(3, message)
    }
  }

  if unresolved > 0 {
    report(1, "{unresolved.with_noun("bar is", "bars are")} unresolved")
  } else {
    0
  }
}
