// Places all the rules of a design in one pier.
import ./bars { Placed }
import ./clashes { doubled_bar, doubles }
import ./designs { Design, Rule }
import ./fitting { Misfit }
import ./horizontals
import ./outline { Mistake }
import ./piers { Pier }
import ./units { Length }
import ./verticals

// Returns the bars of each rule, in the design's order.
pub fn place(design: Design, pier: Pier, rounding: Length) -> List<Placed> {
  claim if succeeds {
    result.size == design.rules.size
      and every i, rule in design.rules { result[i].forbids_zones_of(rule, pier) }
  }

  claim if succeeds {
    every placed in result { placed.has_limits_of(pier) }
  }

  // No bar on a boundary of one rule doubles a bar of another.
  claim if succeeds {
    every i, these in result {
      every j, those in result { i == j or not doubles(these, those) }
    }
  }

  var placed = List<Placed>()
  for rule in design.rules {
    invariant every j, these in placed {
      every k, those in placed { j == k or not doubles(these, those) }
    }

    new = place_rule(rule, pier, rounding) catch Misfit(e) { fail mistake(rule, pier, e.reason) }

    for i, earlier in placed {
      invariant every j in 0..i { not doubles(placed[j], new) and not doubles(new, placed[j]) }

      if (doubled_bar(earlier, new) else doubled_bar(new, earlier)) is some(bar) {
        reason = "it doubles a bar of {design.rules[i].name}, at {bar.place.text()}"
        fail mistake(rule, pier, reason)
      }
    }

    placed.push(new)
  }

  placed
}

fn place_rule(rule: Rule, pier: Pier, rounding: Length) -> Placed {
  match rule.layout {
    :horizontal(layout) => horizontals.place(rule, layout, pier, rounding)
    :vertical(layout) => verticals.place(rule, layout, pier, rounding)
  }
}

fn mistake(rule: Rule, pier: Pier, reason: Str) -> Mistake {
  Mistake { line: rule.line, message: "{rule.name} doesn't fit pier {pier.name}: {reason}" }
}
