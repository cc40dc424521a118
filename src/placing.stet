// Places all the rules of a design in one pier.
import ./bars { Bar, Placed }
import ./designs { Design, Rule }
import ./fitting { Misfit }
import ./horizontals
import ./outline { Mistake }
import ./piers { Pier }
import ./units { Length }
import ./verticals

spec fn doubles(these: Placed, those: Placed) -> Bool {
  opaque
  any row in these.rows {
    any bar in row.bars {
      bar.is_on_boundary and any others in those.rows {
        any other in others.bars { bar.doubles(other) }
      }
    }
  }
}

// Returns the bars of each rule, in the design's order.
pub fn place(design: Design, pier: Pier, rounding: Length) -> List<Placed> {
  claim if succeeds {
    result.size == design.rules.size
      and every i, rule in design.rules { result[i].forbids_zones_of(rule, pier) }
  }

  claim if succeeds {
    every placed in result { placed.has_limits_of(pier) }
  }

  // No bar on a boundary of one rule doubles a bar of another.
  claim if succeeds {
    every i, these in result {
      every j, those in result { i == j or not doubles(these, those) }
    }
  }

  var placed = List<Placed>()
  for rule in design.rules {
    invariant every j, these in placed {
      every k, those in placed { j == k or not doubles(these, those) }
    }

    new = place_rule(rule, pier, rounding) catch Misfit(e) { fail mistake(rule, pier, e.reason) }

    // One chain can't double a bar, but zones that are split between two rules can. Which bar
    // should give way is the engineer's choice.
    for i, earlier in placed {
      invariant every j in 0..i { not doubles(placed[j], new) and not doubles(new, placed[j]) }

      if (doubled_bar(earlier, new) else doubled_bar(new, earlier)) is some(bar) {
        reason = "it doubles a bar of {design.rules[i].name}, at {bar.place.text()}"
        fail mistake(rule, pier, reason)
      }
    }

    placed.push(new)
  }

  placed
}

fn place_rule(rule: Rule, pier: Pier, rounding: Length) -> Placed {
  match rule.layout {
    :horizontal(layout) => horizontals.place(rule, layout, pier, rounding)
    :vertical(layout) => verticals.place(rule, layout, pier, rounding)
  }
}

fn mistake(rule: Rule, pier: Pier, reason: Str) -> Mistake {
  Mistake { line: rule.line, message: "{rule.name} doesn't fit pier {pier.name}: {reason}" }
}

// Returns a bar on a zone boundary of `these` that doubles any bar of `those`.
fn doubled_bar(these: Placed, those: Placed) -> Bar? {
  claim (result is not none) == doubles(these, those)

  for row in these.rows {
    for bar in row.bars {
      if bar.is_on_boundary
          and those.rows.any(others => others.bars.any(other => bar.doubles(other))) {
        return bar
      }
    }
  }

  none
}
