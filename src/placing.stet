// Places all the rules of a design in one pier.
import ./bars { Bar, Misfit, Placed }
import ./designs { Design, Rule }
import ./horizontals
import ./outline { Mistake }
import ./piers { Pier }
import ./units { Length }
import ./verticals

// Returns the bars of each rule, in the design's order.
pub fn place(design: Design, pier: Pier, rounding: Length) -> List<Placed> {
  claim if succeeds {
    result.size == design.rules.size
      and every i, rule in design.rules { result[i].forbids_zones_of(rule, pier) }
  }

  var placed = List<Placed>()
  for rule in design.rules {
    new = place_rule(rule, pier, rounding) catch Misfit(e) { fail mistake(rule, pier, e.reason) }

    // One chain can't double a bar, but zones that are split between two rules can. Which bar
    // should give way is the engineer's choice.
    for i, earlier in placed {
      if (doubled_bar(earlier, new) else doubled_bar(new, earlier)) is some(bar) {
        reason = "it doubles a bar of {design.rules[i].name}, at {bar.place.text()}"
        fail mistake(rule, pier, reason)
      }
    }

    placed.push(new)
  }

  placed
}

fn place_rule(rule: Rule, pier: Pier, rounding: Length) -> Placed {
  match rule.layout {
    :horizontal(layout) => horizontals.place(rule, layout, pier, rounding)
    :vertical(layout) => verticals.place(rule, layout, pier, rounding)
  }
}

fn mistake(rule: Rule, pier: Pier, reason: Str) -> Mistake {
  Mistake { line: rule.line, message: "{rule.name} doesn't fit pier {pier.name}: {reason}" }
}

// Returns a bar on a zone boundary of `these` that runs into any bar of `those`.
fn doubled_bar(these: Placed, those: Placed) -> Bar? {
  for row in these.rows {
    for bar in row.bars {
      if bar.is_on_boundary
          and those.rows.any(others => others.bars.any(other => bar.runs_into(other))) {
        return bar
      }
    }
  }

  none
}
