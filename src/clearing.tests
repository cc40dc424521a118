import ./clearing_model { Link }
import ./outline { Mistake }
import ./piers { Plan }
import ./pours { Pours }
import ./project
import ./random_sites { Site, cleared_site }
import ./schedule

fn pier_with(joints: [Int], clearance: Length? = 40, height: Length = 4000) -> Pier {
  plan = Plan { width: 2000, depth: 2000 }
  pours = Pours { joints: [0] + joints + [height], projection: 6500, clearance }
  Pier { name: "P", design: "D", height, base: plan, top: plan, pours }
}

test "a bar moves to the nearest clear level, or the higher of two" {
  expect [1951, 1952, 1953, 1999, 2000, 2047, 2048, 2049].map(
    level => clear_level(pier_with([2000]), 50, 16, level)
  ) == [1951, 1952, 1952, 1952, 2048, 2048, 2048, 2049]
}

test "half a millimetre of an odd diameter counts against the clearance" {
  expect [1947, 1948, 2052].map(level => clear_level(pier_with([2000]), 50, 25, level))
    == [1947, 1947, 2053]
}

test "a bar goes between two joints only if it's clear of both" {
  expect clear_level(pier_with([2000, 2096]), 50, 16, 2010) == 2048
  expect clear_level(pier_with([2000, 2095]), 50, 16, 2010) == 1952
}

test "no bar moves for the base, the top, or a joint with no clearance" {
  level = each(-1, 0, 1, 3999, 4000, 4001)
  expect clear_level(pier_with([2000]), 50, 16, level) == level
  expect clear_level(pier_with([2000], clearance: none), 50, 16, 2000) == 2000
}

test "a bar may move as far as its cover from the base or the top, and no farther" {
  expect clear_level(pier_with([106]), 50, 16, 100) == 58
  expect clear_level(pier_with([105]), 50, 16, 100) == 153
  expect clear_level(pier_with([3894]), 50, 16, 3900) == 3942
  expect clear_level(pier_with([3895]), 50, 16, 3900) == 3847
  expect clear_level(pier_with([500], 500, 1000), 50, 16, 500) fails Misfit { .. }
}

test "half a millimetre of an odd diameter counts against a moved bar's cover" {
  expect [116, 115].map(joint => clear_level(pier_with([joint]), 50, 25, 100)) == [63, 168]
  expect [3884, 3885].map(joint => clear_level(pier_with([joint]), 50, 25, 3900)) == [3937, 3832]
}

test "a bar that lacks its cover stays if it's clear, and otherwise moves only away from that end" {
  expect [0, 10, 3990, 4000].map(level => clear_level(pier_with([58, 3942]), 50, 16, level))
    == [0, 10, 3990, 4000]
  expect [11, 3989].map(level => clear_level(pier_with([58, 3942]), 50, 16, level)) == [106, 3894]

  // It needn't go far enough to gain its cover.
  expect [5, 3995].map(level => clear_level(pier_with([5, 3995], 1), 50, 16, level)) == [14, 3986]
}

test "a bar in the footing or the cap stays if it's clear, and otherwise moves into the pier" {
  expect [-38, -37, 4037, 4038].map(level => clear_level(pier_with([10, 3990]), 50, 16, level))
    == [-38, 58, 3942, 4038]
}

// Returns the links of a site's pier, without its vertical bars, or none if they don't fit.
pub fn links_of(site: Site) -> List<Link>? {
  var file = project.read(site.text())
  _ = file.designs["D"].rules.remove(0)
  compiled = schedule.compile(file) catch Mistake { message, .. } {
    expect message.starts_with("links doesn't fit pier P")
    return none
  }

  compiled.piers[0].bars.map(bar => {
    level = bar.place.text().trim_prefix("level ").to_int() else panic("a link has a level")
    Link { level, diameter: bar.diameter }
  })
}

pub fn links_before_moving(site: Site) -> List<Link> {
  links_of(Site { ..site, pours: none }) else panic("a site's rules have room")
}

test "links are moved, added and refused just as the model does it" {
  set_time_limit(120s)
  var outcomes = Map<Text, Int>()
  for seed in 0..2000 {
    site = cleared_site(seed)
    (plain, links) = (links_before_moving(site), links_of(site))
    expect (seed, links) == (seed, clearing_model.cleared_links(site, plain))
    outcomes.increment(match links {
      none => "refused"
      some(all) if all.size > plain.size => "added"
      some(all) => if all == plain { "same" } else { "moved" }
    })
  }

  expect ["refused", "added", "moved", "same"].all(outcome => outcomes[outcome] >= 100)
}
