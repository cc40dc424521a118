// A slow model of how horizontal bars keep clear of the joints, as README.md and NOTES.md say. It
// tries every millimetre, and uses none of the program's code.
import ./random_sites { Chain, Site, Spot }

pub data Link { level: Int, diameter: Int }

pub fn is_clear(site: Site, link: Link) -> Bool {
  pours = site.pours else return true
  clearance = pours.clearance else return true
  (underside, upside) = (2 * link.level - link.diameter, 2 * link.level + link.diameter)
  joints = pours.joints(site.pier.height)
  joints[1..joints.size - 1].all(joint => {
    upside <= 2 * (joint - clearance) or underside >= 2 * (joint + clearance)
  })
}

// Returns a link at the clear and allowed level that's nearest `target`, or the higher of two.
fn nearest(
  site: Site,
  diameter: Int,
  target: F64,
  lowest: Int,
  highest: Int,
  is_allowed: fn(Int) -> Bool,
) -> Link? {
  var best: Link? = none
  for level in lowest..highest + 1 {
    if best is some(found) and F64(level) - target > (F64(found.level) - target).abs() { break }
    if is_allowed(level) and is_clear(site, Link { level, diameter }) {
      best = Link { level, diameter }
    }
  }

  best
}

fn moved(site: Site, link: Link) -> Link? {
  if is_clear(site, link) { return link }
  nearest(site, link.diameter, F64(link.level), 0, site.pier.height, level => {
    (underside, upside) = (2 * level - link.diameter, 2 * level + link.diameter)
    concrete = if level > link.level { 2 * site.pier.height - upside } else { underside }
    concrete >= 2 * site.links.cover
  })
}

fn edges_of(site: Site) -> List<Int> { site.up.spots.map(spot => spot.on(site.pier.height)) }

fn closest(site: Site, from: Int, to: Int) -> Int {
  site.up.zones[from..to].map(zone => zone.spacing).min() else panic("there's a zone")
}

fn is_kept(site: Site, index: Int) -> Bool {
  (edges, count) = (edges_of(site), site.up.zones.size)
  has_room = List.filled_by(count, z => {
    holds_bars(site, edges[z + 1] - edges[z], site.up.zones[z].spacing)
  })

  distances = edges[..index].map(edge => edges[index] - edge)
    + edges[index + 1..].map(edge => edge - edges[index])
  index == 0
    or index == count
    or not has_room.has(false)
    or distances.all(distance => holds_bars(site, distance, closest(site, 0, count)))
}

fn holds_bars(site: Site, length: Int, spacing: Int) -> Bool {
  length >= site.up.thickest() * max(2, length.ceil_div(spacing))
}

// Returns the site's chain with each boundary where its bar has gone, and merged zones at their
// closest spacing. `plain` has the links that there would be with no clearance.
pub fn moved_chain(site: Site, plain: [Link]) -> Chain {
  var chain = site.up
  for i, edge in edges_of(site) {
    link = plain.first_where(link => link.level == edge) else continue
    chain.spots[i] = Spot { halves: 0, distance: moved(site, link)?.level else panic("it moved") }
  }

  for z, _ in site.up.zones {
    var from = z, to = z + 1
    while not is_kept(site, from) { from -= 1 }
    while not is_kept(site, to) { to += 1 }
    chain.zones[z].spacing = closest(site, from, to)
  }

  chain
}

// Returns the links to add between two, or none if there's no room for them.
fn added(site: Site, chain: Chain, below: Link, above: Link) -> List<Link>? {
  var diameter = 0, is_too_wide = false
  for z, zone in chain.zones {
    (start, end) = (chain.spots[z].on(site.pier.height), chain.spots[z + 1].on(site.pier.height))
    if start > end or end <= below.level or above.level <= start { continue }
    diameter = max(diameter, zone.diameter)
    if above.level - below.level > zone.spacing { is_too_wide = true }
  }

  if not is_too_wide and below.diameter >= diameter and above.diameter >= diameter { return [] }
  (lowest, highest) = (below.level + site.up.thickest(), above.level - site.up.thickest())
  middle = F64(below.level + above.level) / 2.0
  link = try nearest(site, diameter, middle, lowest, highest, _ => true)
  (try added(site, chain, below, link)) + [link] + (try added(site, chain, link, above))
}

// Returns the site's links, or none if it should be refused.
pub fn cleared_links(site: Site, plain: [Link]) -> List<Link>? {
  given = plain.filter_map(link => moved(site, link))
  if given.size < plain.size { return none }

  chain = moved_chain(site, plain)
  var links = List<Link>()
  for i, link in given {
    for z, zone in chain.zones {
      is_inside =
        chain.spots[z].on(site.pier.height) <= link.level <= chain.spots[z + 1].on(site.pier.height)
      if is_inside and link.diameter < zone.diameter { return none }
    }

    if i > 0 {
      if link.level < given[i - 1].level + site.up.thickest() { return none }
      links += try added(site, chain, given[i - 1], link)
    }

    links.push(link)
  }

  links
}
