// Finds links that are far apart along the chain, but close in space.

part of chains

pub data Clearance {
  // Two links clash if any point of one is nearer than this to any point of the other. For a wire,
  // it's the diameter.
  gap: F64,
  // Only links with at least this many links between them, by the shortest way, can clash. With 1,
  // that's any two that don't share a node. Use more if the links are shorter than the gap.
  links_between: Int,
}

// The two links are as `links` gives them, and in that order.
pub data Clash { first: Link, second: Link, distance: F64 }

// Returns every clash in the chain, closest first.
pub fn Chain.clashes(self, clearance: Clearance) -> List<Clash> fails Problem {
  clearance.check()
  all = List.filled_by(@links().size, index => index)
  closest_first(@clashes_between(all, all, clearance, (a, b) => a < b))
}

// Returns the clashes whose links aren't both on the same side of a hinge. An edit there can't
// change the distance between any others.
fn Chain.clashes_across(self, far: Int, clearance: Clearance) -> List<Clash> {
  is_beyond = @skeleton.branch(far)
  var rooted = List<Int>(), hinge = List<Int>(), beyond = List<Int>()
  for index, (a, b) in @links() {
    match (is_beyond[a], is_beyond[b]) {
      (false, false) => rooted.push(index)
      (true, true) => beyond.push(index)
      else => hinge.push(index)
    }
  }

  (more, fewer) = if rooted.size > beyond.size { (rooted, beyond) } else { (beyond, rooted) }
  closest_first(
    @clashes_between(more, fewer + hinge, clearance, (_, _) => true)
      + @clashes_between(fewer, hinge, clearance, (_, _) => true)
  )
}

fn Clearance.check(self) {
  if not (@gap >= 0.0 and @links_between >= 1) { fail Problem.bad_clearance }
}

// Searches the pairs of a probe and a target for which `is_wanted` is true. All of these are
// positions in `links`. The targets are put in a tree, so they should be the shorter list.
fn Chain.clashes_between(
  self,
  probes: [Int],
  targets: [Int],
  clearance: Clearance,
  is_wanted: fn(Int, Int) -> Bool,
) -> List<Clash> {
  links = @links()
  tree = bvh.new(targets.map(target => @box(links[target])))
  var clashes = List<Clash>(), hits = List<Int>(), next_to = List.filled(@points.size, -1)
  for probe in probes {
    tree.query_box(@box(links[probe]).expand(clearance.gap), edit hits)
    if hits.is_empty() { continue }

    @skeleton.mark_around(links[probe], clearance.links_between, edit next_to, probe)
    for hit in hits {
      target = targets[hit]
      (a, b) = links[target]
      if not is_wanted(probe, target) or next_to[a] == probe or next_to[b] == probe { continue }

      (first, second) = (links[min(probe, target)], links[max(probe, target)])
      distance = @segment(first).distance_to(@segment(second))
      if distance < clearance.gap { clashes.push(Clash { first, second, distance }) }
    }
  }

  clashes
}

fn closest_first(clashes: [Clash]) -> List<Clash> {
  clashes.sorted_by(clash => (clash.distance, clash.first, clash.second))
}

fn Chain.segment(self, link: Link) -> Segment {
  Segment { start: @points[link.0], end: @points[link.1] }
}

fn Chain.box(self, link: Link) -> Bounds<F64> {
  Bounds.from_points([@points[link.0], @points[link.1]])
}

// The claims are written in terms of these definitions, which are never compiled.

pub spec fn Clearance.is_valid(self) -> Bool { @gap >= 0.0 and @links_between >= 1 }
