// Finds links that are far apart along the chain, but close in space.

part of chains

pub data Clearance {
  // Two links clash if any point of one is nearer than this to any point of the other. For a wire,
  // it's the diameter.
  gap: F64,
  // Only links with at least this many links between them, by the shortest way, can clash. With 1,
  // that's any two that don't share a node. Use more if the links are shorter than the gap.
  links_between: Int,
}

// The two links are as `links` gives them, and in that order.
pub data Clash { first: Link, second: Link, distance: F64 }

// Returns every clash in the chain, closest first.
pub fn Chain.clashes(self, clearance: Clearance) -> List<Clash> fails Problem {
  claim succeeds == clearance.is_valid()
  claim if succeeds { @are_clashes(result, clearance) and is_closest_first(result) }

  clearance.check()
  all = List.filled_by(@links().size, index => index)
  closest_first(@clashes_between(all, all, clearance, (a, b) => a < b))
}

// Returns the clashes whose links aren't both on the same side of a hinge. An edit there can't
// change the distance between any others.
fn Chain.clashes_across(self, far: Int, clearance: Clearance) -> List<Clash> {
  proved require clearance.is_valid()
  claim @are_clashes(result, clearance) and is_closest_first(result)

  is_beyond = @skeleton.branch(far)
  var rooted = List<Int>(), hinge = List<Int>(), beyond = List<Int>()
  for index, (a, b) in @links() {
    invariant are_positions(rooted, index)
      and are_positions(beyond, index)
      and are_positions(hinge, index)

    match (is_beyond[a], is_beyond[b]) {
      (false, false) => rooted.push(index)
      (true, true) => beyond.push(index)
      else => hinge.push(index)
    }
  }

  (more, fewer) = if rooted.size > beyond.size { (rooted, beyond) } else { (beyond, rooted) }
  closest_first(
    @clashes_between(more, fewer + hinge, clearance, (_, _) => true)
      + @clashes_between(fewer, hinge, clearance, (_, _) => true)
  )
}

fn Clearance.check(self) {
  if not (@gap >= 0.0 and @links_between >= 1) { fail Problem.bad_clearance }
}

// Searches the pairs of a probe and a target for which `is_wanted` is true. All of these are
// positions in `links`. The targets are put in a tree, so they should be the shorter list.
fn Chain.clashes_between(
  self,
  probes: [Int],
  targets: [Int],
  clearance: Clearance,
  is_wanted: fn(Int, Int) -> Bool,
) -> List<Clash> {
  proved require clearance.is_valid() and are_positions(probes, @links().size)
  proved require every target in targets { 0 <= target < @links().size }
  claim @are_clashes(result, clearance)

  links = @links()
  tree = bvh.new(targets.map(target => @box(links[target])))
  var clashes = List<Clash>(), hits = List<Int>(), next_to = List.filled(@points.size, -1)
  for at, probe in probes {
    invariant @are_clashes(clashes, clearance) and next_to.size == @points.size
    invariant every mark in next_to { mark == -1 or probes[..at].has(mark) }

    tree.query_box(@box(links[probe]).expand(clearance.gap), edit hits)
    if hits.is_empty() { continue }

    @skeleton.mark_around(links[probe], clearance.links_between, edit next_to, probe)
    for hit in hits {
      invariant @are_clashes(clashes, clearance)

      target = targets[hit]
      proof distance_is_mutual(links, links[probe], links[target], clearance.links_between)
      (a, b) = links[target]
      if not is_wanted(probe, target) or next_to[a] == probe or next_to[b] == probe { continue }

      (first, second) = (links[min(probe, target)], links[max(probe, target)])
      distance = @distance(first, second)
      if distance < clearance.gap { clashes.push(Clash { first, second, distance }) }
    }
  }

  clashes
}

fn closest_first(clashes: [Clash]) -> List<Clash> {
  claim is_permutation(result, clashes)
  claim if every clash in clashes { not clash.distance.is_nan() } { is_closest_first(result) }

  clashes.sorted_by(clash => (clash.distance, clash.first, clash.second))
}

fn Chain.distance(self, first: Link, second: Link) -> F64 {
  @segment(first).distance_to(@segment(second))
}

fn Chain.segment(self, link: Link) -> Segment {
  Segment { start: @points[link.0], end: @points[link.1] }
}

fn Chain.box(self, link: Link) -> Bounds<F64> {
  Bounds.from_points([@points[link.0], @points[link.1]])
}

// The claims are written in terms of these definitions, which are never compiled.

pub spec fn Clearance.is_valid(self) -> Bool { @gap >= 0.0 and @links_between >= 1 }

// Whether each names two links of the chain that are distant along it, and a distance between them
// that's less than the gap.
pub spec fn Chain.are_clashes(self, clashes: [Clash], clearance: Clearance) -> Bool {
  every clash in clashes {
    @links().has(clash.first)
      and @links().has(clash.second)
      and are_distant(@links(), clash.first, clash.second, clearance.links_between)
      and identical(clash.distance, @distance(clash.first, clash.second))
      and clash.distance < clearance.gap
  }
}

pub spec fn is_closest_first(clashes: [Clash]) -> Bool {
  every i in 1..clashes.size { clashes[i - 1].distance <= clashes[i].distance }
}

// Whether these are different positions in a list of this size.
spec fn are_positions(positions: [Int], size: Int) -> Bool {
  positions.all_distinct(at => at) and every at in positions { 0 <= at < size }
}
