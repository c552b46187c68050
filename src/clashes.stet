// Finds links that are far apart along the chain, but close in space.

part of chains

// A pair has to be inside the gap by this share of it, or rounding would decide whether links that
// are exactly the gap apart clash.
const gap_tolerance = 1e-8

pub data Clearance {
  // Two links clash if any point of one is nearer than this to any point of the other, by more than
  // 1e-8 of it. For a wire, it's the diameter.
  gap: F64,
  // Only links with at least this many links between them, by the shortest way, can clash. With 1,
  // that's any two that don't share a node. Use more if the links are shorter than the gap.
  links_between: Int,
}

// The two links are as `links` gives them, and in that order.
pub data Clash { first: Link, second: Link, distance: F64 }

// Returns every clash in the chain, closest first.
pub fn Chain.clashes(self, clearance: Clearance) -> List<Clash> fails Problem {
  claim never panics except ["deep recursion"]  // The tree of boxes is built by recursion.
  claim succeeds == clearance.is_valid()
  claim if succeeds { @are_clashes(result, clearance) and is_closest_first(result) }
  claim if succeeds {
    every j, second in @links() {
      every first in @links()[..j] {
        if @is_too_close(first, second, clearance) { has_clash(result, first, second) }
      }
    }
  }

  clearance.check()
  all = List.filled_by(@links().size, index => index)
  closest_first(@clashes_between(all, all, clearance, (a, b) => a < b))
}

// Returns the clashes whose links aren't both on the same side of a hinge. An edit there can't
// change the distance between any others.
fn Chain.clashes_across(self, near: Int, far: Int, clearance: Clearance) -> List<Clash> {
  proved require clearance.is_valid() and @skeleton.is_only_way(near, far)
  claim @are_clashes(result, clearance) and is_closest_first(result)
  claim @are_all_across(result, far, clearance)

  is_beyond = @skeleton.branch(far)
  var rooted = List<Int>(), hinge = List<Int>(), beyond = List<Int>()
  for index, (a, b) in @links() {
    invariant are_positions(rooted, index)
      and are_positions(beyond, index)
      and are_positions(hinge, index)
    invariant every at, link in @links() {
      rooted.has(at) == (at < index and not is_beyond[link.0] and not is_beyond[link.1])
        and beyond.has(at) == (at < index and is_beyond[link.0] and is_beyond[link.1])
        and hinge.has(at) == (at < index and is_beyond[link.0] != is_beyond[link.1])
    }

    match (is_beyond[a], is_beyond[b]) {
      (false, false) => rooted.push(index)
      (true, true) => beyond.push(index)
      else => hinge.push(index)
    }
  }

  prove every a in hinge {
    every b in hinge { a == b }
  }

  (more, fewer) = if rooted.size > beyond.size { (rooted, beyond) } else { (beyond, rooted) }
  found = @clashes_between(more, fewer + hinge, clearance, (_, _) => true)
    + @clashes_between(fewer, hinge, clearance, (_, _) => true)
  prove every a in more {
    every b in fewer { @is_covered(found, a, b, clearance) }
  }

  prove every a in more {
    every b in hinge { @is_covered(found, a, b, clearance) }
  }

  prove every a in fewer {
    every b in hinge { @is_covered(found, a, b, clearance) }
  }

  prove every j, second in @links() {
    every i, first in @links()[..j] {
      if @is_across(first, second, far) { @is_covered(found, i, j, clearance) }
    }
  }

  prove @are_all_across(found, far, clearance)

  closest_first(found)
}

fn Clearance.check(self) {
  if not (@gap >= 0.0 and @links_between >= 1) { fail Problem.bad_clearance }
}

// Searches the pairs of a probe and a target for which `is_wanted` is true. All of these are
// positions in `links`. The targets are put in a tree, so they should be the shorter list.
fn Chain.clashes_between(
  self,
  probes: [Int],
  targets: [Int],
  clearance: Clearance,
  is_wanted: fn(Int, Int) -> Bool,
) -> List<Clash> {
  proved require clearance.is_valid() and are_positions(probes, @links().size)
  proved require every target in targets { 0 <= target < @links().size }
  claim @are_clashes(result, clearance)
  claim every clash in result { @is_between(clash, probes, targets) }
  claim every probe in probes {
    every target in targets {
      if is_wanted(probe, target) { @is_covered(result, probe, target, clearance) }
    }
  }

  links = @links()
  tree = bvh.new(targets.map(target => @box(links[target])))
  var clashes = List<Clash>()
  var hits = List<Int>()
  var nearby = @skeleton.new_nearby_search(clearance.links_between)
  for at, probe in probes {
    // One search along the chain serves every probe, so that its marks aren't allocated for each.
    invariant @skeleton.has_marks_for(nearby) and nearby.hops == clearance.links_between
    invariant every done in probes[..at] {
      every target in targets {
        if is_wanted(done, target) { @is_covered(clashes, done, target, clearance) }
      }
    }

    tree.query_box(@box(links[probe]).expand(clearance.gap), edit hits)
    prove every index, target in targets {
      if @reaches(links[probe], links[target], clearance.gap) { hits.has(index) }
    }

    if hits.is_empty() { continue }

    @skeleton.start_nearby_search(edit nearby, links[probe])
    spec earlier = clashes
    for seen, hit in hits {
      invariant @skeleton.has_marks_for(nearby) and nearby.hops == clearance.links_between
      invariant @skeleton.is_under_way(nearby) and nearby.link == links[probe]
      invariant @are_clashes(clashes, clearance)
      invariant every clash in clashes { @is_between(clash, probes, targets) }
      invariant every clash in earlier { has_clash(clashes, clash.first, clash.second) }
      invariant every index in hits[..seen] {
        if is_wanted(probe, targets[index]) {
          @is_covered(clashes, probe, targets[index], clearance)
        }
      }

      target = targets[hit]
      proof distance_is_mutual(links, links[probe], links[target], clearance.links_between)
      if not is_wanted(probe, target) or @skeleton.is_known_near(nearby, links[target]) { continue }

      // The distance comes first, since `is_distant` may have to search the whole chain.
      (first, second) = (links[min(probe, target)], links[max(probe, target)])
      distance = @distance(first, second)
      proof tolerance_narrows_gap(clearance.gap)
      if distance < clearance.gap * (1.0 - gap_tolerance)
          and @skeleton.is_distant(edit nearby, links[target]) {
        clashes.push(Clash { first, second, distance })
      }
    }
  }

  clashes
}

fn closest_first(clashes: [Clash]) -> List<Clash> {
  claim is_permutation(result, clashes)
  claim if every clash in clashes { not clash.distance.is_nan() } { is_closest_first(result) }

  clashes.sorted_by(clash => (clash.distance, clash.first, clash.second))
}

fn Chain.distance(self, first: Link, second: Link) -> F64 {
  proved require is_link(first, @points.size) and is_link(second, @points.size)
  claim never panics

  @segment(first).distance_to(@segment(second))
}

fn Chain.segment(self, link: Link) -> Segment {
  proved require is_link(link, @points.size)

  Segment { start: @points[link.0], end: @points[link.1] }
}

fn Chain.box(self, link: Link) -> Bounds<F64> {
  proved require is_link(link, @points.size)
  claim never panics

  Bounds.from_points([@points[link.0], @points[link.1]])
}

// The claims are written in terms of these definitions, which are never compiled.

pub spec fn Clearance.is_valid(self) -> Bool { @gap >= 0.0 and @links_between >= 1 }

// Whether a distance is less than the gap, by more than rounding would explain.
pub spec fn Clearance.is_broken_by(self, distance: F64) -> Bool { distance < @gap * (1.0 - 1e-8) }

// Whether each names two links of the chain that are distant along it, and a distance between them
// that's less than the gap.
pub spec fn Chain.are_clashes(self, clashes: [Clash], clearance: Clearance) -> Bool {
  every clash in clashes {
    @links().has(clash.first)
      and @links().has(clash.second)
      and are_distant(@links(), clash.first, clash.second, clearance.links_between)
      and identical(clash.distance, @distance(clash.first, clash.second))
      and clash.distance < clearance.gap
      and clearance.is_broken_by(clash.distance)
  }
}

pub spec fn is_closest_first(clashes: [Clash]) -> Bool {
  every i in 1..clashes.size { clashes[i - 1].distance <= clashes[i].distance }
}

pub spec fn has_clash(clashes: [Clash], first: Link, second: Link) -> Bool {
  any clash in clashes { clash.first == first and clash.second == second }
}

// Whether two distant links are nearer than the gap. But for rounding, it would follow that their
// boxes reach each other.
pub spec fn Chain.is_too_close(self, first: Link, second: Link, clearance: Clearance) -> Bool {
  is_link(first, @points.size)
    and is_link(second, @points.size)
    and are_distant(@links(), first, second, clearance.links_between)
    and clearance.is_broken_by(@distance(first, second))
    and @reaches(first, second, clearance.gap)
    and @reaches(second, first, clearance.gap)
}

// Whether the box around one link meets that around another, once it's widened by the gap.
spec fn Chain.reaches(self, from: Link, to: Link, gap: F64) -> Bool {
  opaque

  require is_link(from, @points.size), is_link(to, @points.size)

  (wide, box) = (@box(from).expand(gap), @box(to))
  is_solid(wide) and is_solid(box) and wide.intersects(box)
}

spec fn is_solid(box: Bounds<F64>) -> Bool {
  box.low.x <= box.high.x and box.low.y <= box.high.y and box.low.z <= box.high.z
}

// Whether two links have ends on both sides of the step to `far`.
pub spec fn Chain.is_across(self, first: Link, second: Link, far: Int) -> Bool {
  side = @skeleton.hangs_from(first.0, far)
  @skeleton.hangs_from(first.1, far) != side
    or @skeleton.hangs_from(second.0, far) != side
    or @skeleton.hangs_from(second.1, far) != side
}

// Whether these clashes are all across the step to `far`, and none that is has been left out.
pub spec fn Chain.are_all_across(self, clashes: [Clash], far: Int, clearance: Clearance) -> Bool {
  (every clash in clashes { @is_across(clash.first, clash.second, far) })
    and every j, second in @links() {
      every first in @links()[..j] {
        if @is_across(first, second, far) and @is_too_close(first, second, clearance) {
          has_clash(clashes, first, second)
        }
      }
    }
}

// Whether the links at two positions are listed if they're too close.
spec fn Chain.is_covered(self, clashes: [Clash], a: Int, b: Int, clearance: Clearance) -> Bool {
  0 <= a < @links().size and 0 <= b < @links().size and {
    (first, second) = (@links()[min(a, b)], @links()[max(a, b)])
    if @is_too_close(first, second, clearance) { has_clash(clashes, first, second) } else { true }
  }
}

spec fn Chain.is_between(self, clash: Clash, probes: [Int], targets: [Int]) -> Bool {
  any a in probes {
    any b in targets {
      0 <= a < @links().size
        and 0 <= b < @links().size
        and (clash.first, clash.second) == (@links()[min(a, b)], @links()[max(a, b)])
    }
  }
}

// Whether these are different positions in a list of this size.
spec fn are_positions(positions: [Int], size: Int) -> Bool {
  positions.all_distinct(at => at) and every at in positions { 0 <= at < size }
}

proof fn tolerance_narrows_gap(gap: F64) {
  require gap >= 0.0
  claim gap * (1.0 - gap_tolerance) <= gap
}
