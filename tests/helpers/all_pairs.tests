// A slow, plain search for clashes, for the tests to compare with. It borrows the distance between
// two links from the package, and src/segment.tests checks that.

import chains { Chain, Clash, Clearance, Link }
import ../../src/segment { Segment }
import ./samples { hops_from }

pub fn plain_clashes(chain: Chain, clearance: Clearance) -> List<Clash> {
  links = chain.links()
  var clashes = List<Clash>()
  for i, first in links {
    nearby = [first.0, first.1].map(end => {
      hops_from(end, links, chain.points.size, clearance.links_between - 1)
    })

    for second in links[i + 1..] {
      is_distant = nearby.all(hops => hops[second.0] is none and hops[second.1] is none)
      distance = segment_of(chain, first).distance_to(segment_of(chain, second))
      if is_distant and distance < clearance.gap * 0.99999999 {
        clashes.push(Clash { first, second, distance })
      }
    }
  }

  clashes.sorted_by(clash => (clash.distance, clash.first, clash.second))
}

fn segment_of(chain: Chain, link: Link) -> Segment {
  Segment { start: chain.points[link.0], end: chain.points[link.1] }
}

// Checks what an edit reported, given all the clashes before and after it. `hops` is none at each
// node that's beyond the hinge.
pub fn expect_report(reported: [Clash], before: [Clash], after: [Clash], hops: [Int?]) {
  expect reported == after.filter(clash => is_across(clash, hops))

  // Each clash that's left out was there already.
  earlier = Map.of(before, clash => ((clash.first, clash.second), clash.distance))
  for clash in after.filter(clash => not is_across(clash, hops)) {
    expect earlier.get((clash.first, clash.second)) is some(distance)
      and distance.is_near(clash.distance, 1e-7)
  }
}

fn is_across(clash: Clash, hops: [Int?]) -> Bool {
  ends = [clash.first.0, clash.first.1, clash.second.0, clash.second.1]
  ends.any(node => hops[node] is none) and ends.any(node => hops[node] is not none)
}
