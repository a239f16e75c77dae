// Evening out a wire that's at its limits can leave it a little too tight, or a hair past upright.
// This works such spots back by small nudges, and leaves a wire that has none as it is.
import ./curve
import ./loops
import ./plane { Vector }
import ./soundness { downhill_links, link_slack, tightest_bend }
import ./track { last_held_node, spacing }

const most_passes = 200

// How far a node goes at a time, and how much room is left at each limit.
const nudge = 0.05

// A spot that has got this far from the shape that's wanted is drawn back.
const leash = 1.5

pub fn coax(edit nodes: List<Vector>, wanted: [Vector]) {
  found = loops.of(nodes)
  for _ in 0..most_passes {
    before = copy nodes
    var along = curve.start
    for i in last_held_node..nodes.size - 1 {
      at = curve.point(nodes, F64(i))
      along = curve.foot(wanted, at, along)
      gap = curve.point(wanted, along) - at
      if gap.length() > leash { nodes[i] += gap.normalize_or_zero() * nudge }
      mend_link(edit nodes, i, found.any(one => one.has(i)))
      open_bend(edit nodes, i)
    }

    for i in 0..=last_held_node { nodes[i] = before[i] }
    if nodes == before { return }
  }
}

// The two ends of the link from this node share the change.
fn mend_link(edit nodes: List<Vector>, node: Int, is_in_loop: Bool) {
  link = nodes[node + 1] - nodes[node]
  var mended = copy link
  if not link.length().is_near(spacing, link_slack - nudge) {
    slack = link_slack - 2.0 * nudge
    mended = link.normalize_or_zero() * link.length().clamp(spacing - slack, spacing + slack)
  }

  if mended.x < nudge / 2.0 and not is_in_loop { mended.x = nudge }
  if mended.y < nudge / 2.0 and node < downhill_links { mended.y = nudge }
  nodes[node] -= (mended - link) / 2.0
  nodes[node + 1] += (mended - link) / 2.0
}

// The neighbors go outward as the node goes in. Otherwise a hairpin would only shrink.
fn open_bend(edit nodes: List<Vector>, node: Int) {
  if not curve.bends_tighter(nodes[node - 1..node + 2], tightest_bend + nudge) { return }
  inward = (nodes[node - 1].mix(nodes[node + 1], 0.5) - nodes[node]).normalize_or_zero() * nudge
  nodes[node] += inward
  nodes[node - 1] -= inward / 2.0
  nodes[node + 1] -= inward / 2.0
}
