// The dough's edge and creases. No rule depends on them, but they flow just as the lumps do, which
// is what shows the dough being turned.
import math { tau }

import ../rules/dough { Lump }
import ../rules/flow { Motion }
import ../rules/meal { Event }
import ../rules/vector { Vector, polar }
import ../rules/yard { dough_radius, pestle_radius }

const edge_points = 48
const deepest_dent = 122.0
const slump_ms = 1400.0
const creases_kept = 9

// A tongue of dough that the hand has drawn from one place to another.
pub data Flap { from: Vector, to: Vector, ms_since_let_go: Int? = none }

// `edge` has the dough's radius at evenly spaced angles, and `creases` has the newest last.
pub type Surface {
  edge: List<F64>,
  pub readonly creases: List<List<Vector>>,
  pub readonly flap: Flap? = none,
  pub readonly ms_since_blow: Int = 10_000,
}

pub fn Surface.new() -> Surface {
  Surface {
    edge: List.filled_by(edge_points, i => resting_edge(i)),
    creases: [wavy_ring(138.0), wavy_ring(104.0), wavy_ring(pestle_radius + 8.0)],
  }
}

fn angle_of(index: Int) -> F64 { F64(index % edge_points) * tau / F64(edge_points) }

fn resting_edge(index: Int) -> F64 {
  dough_radius + 3.0 + 3.0 * (angle_of(index) * 3.0).sin() + 2.0 * (angle_of(index) * 7.0).cos()
}

fn wavy_ring(radius: F64) -> List<Vector> {
  List.filled_by(
    edge_points + 1,
    i => polar(angle_of(i), radius + 3.0 * (angle_of(i) * 5.0 + radius).sin()),
  )
}

pub fn Surface.hear(edit self, event: Event, hand_at: Vector) {
  match event {
    :gripped => @flap = Flap { from: hand_at, to: hand_at }
    :let_go => if edit @flap is some(flap) { flap.ms_since_let_go = 0 }
    :flowed(motion) => @flow(motion)
    else => {}
  }
}

fn Surface.flow(edit self, motion: Motion) {
  for edit crease in @creases {
    for edit point in crease { point = motion.carry(point) }
  }

  match motion {
    :fold(at, by) => {
      for i in 0..edge_points {
        @edge[i] = max(motion.carry(polar(angle_of(i), @edge[i])).length(), deepest_dent)
      }

      if edit @flap is some(flap) { flap.to = at + by }
    }
    :blow => {
      @slump(0.7)
      @creases.push(wavy_ring(pestle_radius))
      if @creases.size > creases_kept { _ = @creases.remove(0) }
      @flap = none
      @ms_since_blow = 0
    }
  }
}

fn Surface.slump(edit self, share: F64) {
  for i in 0..edge_points { @edge[i] += (resting_edge(i) - @edge[i]) * share }
}

pub fn Surface.age(edit self, ms: Int) {
  @slump(1.0 - (-F64(ms) / slump_ms).exp())
  @ms_since_blow += ms
  if edit @flap is some(flap) {
    flap.ms_since_let_go = flap.ms_since_let_go.map(so_far => so_far + ms)
  }
}

// The edge as a closed curve. It quivers after a blow, and bulges round any lump that's near it.
pub fn Surface.outline(self, lumps: [Lump]) -> List<Vector> {
  since = F64(@ms_since_blow)
  quiver = 13.0 * (-since / 170.0).exp() * (since / 42.0).cos()
  List.filled_by(edge_points + 1, i => {
    outward = polar(angle_of(i), 1.0)
    var radius = @edge[i % edge_points] + quiver
    for lump in lumps { radius = max(radius, far_side(lump, outward)) }
    outward * radius
  })
}

// How far from the center a ray leaves the dough that's wrapped round a lump, or 0 if it misses.
fn far_side(lump: Lump, outward: Vector) -> F64 {
  wrapped = F64(lump.size) + 20.0
  aside = lump.at.along(outward.quarter_turn())
  if aside.abs() > wrapped { return 0.0 }
  lump.at.along(outward) + (wrapped * wrapped - aside * aside).sqrt()
}
