// The cut face of the finished fufu: which lumps it shows, and where.
import ../rules/dough { Dough, Lump }
import ../rules/vector { Vector, polar }
import ./fufu { radius_of }

pub const face_radius = 196.0

// Every lump that's left is shown at its size, and about where it lay in the mortar. Those that lay
// on top of each other are eased apart, so that they can be counted.
pub fn lumps_on_face(dough: Dough) -> List<Lump> {
  spec left = dough.lumps.filter(lump => lump.size != 0)
  claim result.size == left.size
  claim every i, lump in left { result[i].size == lump.size }

  var lumps = dough.remaining()
  for _ in 0..60 {
    for i in 0..lumps.size { lumps[i].at = eased_place(lumps, i) }
  }

  lumps
}

fn eased_place(lumps: [Lump], index: Int) -> Vector {
  lump = lumps[index]
  var place = lump.at
  for i, other in lumps {
    overlap = radius_of(lump) + radius_of(other) + 12.0 - place.distance_to(other.at)

    // The slight bias parts two lumps that are in just the same place.
    away = place - other.at + polar(F64(index), 0.01)
    if i != index and overlap > 0.0 { place += away.with_length(overlap / 2.0) }
  }

  place.limited_to(face_radius - radius_of(lump) - 14.0)
}
