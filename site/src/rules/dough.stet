// The dough and its lumps. Only this file can change a lump.
import math { tau }
import random

import ./flow { Motion, free_radius }
import ./vector { Vector, polar }
import ./yard { is_under_pestle, pestle_radius }

// A lump's size is its radius. One that has been pounded away stays in the list, with a size of 0.
pub data Lump { at: Vector, size: Size }

pub type Dough { pub readonly lumps: List<Lump> }

pub spec fn total_size(lumps: [Lump]) -> Int { lumps.sum(lump => Int(lump.size)) }

// These two say what becomes of a lump, for the claims about a whole meal.
pub spec fn Lump.folded(self, at: Vector, by: Vector) -> Lump {
  Lump { at: Motion.fold(at, by).carry(@at), size: @size }
}

pub spec fn Lump.struck(self, force: Size) -> Lump {
  size = if is_under_pestle(@at) { max(@size - force, 0) } else { @size }
  Lump { at: Motion.blow.carry(@at), size }
}

// Scatters lumps round the dough. None starts under the pestle, so each has to be brought there.
pub fn Dough.new(sizes: [Size], seed: Int) -> Dough {
  claim result.lumps.size == sizes.size
  claim every i in 0..sizes.size { result.lumps[i].size == sizes[i] }

  var rng = random.new(seed), lumps = List<Lump>()
  first_angle = rng.float() * tau
  for i, size in sizes {
    angle = first_angle + (F64(i) + rng.float() * 0.4) * tau / F64(sizes.size)

    // Neighbors take turns to lie near the middle and near the wall, to keep them apart.
    nearest = if i % 2 == 0 { pestle_radius + 26.0 } else { free_radius - 18.0 }
    lumps.push(Lump { at: polar(angle, nearest + rng.float() * 16.0), size })
  }

  Dough { lumps }
}

pub fn Dough.remaining(self) -> List<Lump> {
  // However small a lump is, it remains until it has been pounded away.
  claim identical(result, @lumps.filter(lump => lump.size != 0))
  claim total_size(result) == total_size(@lumps)

  @lumps.filter(lump => lump.size > 0)
}

pub fn Dough.lumpiness(self) -> Int {
  claim result == total_size(@lumps) and result >= 0
  claim (result == 0) == every lump in @lumps { lump.size == 0 }

  @lumps.sum(lump => Int(lump.size))
}

// Drags the dough that's round `at`.
pub fn Dough.fold(edit self, at: Vector, by: Vector) {
  claim @lumps.size == old @lumps.size
  claim every i, lump in old @lumps {
    @lumps[i].size == lump.size and identical(@lumps[i].at, Motion.fold(at, by).carry(lump.at))
  }

  claim total_size(@lumps) == total_size(old @lumps)

  for edit lump in @lumps { lump.at = Motion.fold(at, by).carry(lump.at) }
}

// Takes `force` off each lump that's under the pestle, and spreads the dough.
pub fn Dough.strike(edit self, force: Size) {
  claim @lumps.size == old @lumps.size
  claim every i, lump in old @lumps { identical(@lumps[i].at, Motion.blow.carry(lump.at)) }
  claim every i, lump in old @lumps {
    @lumps[i].size == if is_under_pestle(lump.at) { max(lump.size - force, 0) } else { lump.size }
  }

  claim total_size(@lumps) <= total_size(old @lumps)

  for edit lump in @lumps {
    if is_under_pestle(lump.at) { lump.size -= min(force, lump.size) }
    lump.at = Motion.blow.carry(lump.at)
  }
}
