fn folded_from_the_right() -> Surface {
  var surface = Surface()
  surface.hear(:gripped, Vector { x: 150.0 })
  for i in 0..30 {
    at = Vector { x: 150.0 - F64(i) * 5.0 }
    surface.hear(:flowed(:fold(at, Vector { x: -5.0 })), at)
  }

  surface
}

test "a fold dents the edge and draws out a flap, and a blow flattens both" {
  var surface = folded_from_the_right()
  expect surface.outline([])[0].x < 130.0 and surface.outline([])[24].x < -170.0
  expect surface.flap == Flap { from: Vector { x: 150.0 }, to: Vector {} }
  surface.hear(:flowed(:blow), Vector {})
  expect surface.outline([])[0].x > 160.0 and surface.flap is none
}

test "a crease goes wherever a lump on it would" {
  motion = each(Motion.fold(Vector { x: 100.0 }, Vector { x: -20.0 }), Motion.blow)
  var surface = Surface()
  at_first = surface.creases
  surface.hear(:flowed(motion), Vector {})
  for i, crease in at_first {
    expect surface.creases[i] == crease.map(point => motion.carry(point))
  }

  expect surface.creases[2] != at_first[2]
}

test "a dent never leaves a lump outside the dough" {
  expect folded_from_the_right().outline([Lump { at: Vector { x: 130.0 }, size: 20 }])[0].x > 150.0
}

test "old creases are pounded out" {
  var surface = Surface()
  for _ in 0..50 { surface.hear(:flowed(:blow), Vector {}) }
  expect surface.creases.size == 9
}
