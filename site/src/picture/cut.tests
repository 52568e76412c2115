import ../rules/recipe { Recipe }

fn expect_apart_on_face(lumps: [Lump]) {
  for i, lump in lumps {
    expect lump.at.length() + radius_of(lump) < face_radius
    expect lumps[..i].all(
      other => other.at.distance_to(lump.at) > radius_of(lump) + radius_of(other)
    )
  }
}

test "lumps that have been heaped together are all on the face, and apart" (seed: Int, folds: u8) {
  var dough = Dough(Recipe.cocoyam.lump_sizes(), seed)
  for i in 0..Int(folds) % 40 {
    from = dough.lumps[i % 18].at
    for step in 0..10 { dough.fold(from * (1.0 - F64(step) / 10.0), from / -10.0) }
  }

  expect_apart_on_face(lumps_on_face(dough))
}

test "so are lumps that have been heaped against the wall" (seed: Int, turn: u8, folds: u8) {
  var dough = Dough(Recipe.cocoyam.lump_sizes(), seed)
  heap = polar(F64(turn), 170.0)
  for i in 0..18 + Int(folds) {
    from = dough.lumps[i % 18].at
    for step in 0..20 {
      dough.fold(from.toward(heap, F64(step) / 20.0), (heap - from) / 20.0)
    }
  }

  expect_apart_on_face(lumps_on_face(dough))
}

test "a lump that has room stays where it lay, and one that's gone isn't shown" {
  dough = Dough([12, 0, 9, 1], 1)
  expect lumps_on_face(dough) == [dough.lumps[0], dough.lumps[2], dough.lumps[3]]
}
