import ../rules/recipe { Recipe }

test "lumps that have been heaped together are all on the face, and apart" (seed: Int, folds: u8) {
  var dough = Dough(Recipe.cocoyam.lump_sizes(), seed)
  for i in 0..Int(folds) % 40 {
    from = dough.lumps[i % 18].at
    for step in 0..10 { dough.fold(from * (1.0 - F64(step) / 10.0), from / -10.0) }
  }

  lumps = lumps_on_face(dough)
  for i, lump in lumps {
    expect lump.at.length() + radius_of(lump) < face_radius
    expect lumps[..i].all(
      other => other.at.distance_to(lump.at) > radius_of(lump) + radius_of(other)
    )
  }
}

test "a lump that has room stays where it lay, and one that's gone isn't shown" {
  dough = Dough([12, 0, 9, 1], 1)
  expect lumps_on_face(dough) == [dough.lumps[0], dough.lumps[2], dough.lumps[3]]
}
