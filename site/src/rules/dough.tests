import ./recipe { Recipe }
import ./yard

fn dough_with(lumps: [(F64, F64, Size)]) -> Dough {
  Dough { lumps: lumps.map(((x, y, size)) => Lump { at: Vector { x, y }, size }) }
}

// Drags in a straight line, a little at a time, as a hand does.
fn drag(edit dough: Dough, from: Vector, to: Vector) {
  for i in 0..50 {
    dough.fold(from.toward(to, F64(i) / 50.0), (to - from) / 50.0)
  }
}

test "a fold brings a handful to the middle, and leaves the far side alone" {
  var dough = dough_with([(110.0, 0.0, 12), (110.0, 30.0, 9), (-125.0, 0.0, 20)])
  drag(edit dough, Vector { x: 110.0 }, Vector {})
  expect dough.lumps[0].at.length() < 0.001
  expect dough.lumps[1].at.distance_to(Vector { y: 30.0 }) < 0.001
  expect dough.lumps[2].at == Vector { x: -125.0 }
  expect dough.lumpiness() == 41
}

test "a handful reaches 40 from the hand, and the dough beyond it lags behind" {
  var dough = dough_with([(40.0, 0.0, 9), (45.0, 0.0, 9)])
  dough.fold(Vector {}, Vector { x: -10.0 })
  expect dough.lumps[0].at.x == 30.0 and dough.lumps[1].at.x > 35.0
}

test "the dough beside a fold flows the other way" {
  var dough = dough_with([(0.0, 90.0, 10)])
  drag(edit dough, Vector { x: 20.0 }, Vector { x: -20.0 })
  expect dough.lumps[0].at.x > 10.0
}

test "a blow shrinks just the lumps under the pestle, and drives them out from under it" {
  var dough = dough_with([(0.0, 0.0, 12), (0.0, 60.0, 4), (61.0, 0.0, 9)])
  dough.strike(5)
  expect dough.lumps.map(lump => lump.size) == [7, 0, 9]
  expect dough.remaining().size == 2
  expect dough.lumps.all(lump => not is_under_pestle(lump.at))
}

test "a lump of the smallest size remains, and one that's gone doesn't" {
  dough = dough_with([(0.0, 0.0, 1), (9.0, 0.0, 0), (0.0, 9.0, 2)])
  expect dough.remaining() == [dough.lumps[0], dough.lumps[2]]
  expect dough.lumpiness() == 3
}

test "pounding alone smooths nothing" (seed: Int) {
  var dough = Dough([8, 12, 16, 20, 9, 9, 9], seed)
  for _ in 0..30 { dough.strike(10) }
  expect dough.lumpiness() == 83
}

test "no lump leaves the dough" (seed: Int, drags: List<(i8, i8, i8, i8, Bool)>) {
  var dough = Dough([8, 12, 16, 20, 9, 9, 9], seed)
  for (x, y, to_x, to_y, is_struck) in drags {
    from = Vector { x: F64(x), y: F64(y) }
    drag(edit dough, from * 1.5, Vector { x: F64(to_x), y: F64(to_y) } * 1.5)
    if is_struck { dough.strike(1) }
  }

  expect dough.lumps.all(lump => lump.at.length() + F64(lump.size) < yard.dough_radius)
}

test "nor does any dish's lump that's pushed at the wall" (recipe: Recipe, seed: Int) {
  var dough = Dough(recipe.lump_sizes(), seed)
  for i in 0..dough.lumps.size {
    from = dough.lumps[i].at
    drag(edit dough, from, from.with_length(yard.mortar_radius))
    expect dough.lumps.all(lump => lump.at.length() + F64(lump.size) < yard.dough_radius)
  }
}
