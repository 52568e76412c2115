import ../rules/dough { Lump }

test "a stroke throws crumbs only from the lumps that it hits, and everything then fades" {
  var shown = Flourishes()
  shown.hear(:landed(none, []), Vector {}, 3)
  expect shown.all.map(flourish => flourish.kind) == [:thud]
  shown.age(320)
  shown.hear(:landed(Exit.close, [Lump { at: Vector {}, size: 10 }]), Vector {}, 3)
  expect shown.all.map(flourish => flourish.kind) == [:thud, :crumbs(10), :verdict(:close, 3)]
  shown.age(900)
  expect shown.all.is_empty()
}
