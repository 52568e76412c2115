import ../rules/dough { Lump }

test "a stroke throws crumbs only from the lumps that it hits, and everything then fades" {
  var shown = Flourishes()
  shown.hear(:landed(none, []), Vector {})
  expect shown.all.map(flourish => flourish.kind) == [:thud]
  shown.age(320)
  shown.hear(:landed(Exit.close, [Lump { at: Vector {}, size: 10 }]), Vector {})
  expect shown.all.map(flourish => flourish.kind) == [:thud, :crumbs(10), :verdict(:close)]
  shown.age(900)
  expect shown.all.is_empty()
}
