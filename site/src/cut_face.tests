// Helpers that find where the cut face is drawn, and check that the page leaves it clear.
import test_tabs { BoundingBox, BrowserTab, css }

import ./layout { room_beside_panel, room_for_plate }
import ./picture/camera { Area, Camera }
import ./picture/serving { serving_frame }
import ./rules/vector { Vector }

pub fn window_of(tab: BrowserTab) -> Area {
  scene = tab.bounding_box(css("#scene"))
  Area { width: scene.width, height: scene.height }
}

// The box round the cut face, which is 392 by 345 in the picture's own units.
fn face_of(tab: BrowserTab) -> BoundingBox {
  whole = window_of(tab)
  has_panel = tab.count(css(".panel")) == 1
  room = if has_panel { room_beside_panel(whole) } else { room_for_plate(whole) }
  camera = Camera(serving_frame, room)

  // The face really is there if it's dough, and not soup, just inside each side.
  for (x, y) in [(-274.0, -34.0), (106.0, -34.0), (-84.0, -200.0), (-84.0, 132.0)] {
    pixel = camera.to_window(Vector { x, y })
    expect tab.color_at(css("#scene"), pixel.x, pixel.y).b > 100
  }

  corner = camera.to_window(Vector { x: -280.0, y: -206.5 })
  BoundingBox {
    x: corner.x,
    y: corner.y,
    width: 392.0 * camera.scale,
    height: 345.0 * camera.scale,
  }
}

// A box that's scrolled to can be a fraction of a pixel out.
pub fn is_inside(inner: BoundingBox, outer: BoundingBox) -> Bool {
  outer.x - 1.0 < inner.x
    and outer.y - 1.0 < inner.y
    and inner.x + inner.width < outer.x + outer.width + 1.0
    and inner.y + inner.height < outer.y + outer.height + 1.0
}

pub fn expect_a_clear_face(tab: BrowserTab) {
  face = face_of(tab)
  expect is_inside(face, tab.bounding_box(css("#scene")))
  covers = tab.bounding_boxes(css("main > :not(canvas, dialog)"))
  expect covers.filter(box => box.overlaps(face)) == []
}

pub fn expect_the_cut_and_verdict_in_view(tab: BrowserTab) {
  expect_a_clear_face(tab)
  (panel, verdict) = (tab.bounding_box(css(".panel")), tab.bounding_box(css("h1")))
  expect is_inside(panel, tab.bounding_box(css("#scene"))) and is_inside(verdict, panel)
  for button in tab.bounding_boxes(css(".choices button")) {
    expect is_inside(button, panel) and not button.overlaps(verdict)
  }
}
