// The canvases that fill the window. The backdrop has one to itself, since it seldom changes.
import browser

import ./layout { room_beside_panel, room_for_plate, room_for_yard }
import ./picture/camera { Area, Camera, yard_frame }
import ./picture/colors { colors_of }
import ./picture/courtyard
import ./picture/scene
import ./picture/serving { serving_frame }
import ./rules/vector { Vector }
import ./session

// A hidden tab gets no frames, so a longer gap than this counts as a short one.
const longest_frame_ms = 100

// Not every browser can make a canvas with more dots than this along a side.
const longest_canvas = 8192

data Viewport { width: F64, height: F64, pixel_ratio: F64 }

var viewport = measure()
var is_zoomed_in = false

live whole_window = Area { width: @viewport.width, height: @viewport.height }

live yard_room = match session.screen {
  :title | :results => room_beside_panel(@whole_window)
  :playing | :paused => room_for_yard(@whole_window, session.is_at_bar)
}

live cut_room = match session.screen {
  :title | :results => room_beside_panel(@whole_window)
  :playing | :paused => room_for_plate(@whole_window)
}

live yard_view = Camera(yard_frame, @yard_room)
live cut_view = Camera(serving_frame, @cut_room)
pub live view_from = if session.is_cut_shown { @cut_view } else { @yard_view }

live description = if session.is_cut_shown {
  "The fufu cut open, showing {session.cut_lumps.size.with_noun("lump", "lumps")}"
} else {
  "Auntie Esi pounding fufu in a mortar, with a bowl of water beside it"
}

// The pointer keeps its place in the yard while a plate is shown, ready for the next dough.
fn place_of(event: PointerEvent) -> Vector { @yard_view.to_yard(Vector { x: event.x, y: event.y }) }

fn measure() -> Viewport {
  (width, height) = Window.size()
  finest_ratio = F64(longest_canvas) / F64(max(width, height))

  // More than two dots to a pixel costs a phone frames, and can hardly be seen.
  Viewport {
    width: F64(width),
    height: F64(height),
    pixel_ratio: min(window.device_pixel_ratio, min(finest_ratio, 2.0)),
  }
}

task follow_window {
  loop {
    await Window.wait_for(["resize"])
    @viewport = measure()
  }
}

// A page of normal size may report a scale that's a hair over 1.
task follow_zoom {
  on_screen = window.visual_viewport else return
  loop {
    @is_zoomed_in = on_screen.scale > 1.001
    _ = await on_screen.next_resize()
  }
}

fn paint_backdrop(canvas: HTMLCanvasElement) {
  pen = canvas.get_context("2d") else return
  scene.begin(pen, @view_from, @viewport.pixel_ratio)
  if session.is_cut_shown { serving.draw_cloth(pen) } else { courtyard.draw(pen) }
}

fn animate(canvas: HTMLCanvasElement) {
  pen = canvas.get_context("2d") else return
  var last_frame = (await Window.next_frame()).to_int_clamped()
  loop {
    now = (await Window.next_frame()).to_int_clamped()
    session.advance(min(now - last_frame, longest_frame_ms))
    last_frame = now
    scene.begin(pen, @view_from, @viewport.pixel_ratio)
    if session.is_cut_shown {
      serving.draw(pen, session.cut_lumps, colors_of(session.cut_meal.recipe), session.cut_age_ms)
    } else {
      scene.draw(pen, session.meal, session.dough_surface, session.effects)
    }
  }
}

pub view Stage() {
  live width = (@viewport.width * @viewport.pixel_ratio).to_int_clamped(1, longest_canvas)
  live height = (@viewport.height * @viewport.pixel_ratio).to_int_clamped(1, longest_canvas)

  // A new key replaces the backdrop, which is then painted afresh.
  <canvas
    key="{session.is_cut_shown} {@width} {@height} {@view_from.origin.x} {@view_from.origin.y}"
    width={@width}
    height={@height}
    aria-hidden="true"
    on.mount={paint_backdrop(element)}
  ></canvas>
  <canvas
    id="scene"
    width={@width}
    height={@height}
    role="img"
    aria-label={@description}
    class.guiding={session.screen == :playing}
    class.zoomed-in={@is_zoomed_in}
    on.pointerdown={if event.button == 0 { session.press(event.id, place_of(event)) }}
    on.pointermove={session.move(event.id, place_of(event))}
    on.pointerup={session.lift(event.id, event.touch)}
    on.pointercancel={session.lift(event.id, event.touch)}
    on.pointerleave={session.lift(event.id, true)}
    on.contextmenu.prevent={}
    on.mount={await animate(element)}
  ></canvas>
}
