// How the yard is seen. The scene is a flat drawing whose origin is the middle of the mortar's
// mouth, and the camera fits that drawing into the window.
import ../rules/vector { Vector }

// The turner looks down at a slant, so a circle on the ground is squashed by this much.
pub const tilt = 0.7

pub fn project(point: Vector, height: F64 = 0.0) -> Vector {
  Vector { x: point.x, y: point.y * tilt - height }
}

pub data Area { left: F64 = 0.0, top: F64 = 0.0, width: F64, height: F64 }

pub fn Area.center(self) -> Vector { Vector { x: @left + @width / 2.0, y: @top + @height / 2.0 } }

// The part of the scene that always has to show, from the pounder's head to the water bowl.
pub const yard_frame = Area { left: -272.0, top: -580.0, width: 650.0, height: 920.0 }

// `origin` is where the scene's origin is in the window, in CSS pixels.
pub data Camera { origin: Vector, scale: F64 }

// Shows all of `frame`, as large as it can be, in the middle of `room`.
pub fn Camera.new(frame: Area, room: Area) -> Camera {
  scale = max(min(room.width / frame.width, room.height / frame.height), 0.01)
  Camera { origin: room.center() - frame.center() * scale, scale }
}

pub fn Camera.to_window(self, in_scene: Vector) -> Vector { @origin + in_scene * @scale }

pub fn Camera.to_yard(self, in_window: Vector) -> Vector {
  in_scene = (in_window - @origin) / @scale
  Vector { x: in_scene.x, y: in_scene.y / tilt }
}
