// One use of the torch: a touch, a press of Enter, or a whole drag.
import shading { Vec2 }

// How far a stroke goes on lighting, in cells.
pub const reach = 20

// Once it has caught, `tip` is where it has got to, and `length` is how far it has come since.
pub type Stroke { pub readonly tip: Vec2? = none, pub readonly length: F32 = 0 }

pub fn Stroke.new() -> Stroke { Stroke {} }

pub fn Stroke.has_caught(self) -> Bool { @tip is not none }

pub fn Stroke.is_spent(self) -> Bool { @length >= reach }

pub fn Stroke.catch_at(edit self, at: Vec2) { @tip = at }

pub fn Stroke.move_to(edit self, at: Vec2) {
  @length += (at - (@tip else return)).length()
  @tip = at
}
