// Small tools that all of the shaders use.
import shading { Camera2d, Vec2, noise, random, saturate, vec2 }

// What every shader needs to know about this frame. `pixel` is the size of one of the canvas's
// pixels in kilometers, and `point` is that of a CSS pixel. `time` is in seconds, and only serves
// to make things ripple and flap.
pub data Lens { view: Camera2d, pixel: F32, point: F32, time: F32 }

// How much of a pixel a shape covers, given the pixel's distance outside the shape.
pub fn cover(outside: F32, pixel: F32) -> F32 { saturate(0.5 - outside / pixel) }

// Noise at four scales. Rotating by a long vector also scales, and hides the noise's grid.
pub fn rough(at: Vec2) -> F32 {
  noise(at) * 0.53
    + noise(at.rotate(vec2(1.7, 1.2))) * 0.27
    + noise(at.rotate(vec2(1.5, 4.0))) * 0.13
    + noise(at.rotate(vec2(-2.4, 8.6))) * 0.07
}

// A number from 0.0 to 1.0 that's always the same for this thing and this trait of it.
pub fn chance(thing: Int, trait_number: Int) -> F32 { random(thing *% 64 +% trait_number) }

pub fn distance_to_line(at: Vec2, from: Vec2, to: Vec2) -> F32 {
  (span, offset) = (to - from, at - from)
  (offset - span * saturate(offset.dot(span) / max(span.dot(span), 1e-9))).length()
}

// Roughly how far a point is outside an ellipse that's centered on the origin.
pub fn outside_ellipse(at: Vec2, radii: Vec2) -> F32 {
  ((at / radii).length() - 1) * min(radii.x, radii.y)
}
