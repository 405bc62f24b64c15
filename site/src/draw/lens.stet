// What every shader needs to know about the picture that it's part of.
import shading { rgb, smoothstep }

// The microscope's lamp, which shines up through the slide.
pub const lamp = rgb(0.93, 0.91, 0.86)

// `pixel` is the size of one pixel, in squares.
pub data Lens { pixel: F32, seconds: F32 }

// How much of a pixel is covered by a shape, given how far inside the shape its center is.
pub fn Lens.inside(self, depth: F32) -> F32 { smoothstep(-@pixel * 0.8, @pixel * 0.8, depth) }

// The same for a line. One that's thinner than a pixel grows fainter, and doesn't break up.
pub fn Lens.line(self, distance: F32, half_width: F32) -> F32 {
  @inside(distance + half_width) - @inside(distance - half_width)
}
