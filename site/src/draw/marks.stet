// Draws tapered strokes with round ends, from which all the small things in the picture are made.
import gpu
import graphics { RenderPass }
import shading { Quad, Rgba, Vec2, mix, saturate, transparent }
import ./lens { Lens }

// `radii` has the radius at `from` and at `to`.
pub data Mark {
  from: Vec2,
  to: Vec2,
  radii: Vec2,
  fill: Rgba = transparent,
  rim: Rgba = transparent,
  rim_width: F32 = 0.1,
}

pub fn Mark.circle(
  center: Vec2,
  radius: F32,
  fill: Rgba = transparent,
  rim: Rgba = transparent,
  rim_width: F32 = 0.1,
) -> Mark {
  Mark { from: center, to: center, radii: shading.vec2(radius, radius), fill, rim, rim_width }
}

pub fn draw(edit pass: RenderPass, marks: [Mark], lens: Lens) {
  pass.draw_quads(
    gpu.Buffer.of(marks),
    :premultiplied,
    mark => mark.quad(lens),
    (pixel, mark) => mark.color_at(pixel.position_2d(), lens),
  )
}

fn Mark.quad(self, lens: Lens) -> Quad {
  reach = max(@radii.x, @radii.y) + @rim_width + lens.pixel
  Quad.rectangle(@from.mix(@to, 0.5), (@to - @from).abs() + reach * 2.0, 0)
}

fn Mark.color_at(self, place: Vec2, lens: Lens) -> Rgba {
  span = @to - @from
  along = saturate((place - @from).dot(span) / (span.length_squared() + 1.0e-6))
  depth = mix(@radii.x, @radii.y, along) - (place - @from - span * along).length()
  filled = @fill.rgb().opaque() * (@fill.a * lens.inside(depth))
  filled.mix(@rim.rgb().opaque(), @rim.a * lens.line(depth, @rim_width / 2.0))
}
