// Lines with round ends, from which the hikers, ropes and posts are all put together.
import gpu
import graphics { RenderPass }
import shading { Quad, Rgb, Rgba, Vec2, saturate, smoothstep }
import ./light { ink }

// `outline` is the width of a dark edge, which lies outside the radius.
pub data Stroke {
  from: Vec2,
  to: Vec2,
  radius: F32,
  color: Rgb,
  outline: F32 = 0,
  opacity: F32 = 1,
}

pub fn line(from: Vec2, to: Vec2, radius: F32, color: Rgb) -> Stroke {
  Stroke { from, to, radius, color }
}

pub fn dot(at: Vec2, radius: F32, color: Rgb) -> Stroke { line(at, at, radius, color) }

pub fn Stroke.outlined(self) -> Stroke { Stroke { ..self, outline: 0.055 } }

pub fn Stroke.faded(self, opacity: F32) -> Stroke { Stroke { ..self, opacity: @opacity * opacity } }

// `blur` is the width of a pixel, in strides.
pub fn draw(edit pass: RenderPass, strokes: gpu.Buffer<Stroke>, tint: Rgb, blur: F32) {
  pass.draw_quads(
    strokes,
    :alpha,
    stroke => Quad.stroke(stroke.from, stroke.to, stroke.radius + stroke.outline + blur),
    (pixel, stroke) => stroke.color_at(pixel.position_2d(), blur) * tint.opaque(),
  )
}

fn Stroke.color_at(self, at: Vec2, blur: F32) -> Rgba {
  span = @to - @from
  along = saturate((at - @from).dot(span) / max(span.length_squared(), 1e-8))
  outside = (at - @from - span * along).length() - @radius
  edge: F32 = if @outline > 0 { smoothstep(-0.6 * blur, 0.6 * blur, outside) } else { 0 }
  coverage = smoothstep(0.7 * blur, -0.7 * blur, outside - @outline)
  @color.mix(ink, edge).with_alpha(coverage * @opacity)
}
