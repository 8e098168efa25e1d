// Anything that's drawn as a shape cut out of a quad.
import gpu
import graphics { RenderPass }
import shading { Quad, Rgba, Vec2 }

// `color_at` is premultiplied, and `pixel_size` is in beads.
pub trait Figure {
  quad(self) -> Quad
  color_at(self, at: Vec2, pixel_size: F32) -> Rgba
}

pub fn draw<F: Figure + Plain>(edit pass: RenderPass, figures: gpu.Buffer<F>, pixel_size: F32) {
  pass.draw_quads(
    figures,
    :premultiplied,
    figure => figure.quad(),
    (pixel, figure) => figure.color_at(pixel.position_2d(), pixel_size),
  )
}
