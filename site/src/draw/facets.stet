// Flat triangles, from which the mountains and all that stands on them are put together.
import gpu
import graphics { Fragment, Mesh, PipelineOptions, RenderPass, Texture }
import shading { Rgb, Rgba, Vec2, Vertex, noise, smoothstep, vec2, vec4 }

// A corner is in clear air if its `haze` is 0 or less, and lost in the clouds at 1. `roughness`
// says how strongly the rock's strata show.
pub data Corner { at: Vec2, color: Rgb, haze: F32 = 0, roughness: F32 = 0 }

// Fills an outline whose every point can be seen from its middle.
pub fn polygon(outline: [Vec2], color: Rgb, roughness: F32 = 0) -> List<Corner> {
  var middle = Vec2.zero(), corners = List<Corner>()
  for point in outline { middle += point / F32(outline.size) }
  for k, point in outline {
    for at in [middle, point, outline[(k + 1) % outline.size]] {
      corners.push(Corner { at, color, roughness })
    }
  }

  corners
}

// Each three corners are a triangle, and later ones cover earlier ones.
pub fn mesh_of(corners: [Corner]) -> Mesh<Corner> {
  Mesh {
    vertices: gpu.Buffer.of(corners),
    indices: gpu.Buffer.of(List.filled_by(corners.size, k => u32(k))),
  }
}

pub fn draw(edit pass: RenderPass, mesh: Mesh<Corner>, sky: Texture, tint: Rgb) {
  camera = pass.camera
  pass.draw_triangles(
    mesh,
    gpu.Buffer.of([tint]),
    PipelineOptions { blend: :alpha, depth: :ignore, cull: :neither },
    (corner, sun) => Vertex {
      clip_position: camera.project(corner.at),
      uv: (corner.at - camera.top_left) / camera.size,
      color: (corner.color * sun).opaque(),
      extra: vec4(corner.at.x, corner.at.y, corner.haze, corner.roughness),
    },
    (pixel, _) => color_at(pixel, pixel.sample(sky, pixel.uv).rgb()),
  )
}

fn color_at(pixel: Fragment, cloud: Rgb) -> Rgba {
  (at, haze, roughness) = (pixel.extra.xy(), pixel.extra.z, pixel.extra.w)
  strata = smoothstep(0.45, 0.6, noise(vec2(at.x * 0.45, at.y * 1.7 + at.x * 0.3)))
  rock = pixel.color.rgb() * (1 - roughness * 0.13 * strata)
  rock.mix(cloud, smoothstep(0, 1, haze).powi(2)).with_alpha(smoothstep(1, 0.8, haze))
}
