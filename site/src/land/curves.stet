import shading { Vec2 }

const samples = 200

// Divides a curve that runs from t = 0 to t = 1 into equal steps of a stride or a little more.
// Returns the t at which each step begins.
pub fn strides_along(curve: fn(F32) -> Vec2) -> List<F32> {
  var distances: List<F32> = [0]
  for k in 0..samples {
    piece = curve(F32(k + 1) / samples) - curve(F32(k) / samples)
    distances.push(distances[k] + piece.length())
  }

  count = distances[samples].floor().to_int_clamped(1, samples)
  List.filled_by(count, step => {
    goal = distances[samples] * F32(step) / F32(count)
    k = distances.partition_point(distance => distance <= goal) - 1
    (F32(k) + (goal - distances[k]) / (distances[k + 1] - distances[k])) / samples
  })
}

// A cubic Bézier curve, which leaves each of its ends along that end's handle.
pub fn bezier(start: Vec2, start_handle: Vec2, end: Vec2, end_handle: Vec2, t: F32) -> Vec2 {
  rest = 1 - t
  start * (rest * rest * rest)
    + (start + start_handle) * (3 * rest * rest * t)
    + (end + end_handle) * (3 * rest * t * t)
    + end * (t * t * t)
}
