// Optics for the page tests to check the page against.

// A blur circle in whole microns, from lengths in meters. It goes by similar triangles behind the
// lens, and shares nothing with the page's code.
pub fn blur_circle(focal_length: F64, f_number: F64, focus: F64, distance: F64) -> F64 {
  sensor = 1.0 / (1.0 / focal_length - 1.0 / focus)
  image = 1.0 / (1.0 / focal_length - 1.0 / distance)
  (1e6 * focal_length / f_number * (sensor - image).abs() / image - 1e-9).ceil()
}
