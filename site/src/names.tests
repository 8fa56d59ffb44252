// What the page tests call the page's parts.
pub const same_size = "Keep Mabel the same size as I walk"
pub const scale = "Scale the limit with the sensor"

pub const slider_names: List<Text> = [
  "Focus", "Opening", "Blur limit", "Distance to Mabel", "Focal length", "Sensor",
]

// What those sliders say on a fresh page.
pub const first_portrait = "3 m | f/2 | 30 µm | 3 m | 100 mm | Full frame"

// The selectors of her own pair's section, and of a shared pair's.
pub const own = "#own-pair"
pub const shared = "#shared-pair"
