// A height is a reading of a river gauge, in meters to the nearest centimeter.

pub type Meters = Decimal(2)

// Some gauges count from sea level, so a reading can be in the hundreds or thousands.
pub type Height = Meters where 0 <= it < 10_000, "Enter a height in meters, such as 8.45."

pub fn meters(height: Meters) -> Text { "{height} m" }
