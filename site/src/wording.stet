// How the page puts its figures into words.

pub fn millimeters(tenths: Int) -> Text { "{tenths / 10}.{tenths % 10} mm" }

expect millimeters(205) == "20.5 mm" and millimeters(3) == "0.3 mm"
