// The part of the picture that's in view.
import ./layout { Point, height, width }
import ./motion { ease }

pub data Camera { center: Point = Point { x: width / 2.0, y: height / 2.0 }, zoom: F64 = 1.0 }

// The top left corner of the view. It stops at the picture's edges, wherever the camera points.
pub fn Camera.corner(self) -> Point {
  span = Point { x: width, y: height } / @zoom
  Point {
    x: (@center.x - span.x / 2.0).clamp(0.0, max(width - span.x, 0.0)),
    y: (@center.y - span.y / 2.0).clamp(0.0, max(height - span.y, 0.0)),
  }
}

// The point of the picture that's at `x` and `y` on a screen `screen_width` wide.
pub fn Camera.point_at(self, x: F64, y: F64, screen_width: F64) -> Point {
  @corner() + Point { x, y } * (width / screen_width / @zoom)
}

pub fn Camera.approach(edit self, wanted: Camera, seconds: F64) {
  @center += (wanted.center - @center) * ease(3.0, seconds)
  @zoom += (wanted.zoom - @zoom) * ease(2.0, seconds)
}
