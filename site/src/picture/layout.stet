// Where things are in the picture. Its units are the sewer's inches.
import math { pi }
import ../rules/sewer { Junction, Sewer, Tunnel }

pub const width = 1200.0
pub const height = 720.0
pub const street = 176.0

pub data Point { x: F64 = 0.0, y: F64 = 0.0 }
pub Point is vector

pub data Area { left: F64, top: F64, width: F64, height: F64 }

pub fn Area.right(self) -> F64 { @left + @width }
pub fn Area.bottom(self) -> F64 { @top + @height }
pub fn Area.middle(self) -> F64 { @left + @width / 2.0 }

pub fn floor_at(junction: Junction) -> Point { Point { x: F64(junction.x), y: F64(junction.y) } }

// A tunnel's curve, which is level at both ends so that a ball rolls smoothly through junctions.
pub data Course { start: Point, end: Point, cells: F64, bore: F64 }

pub fn Course.new(sewer: Sewer, tunnel: Tunnel) -> Course {
  Course {
    start: floor_at(sewer.junctions[tunnel.from]),
    end: floor_at(sewer.junctions[tunnel.to]),
    cells: F64(tunnel.length),
    bore: F64(tunnel.bore.inches),
  }
}

// The point `lift` inches off the floor, `along` cells in. Beyond its ends, a course runs level.
pub fn Course.at(self, along: F64, lift: F64) -> Point {
  span = @end - @start
  turn = (along / @cells).clamp(0.0, 1.0) * pi
  slope = span.y / span.x * turn.sin() * pi / 2.0
  floor = Point { x: span.x * along / @cells, y: span.y * (1.0 - turn.cos()) / 2.0 }
  @start + floor + Point { x: slope, y: -1.0 } * (lift / slope.hypot(1.0))
}

// A line from end to end, `lift` inches off the floor.
pub fn Course.line(self, lift: F64) -> List<Point> { @line_to(@cells, lift) }

// As much of that line as lies in the first `along` cells.
pub fn Course.line_to(self, along: F64, lift: F64) -> List<Point> {
  List.filled_by(41, step => @at(along * F64(step) / 40.0, lift))
}

// The room at a junction where the sewer ends. The trap's has a deep pit.
pub fn room_at(junction: Junction) -> Area {
  depth = if junction.site == :trap { 72.0 } else { 24.0 }
  Area { left: F64(junction.x), top: F64(junction.y) - 66.0, width: 126.0, height: 66.0 + depth }
}

// An entrance's shaft comes down a little way upstream of its junction, behind the ball.
pub fn shaft_foot(junction: Junction) -> Point { floor_at(junction) - Point { x: 76.0 } }

// The roof and floor of a tunnel, where a shaft passes behind it.
pub data Crossing { roof: F64, floor: F64 }

// Such a shaft is a closed pipe, from the street until a little way below the tunnel.
pub fn Crossing.pipe_end(self) -> F64 { @floor + 64.0 }

// The lowest tunnel that an entrance's shaft passes behind, if there's one.
pub fn shaft_crossing(sewer: Sewer, entrance: Int) -> Crossing? {
  foot = shaft_foot(sewer.junctions[entrance])
  sewer.tunnels
    .filter_map(tunnel => {
      course = Course(sewer, tunnel)
      if tunnel.to == entrance or not (course.start.x <= foot.x <= course.end.x) { return none }
      floor =
        course.at(course.cells * (foot.x - course.start.x) / (course.end.x - course.start.x), 0.0).y
      if floor < foot.y { Crossing { roof: floor - course.bore, floor } } else { none }
    })
    .max_by(crossing => crossing.floor)
}
