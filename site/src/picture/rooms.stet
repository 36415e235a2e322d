// The rooms where the sewer ends: the trap, and the places where nobody wants silt.
import browser
import ../rules/sewer { Place, Sewer }
import ./layout { Area, Point, room_at }
import ./pen { Pen, box, cover, disc, glow, line, shape }

pub fn furnish(pen: Pen, sewer: Sewer) {
  for junction in sewer.junctions {
    room = room_at(junction)
    match junction.site {
      :joint => continue
      :trap => furnish_trap(pen, room, F64(junction.y))
      :spill(place) => furnish_place(pen, room, place)
    }

    lamp = Point { x: room.middle(), y: room.top + 13.0 }
    glow(pen, "255 200 110", 0.3, lamp, 62.0)
    box(pen, "#0d0f12", lamp.x - 0.5, room.top, 1.0, 10.0)
    disc(pen, "#ffe6a6", lamp, 3.5)
  }
}

// The ball rolls out onto a grating, and the silt drops through it.
fn furnish_trap(pen: Pen, room: Area, floor: F64) {
  cover(pen, "#1c2b2b", room)
  grating = [Point { x: room.left, y: floor + 2.0 }, Point { x: room.right(), y: floor + 2.0 }]
  line(pen, "#93a3a3", 4.0, grating, dashes: [4.0, 4.0])
}

fn furnish_place(pen: Pen, room: Area, place: Place) {
  cover(pen, "#3a3038", room)
  corner = Point { x: room.right(), y: room.bottom() }
  match place {
    :cellar => for (x, y) in [
      (-17.0, -13.0), (-44.0, -13.0), (-71.0, -13.0), (-30.5, -36.0), (-57.5, -36.0),
    ] {
      cask = corner + Point { x, y }
      disc(pen, "#23181a", cask, 13.5)
      disc(pen, "#8c4a45", cask, 11.0)
      disc(pen, "#e3c58f", cask + Point { y: 4.0 }, 2.0)
    }
    :bakery => {
      shape(pen, "#a65c42", corner, "M-50 0v-34a24 24 0 0 1 48 0V0z")
      shape(pen, "#ffb347", corner, "M-38-18v-10a12 12 0 0 1 24 0v10z")
      shape(pen, "#7b5a3c", corner, "M-98 0v-26h42V0h-3v-22h-36V0z")
      shape(pen, "#edc078", corner, "M-96-26a9 8 0 0 1 18 0zm20 0a9 8 0 0 1 18 0z")
    }
    :baths => {
      shape(pen, "#e9b9a0", corner, "M-38-28a9 9 0 0 1 5-9 7 7 0 1 1 8 0 9 9 0 0 1 5 9z")
      shape(pen, "#101014", corner, "M-38-47v-2h4v-12h10v12h4v2z")
      shape(
        pen,
        "#e8eef0",
        corner,
        "M-88-30h78v4h-3q0 18-12 21l3 5h-5l-3-4h-38l-3 4h-5l3-5q-12-3-12-21h-3z",
      )
      for x in [-76.0, -66.0, -55.0] { disc(pen, "#bfe6ee", corner + Point { x, y: -33.0 }, 5.0) }
    }
    :well => {
      box(pen, "#3f9fbd", room.left, corner.y - 20.0, room.width, 20.0)
      box(pen, "#c8b48a", corner.x - 31.0, room.top, 1.5, 40.0)
      shape(pen, "#9b7448", corner, "M-41-50h21l-3 20h-15z")
    }
    :crypt => {
      shape(pen, "#8b8c94", corner, "M-74 0v-22h-4v-6h72v6h-4V0z")
      shape(pen, "#b9bac0", corner, "M-70-28v-9h4l2 4h18l3-7 4 5h11a6 6 0 1 1 11 7z")
      shape(pen, "#5c5d66", corner, "M-44-3v-9h-4v-3h4v-4h3v4h4v3h-4v9z")
    }
  }
}
