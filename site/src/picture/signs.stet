// The lettering on the cutaway: each tunnel's size, the flows at forks, and what each room holds.
import browser
import ../rules/job { Job }
import ./layout { Course, Point, room_at }
import ./pen { Pen }

pub data Sign { words: Text, at: Point, color: Text }

pub fn for_tunnels(job: Job) -> List<Sign> {
  (sewer, silt) = (job.district.sewer, job.silt())
  sewer.tunnels.map(tunnel => {
    course = Course(sewer, tunnel)
    branches = sewer.tunnels_from(tunnel.from)

    // The lower branch of a fork is labeled from below, where there's more room.
    at = if branches.any(other => other.steepness < tunnel.steepness) {
      course.at(course.cells * 0.5, -6.0) - Point { x: 46.0 }
    } else {
      course.at(course.cells * 0.5, course.bore + 7.0)
    }

    if branches.size > 1 {
      Sign { words: "{tunnel.bore.inches} in · flow {tunnel.flow(silt)}", at, color: "#9fe3f2" }
    } else {
      Sign { words: "{tunnel.bore.inches} in", at, color: "#d9cdbd" }
    }
  })
}

pub fn for_rooms(job: Job) -> List<Sign> {
  var signs = List<Sign>()
  for cell, junction in job.district.sewer.junctions {
    room = room_at(junction)
    (at, units) = (Point { x: room.middle(), y: room.bottom() + 13.0 }, job.silt().settled[cell])
    signs.push(match junction.site {
      :joint => continue
      :trap => Sign { words: "silt trap: {job.silt().trapped}", at, color: "#8fd6a0" }
      :spill(place) if units == 0 => Sign { words: place.title, at, color: "#d9cdbd" }
      :spill(place) => Sign { words: "{place.title}: {units}", at, color: "#ff8f7d" }
    })
  }

  signs
}

// `size` is the height of the letters. A sign is nudged to keep it inside the picture.
pub fn draw(pen: Pen, sign: Sign, size: F64) {
  pen.font = "600 {size}px system-ui, sans-serif"
  pen.text_align = :center
  pen.text_baseline = :middle
  width = pen.measure_text(sign.words).width + size
  x = min(sign.at.x, layout.width - width / 2.0 - 4.0)
  pen.fill_style = "rgb(16 13 14 / 0.88)"
  pen.begin_path()
  pen.round_rect(x - width / 2.0, sign.at.y - size * 0.8, width, size * 1.6, size * 0.35)
  pen.fill()
  pen.fill_style = sign.color
  pen.fill_text(sign.words, x, sign.at.y + size * 0.05)
}
