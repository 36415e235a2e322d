// The lettering on the cutaway: each tunnel's size, the flows at forks, and what each room holds.
import browser
import ../rules/job { Job }
import ../rules/sewer { Sewer, Tunnel }
import ./layout { Area, Course, Point, room_at }
import ./pen { Pen, disc, line }

// The part of a sign that's at its place.
table Anchor | shift: F64 {
  left       | 0.5
  middle     | 0.0
  right      | -0.5
}

// A tunnel's sign is tied by a line to a pin, which is inside that tunnel and no other.
pub data Sign { words: Text, at: Point, color: Text, anchor: Anchor = :middle, pin: Point? = none }

pub fn for_tunnels(job: Job) -> List<Sign> {
  (sewer, silt) = (job.district.sewer, job.silt())
  sewer.tunnels.map(tunnel => {
    course = Course(sewer, tunnel)
    Placement { anchor, share, lift } = placement(sewer, tunnel)
    along = course.cells * share
    (at, pin) = (course.at(along, lift), course.at(along, course.bore / 2.0))
    if is_branch(sewer, tunnel) {
      words = "{tunnel.bore.inches} in · flow {tunnel.flow(silt)}"
      Sign { words, at, color: "#9fe3f2", anchor, pin }
    } else {
      Sign { words: "{tunnel.bore.inches} in", at, color: "#d9cdbd", anchor, pin }
    }
  })
}

fn is_branch(sewer: Sewer, tunnel: Tunnel) -> Bool { sewer.tunnels_from(tunnel.from).size > 1 }

// Where a tunnel's sign goes: its share of the way along, and its height off the floor.
data Placement { share: F64, lift: F64, anchor: Anchor = :middle }

// These three shares are no general rule. Each was tuned by eye for the tunnels that it names, and
// `placement` picks out just those in today's districts. After changing a sewer, see signs.tests.

// The Grand Collector's steep tunnel, from gate C down to the main.
const beside_steep_tunnel = 0.635

// The two tunnels that meet at gate C in Bath Street, and the level one that meets the steep tunnel
// in The Grand Collector.
const before_meeting = 0.28

// In Sexton's Close, the branch toward the trap, which is slow to part from the one to the crypt.
const after_parting = 0.85

fn placement(sewer: Sewer, tunnel: Tunnel) -> Placement {
  bore = F64(tunnel.bore.inches)
  branches = sewer.tunnels_from(tunnel.from)
  joining = sewer.tunnels.filter(other => other.to == tunnel.to and other != tunnel)

  // The lower branch of a fork is labeled from below, unless another flow is written there.
  if branches.any(other => other.steepness < tunnel.steepness) {
    if joining.any(other => is_branch(sewer, other)) {
      return Placement { share: beside_steep_tunnel, lift: bore + 16.0, anchor: :left }
    }

    return Placement { share: 0.45, lift: -16.0, anchor: :right }
  }

  // Where two tunnels meet, a flow or the upper one's size is written well before they do. Two wide
  // branches are slow to part, so there it's written late.
  is_early = joining.any(other => branches.size > 1 or other.steepness < tunnel.steepness)
  parts_late = branches.count(other => other.bore == :wide) > 1
  share = if is_early { before_meeting } else if parts_late { after_parting } else { 0.5 }
  Placement { share, lift: bore + 22.0 }
}

pub fn for_rooms(job: Job) -> List<Sign> {
  var signs = List<Sign>()
  for cell, junction in job.district.sewer.junctions {
    room = room_at(junction)
    (at, units) = (Point { x: room.middle(), y: room.bottom() + 13.0 }, job.silt().settled[cell])
    signs.push(match junction.site {
      :joint => continue
      :trap => Sign { words: "silt trap: {job.silt().trapped}", at, color: "#8fd6a0" }
      :spill(place) if units == 0 => Sign { words: place.title, at, color: "#d9cdbd" }
      :spill(place) => Sign { words: "{place.title}: {units}", at, color: "#ff8f7d" }
    })
  }

  signs
}

pub fn draw_pin(pen: Pen, sign: Sign, size: F64) {
  pin = sign.pin else return
  line(pen, sign.color, size * 0.12, [sign.at, pin])
  disc(pen, sign.color, pin, size * 0.24)
}

// `size` is the height of the letters.
pub fn draw(pen: Pen, sign: Sign, size: F64) {
  pen.font = "600 {size}px system-ui, sans-serif"
  pen.text_align = :center
  pen.text_baseline = :middle
  plate = sign.plate(pen.measure_text(sign.words).width + size, size * 1.5)
  pen.fill_style = "#100d0e"
  pen.begin_path()
  pen.round_rect(plate.left, plate.top, plate.width, plate.height, size * 0.35)
  pen.fill()
  pen.fill_style = sign.color
  pen.fill_text(sign.words, plate.middle(), sign.at.y + size * 0.05)
}

// A sign is nudged to keep it inside the picture.
fn Sign.plate(self, width: F64, height: F64) -> Area {
  left = min(@at.x + width * (@anchor.shift - 0.5), layout.width - width - 4.0)
  Area { left, top: @at.y - height / 2.0, width, height }
}
