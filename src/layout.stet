// Lays out a diagram as a column of boxes. An arrow to the next box goes straight down. Any other
// goes round in a lane, on the right if it leads down and on the left if it leads up. So no arrow
// crosses a box or runs along another, whatever the graph.

pub data Link { from: Size, to: Size }
pub data Point { x: Int, y: Int }
pub data Box { top: Int, height: Int }

// The boxes span x from 0 to their width, so the left lanes are below 0.
pub data Layout {
  boxes: List<Box>,
  routes: List<List<Point>>,  // by link, from its tail to its head
  left: Int,
  right: Int,
  bottom: Int,
}

const min_box_height = 56
const box_gap = 44
const port_gap = 20
const lane_gap = 18
const room_for_labels = 64

type Side = left | right

// A link that goes round, between the boxes `upper` and `lower`.
data Detour { link: Size, side: Side, upper: Size, lower: Size, lane: Int = 0 }

pub fn Layout.of(box_count: Size, box_width: Int, links: [Link]) -> Layout {
  detours = plan_detours(box_count, links)
  var boxes = List<Box>(), port_heights = Map<(Int, Int), Int>(), top = 0
  for box in 0..box_count {
    sides = Side.all.map(side => ports(detours, box, side))
    height = max(min_box_height, (max(sides[0].size, sides[1].size) + 1) * port_gap)
    for side in sides {
      for at, detour in side {
        port_heights[(detour.link, box)] = top + height * (at + 1) / (side.size + 1)
      }
    }

    boxes.push(Box { top, height })
    top += height + box_gap
  }

  var routes = links.map(link => straight_route(boxes[link.from], box_width))
  var left = 0, right = box_width
  for detour in detours {
    Link { from, to } = links[detour.link]
    reach = room_for_labels + detour.lane * lane_gap
    (wall, x) = if detour.side is :left { (0, -reach) } else { (box_width, box_width + reach) }
    (tail, head) = (port_heights[(detour.link, from)], port_heights[(detour.link, to)])
    routes[detour.link] = [
      Point { x: wall, y: tail },
      Point { x, y: tail },
      Point { x, y: head },
      Point { x: wall, y: head },
    ]
    (left, right) = (min(left, x), max(right, x))
  }

  Layout { boxes, routes, left, right, bottom: top - box_gap }
}

fn straight_route(from: Box, box_width: Int) -> List<Point> {
  (x, y) = (box_width / 2, from.top + from.height)
  [Point { x, y }, Point { x, y: y + box_gap }]
}

// The shorter detours get the inner lanes.
fn plan_detours(box_count: Size, links: [Link]) -> List<Detour> {
  var detours = List<Detour>()
  for at, link in links {
    if link.to == link.from + 1 { continue }
    side = if link.to > link.from { Side.right } else { Side.left }
    detours.push(Detour {
      link: at,
      side,
      upper: min(link.from, link.to),
      lower: max(link.from, link.to),
    })
  }

  detours.sort_by(detour => detour.lower - detour.upper)
  for side in Side.all {
    // By box: the first lane outside all of those that pass the gap below it.
    var free_lanes = List.filled(box_count, 0)
    for edit detour in detours {
      if detour.side != side { continue }
      detour.lane =
        free_lanes[detour.upper..detour.lower].max() else panic("a link joins two boxes")
      for edit lane in free_lanes[detour.upper..detour.lower] { lane = detour.lane + 1 }
    }
  }

  detours
}

// Returns the detours that touch one side of a box, from top to bottom, so that they nest.
fn ports(detours: [Detour], box: Int, side: Side) -> List<Detour> {
  above = detours.filter(detour => detour.side == side and detour.lower == box)
  below = detours.filter(detour => detour.side == side and detour.upper == box)
  above.sorted_by(detour => detour.lane) + below.sorted_by(detour => -detour.lane)
}
