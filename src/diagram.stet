// Draws the states and the transitions between them as SVG. report.html has the colors.
import markup
import unicode
import ./layout { Box, Layout, Link, Point }
import ./summary { Row, Summary }
import ./wording { Label }

const column_width = 8  // of a character in the boxes' font
const max_heading_chars = 72
const padding = 14

data Node { heading: Text, detail: Text, style: Style }
type Style = state | alarm | outside

pub fn of(summary: Summary, labels: [Label]) -> Html {
  shown = summary.shown_positions()
  if shown.is_empty() { return "" }

  // The start and the exit have boxes, first and last, only if a transition needs them.
  moves = summary.transitions.filter(move => summary.shows_transition(move))
  var nodes = List<Node>()
  if moves.any(move => move.from is none) {
    nodes.push(Node { heading: "worker starts", detail: "", style: :outside })
  }

  var node_by_row = Map<Size, Size>()
  for at in shown {
    node_by_row[at] = nodes.size
    nodes.push(state_node(at, labels[at], summary.rows[at]))
  }

  exit = nodes.size
  if moves.any(move => move.to is none) {
    nodes.push(Node { heading: "worker exits", detail: "", style: :outside })
  }

  links = moves.map(move => Link {
    from: if move.from is some(row) { node_by_row[row] } else { 0 },
    to: if move.to is some(row) { node_by_row[row] } else { exit },
  })

  var columns = 0
  for node in nodes {
    columns = max(columns, max(unicode.display_width(node.heading), node.detail.size))
  }

  width = columns * column_width + 2 * padding
  placed = Layout.of(nodes.size, width, links)

  var shapes = List<Html>()
  for at, node in nodes { shapes.push(box(node, placed.boxes[at], width)) }
  for at, move in moves {
    shapes.push(arrow(placed.routes[at], move.count, summary.transitions[0].count))
  }

  (across, down) = (placed.right - placed.left + 2 * padding, placed.bottom + 2 * padding)
  """
    <svg width="{across}" height="{down}" viewBox="{placed.left - padding} {-padding} {across} {down}" role="img" aria-label="The states and the transitions between them">
    <defs><marker id="head" markerUnits="userSpaceOnUse" markerWidth="12" markerHeight="12" refX="2" refY="6" orient="auto"><path d="M0 0L12 6L0 12z"/></marker></defs>
    {shapes}</svg>
    """
}

fn state_node(at: Int, label: Label, row: Row) -> Node {
  var heading = wording.state_name(at, label)
  if label.caption is some(caption) { heading.add(" {caption}") }

  var detail = "{wording.duration(row.total_time)} in all"
  if row.waits is some(waits) { detail.add(", usually {wording.duration(waits.median)}") }
  long_count = row.long_stays.sum(stay => stay.count)
  if long_count > 0 {
    detail.add(", {long_count.with_noun("long stay", "long stays")}")
  }

  Node { heading: shortened(heading), detail, style: if long_count > 0 { :alarm } else { :state } }
}

// The table of states has a long template in full.
fn shortened(heading: Str) -> Text {
  var kept = ""
  for c in heading.chars {
    if kept.char_count() == max_heading_chars { return "{kept}…" }
    kept.push_char(c)
  }

  kept
}

fn box(node: Node, place: Box, width: Int) -> Html {
  middle = place.top + place.height / 2
  heading_y = if node.detail.is_empty() { middle + 4 } else { middle - 4 }
  """
    <g class="{node.style.name}"><rect x="0" y="{place.top}" width="{width}" height="{place.height}" rx="8"/>
    <text x="{width / 2}" y="{heading_y}" text-anchor="middle">{node.heading}</text>
    <text x="{width / 2}" y="{middle + 14}" text-anchor="middle" class="detail">{node.detail}</text></g>

    """
}

// A busier transition is thicker. Its count stands beside its tail.
fn arrow(route: [Point], count: Int, highest_count: Int) -> Html {
  (tail, next) = (route[0], route[1])
  (label_x, label_y, anchor) = match (next.x - tail.x).sign() {
    0 => (tail.x + 10, tail.y + 20, "start")
    1 => (tail.x + 6, tail.y - 5, "start")
    else => (tail.x - 6, tail.y - 5, "end")
  }

  // The line stops short, so that the tip of its head is what touches the box.
  var line = copy route
  (before, tip) = (route[route.size - 2], route[route.size - 1])
  line[line.size - 1] = Point {
    x: tip.x - 10 * (tip.x - before.x).sign(),
    y: tip.y - 10 * (tip.y - before.y).sign(),
  }

  points = line.map(point => "{point.x},{point.y}").join(" ")
  """
    <polyline points="{points}" stroke-width="{1 + 3 * count / highest_count}"/>
    <text x="{label_x}" y="{label_y}" text-anchor="{anchor}" class="detail">{count}</text>

    """
}
