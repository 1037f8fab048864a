type Node = Size where it < 6

// A straight piece of a route, as the rectangle that it spans.
data Span { left: Int, right: Int, top: Int, bottom: Int }

fn spans(route: [Point]) -> List<Span> {
  List.filled_by(route.size - 1, at => {
    (a, b) = (route[at], route[at + 1])
    Span { left: min(a.x, b.x), right: max(a.x, b.x), top: min(a.y, b.y), bottom: max(a.y, b.y) }
  })
}

fn Span.runs_along(self, other: Span) -> Bool {
  (@left == @right) == (other.left == other.right)
    and @left <= other.right
    and other.left <= @right
    and @top <= other.bottom
    and other.top <= @bottom
}

fn Box.touches(self, point: Point) -> Bool {
  0 <= point.x <= 100 and @top <= point.y <= @top + @height
}

test "arrows join their boxes, and neither cross a box nor run along each other" (
  pairs: List<(Node, Node)>,
) {
  links = Set.of(pairs.filter(((from, to)) => from != to)).map(((from, to)) => Link { from, to })
  layout = Layout.of(6, 100, links)
  for at, route in layout.routes {
    expect layout.boxes[links[at].from].touches(route[0])
    expect layout.boxes[links[at].to].touches(route[route.size - 1])
    for span in spans(route) {
      expect layout.left <= span.left
        and span.right <= layout.right
        and span.bottom <= layout.bottom
      expect layout.boxes.all(box => {
        span.right <= 0
          or span.left >= 100
          or span.bottom <= box.top
          or span.top >= box.top + box.height
      })

      expect not layout.routes[..at].any(other => spans(other).any(each => each.runs_along(span)))
    }
  }
}

// No diagram of this many boxes has more arrows, so this test's time limit covers them all.
test "an arrow between every two of 500 boxes takes seconds, not minutes" {
  var links = List<Link>()
  for from in 0..500 {
    for to in 0..500 {
      if from != to { links.push(Link { from, to }) }
    }
  }

  expect Layout.of(500, 100, links).routes.size == links.size
}
