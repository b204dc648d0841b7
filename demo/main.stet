// Nests drawn parts on an offcut that has two bites and a flaw, and prints the layout as an SVG
// picture. Each part goes to the lowest free position, and is then an obstacle for the rest.

import shapefit { Figure, Polygon, Position, Space }

const width = 8000
const height = 5000

type Ring = List<(Int, Int)>

data Part { name: Text, color: Text, count: Size = 1, outline: Ring, holes: List<Ring> = [] }

fn offcut() -> Part {
  outline: Ring = [
    (900, 0),
    (3000, 100),
    (3400, 900),
    (4100, 150),
    (7000, 300),
    (width, 2600),
    (6400, 3200),
    (6400, height),
    (0, height),
    (0, 1700),
  ]

  flaw: Ring = [(3700, 1900), (4500, 2100), (4300, 2700), (3600, 2500)]
  Part { name: "offcut", color: "#eee8dc", outline, holes: [flaw] }
}

// A frame's window has room for a nut.
fn parts() -> List<Part> {
  frame: Ring = [(0, 0), (1500, 0), (1500, 1400), (0, 1400)]
  window: Ring = [(300, 300), (1200, 300), (1200, 1100), (300, 1100)]
  arch: Ring = [
    (0, 0),
    (350, 0),
    (350, 1000),
    (1150, 1000),
    (1150, 0),
    (1500, 0),
    (1500, 1000),
    (1200, 1400),
    (300, 1400),
    (0, 1000),
  ]

  bracket: Ring = [(0, 0), (1600, 0), (1600, 500), (500, 500), (500, 1500), (0, 1500)]
  nut: Ring = [(200, 0), (600, 0), (800, 350), (600, 700), (200, 700), (0, 350)]
  gusset: Ring = [(600, 0), (600, 600), (0, 600)]
  [
    Part { name: "frame", color: "#9b7bb8", count: 2, outline: frame, holes: [window] },
    Part { name: "arch", color: "#e9a23b", count: 3, outline: arch },
    Part { name: "bracket", color: "#4f8fc0", count: 3, outline: bracket },
    Part { name: "nut", color: "#62a87c", count: 10, outline: nut },
    Part { name: "gusset", color: "#d1675a", count: 20, outline: gusset },
  ]
}

// In an SVG, y grows downward.
fn draw(part: Part, at: Position, tooltip: Str) {
  (right, up) = at.to_floats()
  var path = ""
  for ring in part.holes + [part.outline] {
    points = ring.map(((x, y)) => "{F64(x) + right},{F64(height - y) - up}")
    path.add("M{points.join(" ")}Z")
  }

  Console.print("<path d='{path}' fill='{part.color}' fill-rule='evenodd' stroke='#333'")
  Console.print("  stroke-width='8'><title>{tooltip}</title></path>")
}

fn main() {
  sheet = offcut()
  container = Figure(sheet.outline, sheet.holes)
  Console.print("<svg xmlns='http://www.w3.org/2000/svg' viewBox='0 0 {width} {height}'>")
  draw(sheet, Position(0, 0), sheet.name)

  var obstacles = List<List<Polygon>>()
  for part in parts() {
    pieces = Figure(part.outline, part.holes).pieces
    for _ in 0..part.count {
      placement = Space.in_figure(pieces, container, obstacles).lowest() else {
        Log.line("there's no room for another {part.name}")
        break
      }

      at = placement.position
      draw(part, at, "{part.name} at {at}, touching {placement.touched}")
      obstacles.push(pieces.map(piece => piece.footprint(at)))
    }
  }

  Console.print("</svg>")
}
