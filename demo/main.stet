// Nests parts on an offcut that has a flaw in it, and prints the layout as an SVG picture. Each
// part goes to the lowest free position, and is then an obstacle for the rest.

import shapefit { Polygon, Space }

const width = 8000
const height = 5000

data Part { name: Text, color: Text, count: Size, pieces: List<Polygon> }

// A part that isn't convex is given as several polygons that are.
fn parts() -> List<Part> {
  bracket = [Polygon.rectangle(0, 0, 1600, 500), Polygon.rectangle(0, 0, 500, 1500)]
  arch = [
    Polygon.rectangle(0, 0, 350, 1000),
    Polygon.rectangle(1150, 0, 1500, 1000),
    Polygon([(0, 1000), (1500, 1000), (1200, 1400), (300, 1400)]),
  ]

  nut = Polygon([(200, 0), (600, 0), (800, 350), (600, 700), (200, 700), (0, 350)])
  gusset = Polygon([(600, 0), (600, 600), (0, 600)])
  [
    Part { name: "arch", color: "#e9a23b", count: 4, pieces: arch },
    Part { name: "bracket", color: "#4f8fc0", count: 5, pieces: bracket },
    Part { name: "nut", color: "#62a87c", count: 12, pieces: [nut] },
    Part { name: "gusset", color: "#d1675a", count: 24, pieces: [gusset] },
  ]
}

// In an SVG, y grows downward.
fn draw(polygon: Polygon, color: Str, tooltip: Str) {
  points = polygon.corners.map(corner => "{corner.x},{height - corner.y}").join(" ")
  Console.print("<polygon points='{points}' fill='{color}' stroke='#333' stroke-width='8'>")
  Console.print("<title>{tooltip}</title></polygon>")
}

fn main() {
  sheet = Polygon([(900, 0), (7000, 300), (width, 2600), (7400, height), (0, height), (0, 1700)])
  flaw = Polygon([(3700, 1900), (4500, 2100), (4300, 2700), (3600, 2500)])
  Console.print("<svg xmlns='http://www.w3.org/2000/svg' viewBox='0 0 {width} {height}'>")
  draw(sheet, "#eee8dc", "sheet")
  draw(flaw, "#444", "flaw")

  var obstacles: List<List<Polygon>> = [[flaw]]
  for part in parts() {
    for _ in 0..part.count {
      placement = Space(part.pieces, sheet, obstacles).lowest() else {
        Log.line("there's no room for another {part.name}")
        break
      }

      tooltip = "{part.name} at {placement.position}, touching {placement.touched}"
      placed = part.pieces.map(piece => piece.footprint(placement.position))
      for piece in placed { draw(piece, part.color, tooltip) }
      obstacles.push(placed)
    }
  }

  Console.print("</svg>")
}
