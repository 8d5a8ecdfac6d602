// Draws a few awkward shapes as an SVG picture, each with its largest circle, its largest level
// label and its largest turned one. Each prefers the middle, which centers those on the runway.

import deepest { Point, Polygon, Spot, TurnedSpot }
import markup
import math { tau }
import vectors { vec2 }

const panel_size = 240

data Sample { name: Text, shape: List<Polygon> }

// Returns points along part of a circle. The angles are in turns.
fn arc(center: Point, radius: F64, from: F64 = 0.0, to: F64 = 1.0) -> List<Point> {
  List.filled_by(61, step => {
    angle = tau * (from + (to - from) * F64(step) / 60.0)
    center + vec2(angle.cos(), angle.sin()) * radius
  })
}

fn ring(pairs: [(F64, F64)]) -> List<Point> { pairs.map(((x, y)) => vec2(x, y)) }

fn samples() -> List<Sample> {
  middle = vec2(120.0, 120.0)
  crescent = arc(middle, 100, 0.125, 0.875) + arc(vec2(158.0, 120.0), 78, 0.8185, 0.1815)
  mainland = ring([(20, 30), (215, 20), (222, 62), (98, 68), (112, 150), (75, 222), (18, 170)])
  lake = ring([(40, 52), (72, 60), (58, 88)])
  island = ring([(140, 105), (205, 95), (222, 170), (170, 215), (150, 165)])
  runway = ring([(18, 185), (196, 28), (218, 53), (40, 210)])
  [
    Sample { name: "Crescent", shape: [Polygon { outline: crescent }] },
    Sample {
      name: "Ring",
      shape: [Polygon { outline: arc(middle, 100), holes: [arc(vec2(132.0, 108.0), 58)] }],
    },
    Sample {
      name: "Islands",
      shape: [Polygon { outline: mainland, holes: [lake] }, Polygon { outline: island }],
    },
    Sample { name: "Runway 04/22", shape: [Polygon { outline: runway }] },
  ]
}

fn path_of(shape: [Polygon]) -> Text {
  var path = ""
  for polygon in shape {
    for points in [polygon.outline] + polygon.holes {
      path.add("M{points.map(point => "{point.x.to_fixed(1)},{point.y.to_fixed(1)}").join(" ")}Z")
    }
  }

  path
}

fn draw_circle(spot: Spot) -> Html {
  (x, y) = (spot.anchor.x.to_fixed(2), spot.anchor.y.to_fixed(2))
  """
    <circle cx="{x}" cy="{y}" r="{spot.clearance.to_fixed(2)}" fill="#f2a65a"/>
    <circle cx="{x}" cy="{y}" r="3" fill="#22333b"/>
    """
}

fn draw_label(spot: Spot, name: Str) -> Html {
  corner = spot.anchor - vec2(spot.width, spot.height) / 2.0
  """
    <rect x="{corner.x.to_fixed(2)}" y="{corner.y.to_fixed(2)}" width="{spot.width.to_fixed(2)}"
      height="{spot.height.to_fixed(2)}" fill="#f2a65a"/>
    <text x="{spot.anchor.x.to_fixed(2)}" y="{spot.anchor.y.to_fixed(2)}" dy="0.35em"
      font-size="{(spot.height * 0.75).to_fixed(2)}">{name}</text>
    """
}

fn draw_turned_label(spot: TurnedSpot, name: Str) -> Html {
  (x, y) = (spot.anchor.x.to_fixed(2), spot.anchor.y.to_fixed(2))
  """
    <path d="{path_of([Polygon { outline: spot.corners }])}" fill="#f2a65a"/>
    <text transform="translate({x} {y}) rotate({spot.angle.to_fixed(2)})" dy="0.35em"
      font-size="{(spot.height * 0.75).to_fixed(2)}">{name}</text>
    """
}

fn caption_of(width: F64, height: F64, squares: Size) -> Text {
  "{width.to_fixed(1)} by {height.to_fixed(1)}, after {squares} squares"
}

fn draw_panel(column: Int, row: Int, shape: [Polygon], caption: Str, figure: Html) -> Html {
  """
    <g transform="translate({column * panel_size} {row * (panel_size + 20)})">
    <path d="{path_of(shape)}" fill="#cfe3d8" fill-rule="evenodd" stroke="#22333b"/>
    {figure}
    <text x="120" y="244" font-size="12">{caption}</text>
    </g>
    """
}

fn main() {
  var panels = List<Html>()
  for column, sample in samples() {
    circle =
      deepest.largest_circle(sample.shape, tolerance: 0.01, budget: 10_000, prefer_middle: true)
    panels.push(
      draw_panel(
        column,
        0,
        sample.shape,
        caption_of(circle.width, circle.height, circle.squares_examined),
        draw_circle(circle),
      )
    )

    // A letter is about half as wide as it's tall.
    width = F64(sample.name.size) / 2.0
    label = deepest.largest_box(
      sample.shape,
      width,
      height: 1,
      tolerance: 0.01,
      budget: 10_000,
      prefer_middle: true,
    )
    panels.push(
      draw_panel(
        column,
        1,
        sample.shape,
        caption_of(label.width, label.height, label.squares_examined),
        draw_label(label, sample.name),
      )
    )

    turned = deepest.largest_turned_box(
      sample.shape,
      width,
      height: 1,
      least_angle: -90,
      greatest_angle: 90,
      tolerance: 0.01,
      budget: 100_000,
      prefer_middle: true,
    )
    caption = caption_of(turned.width, turned.height, turned.squares_examined)
    panels.push(
      draw_panel(column, 2, sample.shape, caption, draw_turned_label(turned, sample.name))
    )
  }

  picture: Html = """
    <svg xmlns="http://www.w3.org/2000/svg" viewBox="0 0 960 780" font-family="sans-serif"
      text-anchor="middle"><rect width="960" height="780" fill="white"/>{panels}</svg>
    """

  Console.print(picture.text())
}
