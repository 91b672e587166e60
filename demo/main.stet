// Prints an SVG sample sheet, on which each of the seventeen groups repeats one sprig. The mirrored
// copies are red. The last swatch is an upright damask, with its tile outlined.

import markup

import wallpaper { Cell, Group, PagePoint, Pattern, Shape, Tile }

const swatch_size = 240
const swatch_pitch = 270
const swatches_in_a_row = 6

// The sprig as it was drawn on the page: a curved stem with a leaf on one side.
const sprig = [
  (8.0, 3.0),
  (16.0, 3.0),
  (24.0, 3.5),
  (31.0, 5.5),
  (35.0, 10.0),
  (35.5, 16.0),
  (33.0, 22.0),
  (31.0, 17.0),
  (26.0, 15.0),
  (23.0, 11.0),
  (27.0, 9.5),
  (31.5, 11.5),
  (28.5, 7.0),
  (22.0, 5.5),
]

// The more copies a cell holds, the more room it needs.
fn cell_for(group: Group) -> Cell {
  match group {
    :p1 => Cell(38.0, 28.0, degrees: 70.0)
    :p2 => Cell(52.0, 50.0, degrees: 70.0)
    :pm | :pg => Cell(76.0, 28.0)
    :cm => Cell(50.0, 50.0, degrees: 80.0)
    :pmm | :pmg | :pgg => Cell(78.0, 50.0)
    :cmm => Cell(76.0, 76.0, degrees: 80.0)
    :p4 => Cell(64.0, 64.0)
    :p4m => Cell(84.0, 84.0)
    :p4g => Cell(116.0, 116.0)
    :p3 => Cell(70.0, 70.0, degrees: 120.0)
    :p3m1 | :p31m | :p6 => Cell(80.0, 80.0, degrees: 120.0)
    :p6m => Cell(96.0, 96.0, degrees: 120.0)
  }
}

fn swatch(group: Group) -> Html {
  framed(Int(group), group.name, sprigs(group, cell_for(group)))
}

// On a diamond, cm's mirrors are upright.
fn damask() -> Html {
  cell = Cell.diamond(96.0, 64.0)
  points = points_of(Tile(cell).outline, cell)
  var drawing = sprigs(:cm, cell)
  drawing.push("<polygon points='{points}' fill='none' stroke='black'/>\n")
  framed(Group.all.size, "cm damask, and its tile", drawing)
}

fn sprigs(group: Group, cell: Cell) -> List<Html> {
  motif = Shape.polygon(sprig.map(((x, y)) => cell.snap(PagePoint { x, y }, over: 12_000)))
  far_corner = PagePoint { x: F64(swatch_size), y: F64(swatch_size) }
  window = cell.window(PagePoint { x: 0.0, y: 0.0 }, far_corner)

  var copies = List<Html>()
  for listed in Pattern(group, cell).copies(motif, window) {
    points = points_of(motif.moved(listed.transform), cell)
    color = if listed.handedness == :same { "#24476b" } else { "#c4512f" }
    copies.push("<polygon points='{points}' fill='{color}'/>\n")
  }

  copies
}

fn points_of(shape: Shape, cell: Cell) -> Text {
  corners = shape.points.map(point => cell.to_page(point))
  corners.map(corner => "{corner.x.to_fixed(1)},{corner.y.to_fixed(1)}").join(" ")
}

fn framed(position: Int, title: Str, drawing: [Html]) -> Html {
  left = 30 + position % swatches_in_a_row * swatch_pitch
  top = 40 + position / swatches_in_a_row * (swatch_pitch + 10)
  """
    <text x="{left}" y="{top - 8}">{title}</text>
    <svg x="{left}" y="{top}" width="{swatch_size}" height="{swatch_size}">
    <rect width="100%" height="100%" fill="#f4ecdc"/>
    {drawing}</svg>
    """
}

fn main() {
  swatches = Group.all.map(swatch) + [damask()]
  sheet: Html = """
    <svg xmlns="http://www.w3.org/2000/svg" viewBox="0 0 1650 870" font-family="sans-serif" font-size="18">
    {swatches}</svg>
    """
  Console.print(sheet.text())
}
