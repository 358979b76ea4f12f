// A layout as players read and write it: a picture in rows of text, and the ducks' patrols.
import error
import json { Json }
import ./grid { Cell, Column, Row, cell_at, cell_count, gate, height, lettuce, width }
import ./layout { Ground, Grounds, Layout, Patrol, Refusal }

pub data Spot is Json { x: Column, y: Row }
pub data Duck is Json { from: Spot, to: Spot }
pub data Plan is Json { rows: List<Text>, ducks: List<Duck> }

pub fn spot_of(cell: Cell) -> Spot { Spot { x: grid.column_of(cell), y: grid.row_of(cell) } }

fn Spot.cell(self) -> Cell { cell_at(@x, @y) }

pub fn symbol_at(ground: Grounds, cell: Cell) -> u8 {
  if cell == gate { 'G' } else if cell == lettuce { 'L' } else { ground[cell].symbol }
}

// Returns a picture that has one symbol for each cell.
pub fn draw(symbol: fn(Cell) -> u8) -> List<Text> {
  var rows = List<Text>()
  for y in 0..height {
    var row = ""
    for x in 0..width { row.push_char(Char(symbol(cell_at(x, y)))) }
    rows.push(row)
  }

  rows
}

pub fn plan_of(bed: Layout) -> Plan {
  Plan {
    rows: draw(cell => symbol_at(bed.ground, cell)),
    ducks: bed.ducks.map(duck => Duck { from: spot_of(duck.from), to: spot_of(duck.to) }),
  }
}

// Fails with a 400 that says what's wrong.
pub fn Plan.to_layout(self) -> Layout {
  ground = read_rows(@rows)
  patrols = @ducks.map(duck => Patrol { from: duck.from.cell(), to: duck.to.cell() })
  Layout(ground, patrols) catch refusal { fail explain(refusal) }
}

fn read_rows(rows: [Text]) -> Grounds {
  if rows.size != height or rows.any(row => row.size != width) {
    fail error.bad_request("a bed is {height} rows of {width} symbols", code: "bad_rows")
  }

  var ground: Grounds = [:soil; cell_count]
  for cell in 0..cell_count {
    Spot { x, y } = spot_of(cell)
    symbol = rows[y][x]
    if cell == gate or cell == lettuce {
      if symbol != symbol_at(ground, cell) { fail explain(:covers_gate_or_lettuce) }
      continue
    }

    ground[cell] = Ground.all.first_where(kind => kind.symbol == symbol)
      else fail error.bad_request(
        "x {x}, y {y} has to be . for soil, # for edging or = for copper",
        "bad_rows",
      )
  }

  ground
}

fn explain(refusal: Refusal) -> error.Error {
  match refusal {
    :no_path => error.bad_request("the snails need a path to the lettuce", code: "no_path")
    :covers_gate_or_lettuce =>
      error.bad_request("the middle row has to begin with G and end with L", code: "bad_rows")
    :too_much(kind) =>
      error.bad_request("a bed has at most {kind.most} cells of {kind}", code: "too_many_pieces")
    :too_many_ducks =>
      error.bad_request("a bed has at most {layout.max_ducks} ducks", code: "too_many_pieces")
    :bad_patrol => error.bad_request(
      "a patrol is 2 to {layout.longest_patrol} cells of one row or column",
      code: "bad_patrol",
    )
    :blocked_patrol =>
      error.bad_request("a patrol can't cross edging, the gate or the lettuce", code: "bad_patrol")
  }
}
