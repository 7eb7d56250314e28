// Which columns the table has on a screen of some width, how wide they are, and their decimals.
import ./figures { Places }
import ./load { Vector, zero_vector }
import ./space { Axis }

// The numbers in one row. Its movement is of the whole ship's center: the shift without the row in
// the ordinary table, and the row's effect in the table of changes.
pub data Figures { kg: Int, center: Vector? = none, movement: Vector? }

// The status of a change is a word for an item, and a count for a group.
pub type Field = kg | guessed | status | center(Axis) | movement(Axis)

const ordinary_fields: List<Field> = [
  :kg,
  :guessed,
  :center(:x),
  :center(:y),
  :center(:z),
  :movement(:x),
  :movement(:y),
  :movement(:z),
]

const change_fields: List<Field> = [:kg, :status, :movement(:x), :movement(:y), :movement(:z)]

// The table of changes has no centers, and their room is for its names and not for the bars. The
// movements keep all their decimals until the column in `goes_first` has been left out.
pub table Kind | fields: List<Field> | extra_name_width: Int | goes_first: Field? {
  ordinary     | ordinary_fields     | 0                     | none
  changes      | change_fields       | roomy_centers_width   | :status
}

pub fn Kind.kilograms(self, kg: Int) -> Text {
  match self {
    :ordinary => kg.with_commas()
    :changes => figures.signed_kilograms(kg)
  }
}

// The columns that matter least are left out first.
table Field.importance(self) -> Int {
  :center(_)          => 1
  :guessed or :status => 2
  :movement(:y)       => 3
  :movement(:x)       => 4
  :movement(:z)       => 5
  :kg                 => 6
}

pub table Field.heading(self) -> Str {
  :kg                          => "kg"
  :guessed                     => "Guessed"
  :status                      => "Status"
  :center(:x) or :movement(:x) => "LCG"
  :center(:y) or :movement(:y) => "TCG"
  :center(:z) or :movement(:z) => "VCG"
}

const center_places = 2
const roomy_center_width = 5
const roomy_movement_width = 6

// The three centers and their gaps.
const roomy_centers_width = 3 * roomy_center_width + 4

// A marker, a space and ten letters.
const min_name_width = 12
const max_name_width = 48

// The bars only appear once the names have this much room.
const roomy_name_width = 28
pub const bar_width = 16

// `width` includes the gap before the column. Only the Total row may have fewer than `places`.
pub data Column { field: Field, width: Int, gap: Int, places: Places }

// The figures get the widths that they need, and the names get what's left.
pub data Columns {
  kind: Kind,
  name: Int,
  figures: List<Column>,
  // The movement that fills a bar, if there's room for bars.
  full_bar: Vector? = none,
}

// A roomy format has spare space, which keeps the columns from moving between screens.
data Format { center_places: Places, movement_places: Places, is_roomy: Bool = false }

// The lowest and the highest figure on each axis.
data Extremes { low: Vector = zero_vector, high: Vector = zero_vector }

fn Extremes.add(edit self, vector: Vector?) {
  next = vector else return
  @low = Vector { x: min(@low.x, next.x), y: min(@low.y, next.y), z: min(@low.z, next.z) }
  @high = Vector { x: max(@high.x, next.x), y: max(@high.y, next.y), z: max(@high.z, next.z) }
}

fn Extremes.largest(self, axis: Axis) -> i128 { max(-@low.along(axis), @high.along(axis)) }

// What a table needs room for.
pub type Contents {
  kind: Kind,
  kg_width: Int,
  roomy_kg_width: Int,
  status_width: Int,
  centers: Extremes,
  movements: Extremes,
  longest_movement: Vector,
  total: Figures,
}

// A roomy format has space for `ship_kg`, whichever rows are listed.
pub fn Contents.of<T>(
  kind: Kind,
  rows: [T],
  total: Figures,
  figures_of: fn(T) -> Figures,
  ship_kg: Int,
  status_width: Int = 0,
) -> Contents {
  var centers = Extremes {}, movements = Extremes {}, largest_kg = total.kg.abs()
  var longest_movement = zero_vector, longest = zero_vector.wide_length_squared()
  for row in rows {
    Figures { kg, center, movement } = figures_of(row)
    largest_kg = max(largest_kg, kg.abs())
    centers.add(center)
    movements.add(movement)
    if movement is some(known) and known.wide_length_squared() > longest {
      (longest_movement, longest) = (known, known.wide_length_squared())
    }
  }

  Contents {
    kind,
    kg_width: kind.kilograms(largest_kg).size,
    roomy_kg_width: kind.kilograms(ship_kg).size,
    status_width,
    centers,
    movements,
    longest_movement,
    total,
  }
}

pub fn Columns.fitting(contents: Contents, width: Int) -> Columns {
  shown = most_that_fit(contents, width - min_name_width)
  spare = width - shown.sum(column => column.width)
  (kind, extra) = (contents.kind, contents.kind.extra_name_width)
  if spare >= roomy_name_width + extra + 2 + bar_width {
    Columns {
      kind,
      name: min(spare - 2 - bar_width, max_name_width + extra),
      figures: shown,
      full_bar: contents.longest_movement,
    }
  } else {
    Columns { kind, name: min(spare, max_name_width + extra), figures: shown }
  }
}

// Gives up spare space, then the centers' decimals, then the movements', and only then a column.
fn most_that_fit(contents: Contents, room: Int) -> List<Column> {
  claim result.is_empty() or result.sum(column => column.width) <= room

  // The total's movement can dwarf the rows', so it has no say in how many places they get.
  movements = contents.movements
  most_places = figures.places_for(
    max(movements.largest(:x), max(movements.largest(:y), movements.largest(:z)))
  )
  var formats: List<Format> = [
    Format { center_places, movement_places: most_places, is_roomy: true },
  ]
  for movement_places in reverse 0..=most_places {
    for places in reverse 0..=center_places {
      formats.push(Format { center_places: places, movement_places })
    }
  }

  for least in 1..=Field.kg.importance() {
    kept = contents.kind.fields.filter(field => field.importance() >= least)
    keeps_decimals = contents.kind.goes_first is some(field) and kept.has(field)
    for format in formats {
      if keeps_decimals and format.movement_places < most_places { break }
      columns = kept.map(field => column_for(field, format, contents))
      if columns.sum(column => column.width) <= room { return columns }
    }
  }

  []
}

fn column_for(field: Field, format: Format, contents: Contents) -> Column {
  Contents { centers, movements, .. } = contents
  var places: Places = 0, width = field.heading().size
  match field {
    :kg => width =
      max(width, if format.is_roomy { contents.roomy_kg_width } else { contents.kg_width })
    :guessed => {}
    :status => width = max(width, contents.status_width)
    :center(axis) => {
      places = format.center_places
      width = max(width, centers.width(axis, places, contents.total.center, figures.meters))
      if format.is_roomy {
        width = max(roomy_center_width, figures.meters(-centers.largest(axis), places).size)
      }
    }
    :movement(axis) => {
      places = format.movement_places
      width = max(
        width,
        movements.width(axis, places, contents.total.movement, figures.signed_millimeters),
      )
      if format.is_roomy { width = max(width, roomy_movement_width) }
    }
  }

  gap = if field is :status | :center(:x) | :movement(:x) { 2 } else { 1 }
  Column { field, width: gap + width, gap, places }
}

// The total gets no room for its decimals, which would come out of the names'.
fn Extremes.width(
  self,
  axis: Axis,
  places: Places,
  total: Vector?,
  write: fn(i128, Places) -> Text,
) -> Int {
  rows = max(write(@low.along(axis), places).size, write(@high.along(axis), places).size)
  if total is some(known) { max(rows, write(known.along(axis), 0).size) } else { rows }
}
