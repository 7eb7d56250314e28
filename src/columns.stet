// Which columns the table has on a screen of some width, how wide they are, and their decimals.
import ./changes { Change }
import ./comparison { Comparison }
import ./figures { Places }
import ./listing { Row }
import ./load { Vector }
import ./ship { Ship }
import ./space { Axis }

// The status of a change is a word for an item, and a count for a group.
pub type Field = kg | guessed | status | center(Axis) | shift(Axis)

const ordinary_fields: List<Field> = [
  :kg,
  :guessed,
  :center(:x),
  :center(:y),
  :center(:z),
  :shift(:x),
  :shift(:y),
  :shift(:z),
]

const change_fields: List<Field> = [:kg, :status, :shift(:x), :shift(:y), :shift(:z)]

// The columns that matter least are left out first.
table Field.importance(self) -> Int {
  :center(_)          => 1
  :guessed or :status => 2
  :shift(:y)          => 3
  :shift(:x)          => 4
  :shift(:z)          => 5
  :kg                 => 6
}

pub table Field.heading(self) -> Str {
  :kg                       => "kg"
  :guessed                  => "Guessed"
  :status                   => "Status"
  :center(:x) or :shift(:x) => "LCG"
  :center(:y) or :shift(:y) => "TCG"
  :center(:z) or :shift(:z) => "VCG"
}

const center_places = 2
const roomy_center_width = 5
const roomy_shift_width = 6

// The three centers and their gaps.
const roomy_centers_width = 3 * roomy_center_width + 4

// A marker, a space and ten letters.
const min_name_width = 12
const max_name_width = 48

// The bars only appear once the names have this much room.
const roomy_name_width = 28
pub const bar_width = 16

// `width` includes the gap before the column. Only the Total row may have fewer than `places`.
pub data Column { field: Field, width: Int, gap: Int, places: Places }

// The figures get the widths that they need, and the names get what's left.
pub data Columns {
  name: Int,
  figures: List<Column>,
  // The shift that fills a bar, if there's room for bars.
  full_bar: Vector? = none,
}

// A roomy format has spare space, which keeps the columns from moving between screens.
data Format { center_places: Places, shift_places: Places, is_roomy: Bool = false }

const zero = Vector { x: 0, y: 0, z: 0 }

// The lowest and the highest figure on each axis.
data Extremes { low: Vector = zero, high: Vector = zero }

fn Extremes.add(edit self, vector: Vector?) {
  next = vector else return
  @low = Vector { x: min(@low.x, next.x), y: min(@low.y, next.y), z: min(@low.z, next.z) }
  @high = Vector { x: max(@high.x, next.x), y: max(@high.y, next.y), z: max(@high.z, next.z) }
}

fn Extremes.largest(self, axis: Axis) -> i128 { max(-@low.along(axis), @high.along(axis)) }

// What a table needs room for.
pub type Contents {
  fields: List<Field>,
  kg_width: Int,
  roomy_kg_width: Int,
  status_width: Int = 0,
  centers: Extremes,
  shifts: Extremes,
  longest_shift: Vector,
  total_center: Vector?,
  total_shift: Vector?,
}

pub fn Contents.of_rows(rows: [Row], total: Row, ship: Ship) -> Contents {
  var centers = Extremes {}, shifts = Extremes {}, longest_shift = zero, longest: i128 = 0
  for row in rows {
    centers.add(row.center)
    shifts.add(row.shift)
    if row.shift is some(shift) and shift.length_squared() > longest {
      (longest_shift, longest) = (shift, shift.length_squared())
    }
  }

  Contents {
    fields: ordinary_fields,
    kg_width: total.load.kg.with_commas().size,
    roomy_kg_width: ship.total.kg.with_commas().size,
    centers,
    shifts,
    longest_shift,
    total_center: total.center,
    total_shift: total.shift,
  }
}

pub fn Contents.of_changes(rows: [Change], total: Change, compared: Comparison) -> Contents {
  var effects = Extremes {}, longest_shift = zero, longest = zero.wide_length_squared()
  var largest_kg = total.load.kg.abs()
  for row in rows {
    effects.add(row.effect)
    largest_kg = max(largest_kg, row.load.kg.abs())
    if row.effect is some(effect) and effect.wide_length_squared() > longest {
      (longest_shift, longest) = (effect, effect.wide_length_squared())
    }
  }

  heavier_kg = max(compared.earlier.ship.total.kg, compared.today.ship.total.kg)
  Contents {
    fields: change_fields,
    kg_width: figures.signed_kilograms(largest_kg).size,
    roomy_kg_width: figures.signed_kilograms(heavier_kg).size,
    status_width: max("changed".size, total.items_text().size),
    centers: Extremes {},
    shifts: effects,
    longest_shift,
    total_center: none,
    total_shift: total.effect,
  }
}

pub fn Columns.fitting(contents: Contents, width: Int) -> Columns {
  shown = most_that_fit(contents, width - min_name_width)
  spare = width - shown.sum(column => column.width)

  // If a table has no centers, their room is for the names and not for the bars.
  extra = if contents.fields.has(:center(:x)) { 0 } else { roomy_centers_width }
  if spare >= roomy_name_width + extra + 2 + bar_width {
    Columns {
      name: min(spare - 2 - bar_width, max_name_width + extra),
      figures: shown,
      full_bar: contents.longest_shift,
    }
  } else {
    Columns { name: min(spare, max_name_width + extra), figures: shown }
  }
}

// Gives up spare space, then the centers' decimals, then the shifts', and only then a column.
// But a change's status goes before any decimals.
fn most_that_fit(contents: Contents, room: Int) -> List<Column> {
  claim result.is_empty() or result.sum(column => column.width) <= room

  // The total's shift can dwarf the rows', so it has no say in how many places they get.
  shifts = contents.shifts
  most_places =
    figures.places_for(max(shifts.largest(:x), max(shifts.largest(:y), shifts.largest(:z))))
  var formats: List<Format> = [Format { center_places, shift_places: most_places, is_roomy: true }]
  for shift_places in reverse 0..=most_places {
    for places in reverse 0..=center_places {
      formats.push(Format { center_places: places, shift_places })
    }
  }

  for least in 1..=Field.kg.importance() {
    kept = contents.fields.filter(field => field.importance() >= least)
    for format in formats {
      if kept.has(:status) and format.shift_places < most_places { break }
      columns = kept.map(field => column_for(field, format, contents))
      if columns.sum(column => column.width) <= room { return columns }
    }
  }

  []
}

fn column_for(field: Field, format: Format, contents: Contents) -> Column {
  Contents { centers, shifts, .. } = contents
  var places: Places = 0, width = field.heading().size
  match field {
    :kg => width =
      max(width, if format.is_roomy { contents.roomy_kg_width } else { contents.kg_width })
    :guessed => {}
    :status => width = max(width, contents.status_width)
    :center(axis) => {
      places = format.center_places
      width = max(width, centers.width(axis, places, contents.total_center, figures.meters))
      if format.is_roomy {
        width = max(roomy_center_width, figures.meters(-centers.largest(axis), places).size)
      }
    }
    :shift(axis) => {
      places = format.shift_places
      width =
        max(width, shifts.width(axis, places, contents.total_shift, figures.signed_millimeters))
      if format.is_roomy { width = max(width, roomy_shift_width) }
    }
  }

  gap = if field is :status | :center(:x) | :shift(:x) { 2 } else { 1 }
  Column { field, width: gap + width, gap, places }
}

// The total gets no room for its decimals, which would come out of the names'.
fn Extremes.width(
  self,
  axis: Axis,
  places: Places,
  total: Vector?,
  write: fn(i128, Places) -> Text,
) -> Int {
  rows = max(write(@low.along(axis), places).size, write(@high.along(axis), places).size)
  if total is some(known) { max(rows, write(known.along(axis), 0).size) } else { rows }
}
