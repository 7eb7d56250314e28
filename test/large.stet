// Browses 100,000 items in 1,000 compartments, and checks the totals both ways. Then it
// compares them with an earlier revision, in which nearly all of them differ, with and without a
// margin.
import io
import random
import ./driver

const item_count = 100_000
const bases = ["guessed", "calculated", "weighed"]

fn save_rooms() {
  var rooms = Text(driver.room_header)
  for deck in 0..10 {
    for zone in 0..25 {
      for room in 0..4 {
        (x, y, z) = (zone * 8, room * 8 - 16, deck * 3)
        rooms.add("Deck {deck} > Zone {zone} > Room {room},{x},{x + 8},{y},{y + 8},{z},{z + 3}\n")
      }
    }
  }

  io.save("rooms.csv", rooms)
}

// Returns the kilograms that count, how many of those are guessed, and what a margin of 10% adds.
fn save_items(file: Path, seed: u64) -> (Int, Int, Int) {
  var rng = random.new(seed), kg_counted = 0, kg_guessed = 0, kg_margin = 0
  var items = Text(driver.item_header)
  for id in 0..item_count {
    // In each twenty, the first is a weighed assembly of the next three, the fifth is a guessed
    // assembly that outweighs its one part, and the last two are pipes.
    place = id % 20
    basis = match place {
      0 => "weighed"
      4 => "guessed"
      else => bases[rng.below(3)]
    }

    part_of: Text = if 1 <= place <= 3 or place == 5 { "{id - place % 4}" } else { "" }
    far_end: Text = if place >= 18 { "{rng.below(220)},{rng.below(33) - 16}," } else { ",," }
    kg = match place {
      0 => 1 + rng.below(900)  // At 0 kg it would be refused.
      4 => 900
      else => rng.below(900)
    }

    items.add("{id},Item {id},System {id % 9} > Group {id % 61},{part_of},{kg},{basis},")
    items.add("{rng.below(200)},{rng.below(33) - 16},{rng.below(30)},{far_end}\n")
    if part_of.is_empty() {
      kg_counted += kg
      if basis == "guessed" {
        kg_guessed += kg
        kg_margin += (kg + 5) / 10
      }
    } else if place == 5 and basis != "guessed" {
      kg_guessed -= kg  // That much of its assembly is no longer a guess.
    }
  }

  io.save(file, items)
  (kg_counted, kg_guessed, kg_margin)
}

fn total_of(change: Int) -> Text {
  "Total {if change > 0 { "+" } else { "" }}{change.with_commas()} "
}

fn main() {
  save_rooms()
  (kg_counted, kg_guessed, kg_margin) = save_items("items.csv", 1)
  (total, guesses) = ("Total {kg_counted.with_commas()} ", "Total {kg_guessed.with_commas()} ")
  driver.browse([
    ("", total),
    ("g", guesses),
    ("v", "Deck 0"),
    ("", guesses),
    ("g", total),
    ("i", "85,000 items"),
    ("rrrrr", "85,000 items by name"),
    ("\x1b[F", "Rest of Item 99984:"),
    ("\r", "In these compartments"),
  ])

  (kg_before, kg_guessed_before, kg_margin_before) = save_items("earlier.csv", 2)
  (change, guessed_change) =
    (total_of(kg_counted - kg_before), total_of(kg_guessed - kg_guessed_before))
  driver.browse(
    steps: [
      ("", total),
      ("c", "{change}85,000 items"),
      ("g", guessed_change),
      ("v", "Changes by compartment"),
      ("", guessed_change),
      ("g", change),
      ("i", "85,000 items by pull"),
      ("rrrrr", "85,000 items by name"),
      ("\x1b[F", "Rest of Item 99984:"),
      ("\r", "Today: Rest of Item 99984"),
    ],
    has_earlier: true,
  )

  driver.browse(
    steps: [
      ("", "Total {(kg_counted + kg_margin).with_commas()} "),
      ("g", "Total {(kg_guessed + kg_margin).with_commas()} "),
      ("gc", total_of(kg_counted + kg_margin - kg_before - kg_margin_before)),
      ("", "margin 10%"),
    ],
    has_earlier: true,
    has_margin: true,
  )
}
