// Types into the built program, and checks what it draws and what its help says.
import io
import ./driver

fn main() {
  io.save("items.csv", "{driver.item_header}1,Keel,Hull,,1200,guessed,0,0,0,30,,\n")
  io.save("rooms.csv", "{driver.room_header}Hold,0,20,-4,4,0,5\n")
  driver.browse([("", "1,200 kg"), ("v", "Hold 800")])

  help = driver.help()
  for name in ["ITEMS", "COMPARTMENTS", "--since EARLIER", "--margin PERCENT"] {
    if not help.contains(name) { panic("the help doesn't name {name}") }
  }
}
