// Types into the built program, and checks what it draws.
import io
import ./driver

fn main() {
  io.save("items.csv", "{driver.item_header}1,Keel,Hull,,1200,guessed,0,0,0,30,,\n")
  io.save("rooms.csv", "{driver.room_header}Hold,0,20,-4,4,0,5\n")
  driver.browse([("", "1,200 kg"), ("v", "Hold 800")])
}
