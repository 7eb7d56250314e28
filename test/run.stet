// Types into the built program, and checks what it draws.
import io
import ./driver

fn main() {
  io.save(
    "items.csv",
    "id,name,system,part_of,kg,basis,x,y,z,x2,y2,z2\n1,Keel,Hull,,1200,guessed,0,0,0,30,,\n",
  )
  io.save("rooms.csv", "compartment,x_min,x_max,y_min,y_max,z_min,z_max\nHold,0,20,-4,4,0,5\n")
  driver.browse([("", "1,200 kg"), ("v", "Hold 800")])
}
