// What the neighbors bring.
import ../../share/bake { Bake }
import ../../share/plan { needs }

// In the oven that `add_day` lends, this can go in at 13:30, 13:45 or 14:00.
pub fn bread(dish: Str = "Rye", tins: Int = 4) -> Bake {
  Bake { dish, needs: needs(tins, 200, 250, 45, rise: 120), note: "" }
}
