// What the neighbors bring.
import ../../share/bake { Bake }
import ../../share/plan { Needs, needs }

pub fn bake_of(dish: Str, wanted: Needs) -> Bake { Bake { dish, needs: wanted, note: "" } }

// In the oven that `add_day` lends, this can go in at 13:30, 13:45 or 14:00.
pub fn bread(dish: Str = "Rye", tins: Int = 4) -> Bake {
  bake_of(dish, needs(tins, 200, 250, 45, rise: 120))
}
