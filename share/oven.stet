// The oven on one afternoon. Its times are minutes after it opens to the neighbors.

pub type StartHeat = Int where 150 <= it <= 350, "Enter a heat from 150 to 350 °C."
pub type Hours = Int where 2 <= it <= 10, "Lend the oven for 2 to 10 hours."

// `start_heat` is what's left, in °C, when the baker's own loaves come out.
pub data Oven { start_heat: StartHeat, hours: Hours }

pub fn Oven.closing(self) -> Int { @hours * 60 }
