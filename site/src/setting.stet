// All that changes the noise of a walk: what's on the feet, what's under them and what's carried.

pub table Shoes | label: Str | noise: Str {
  slippers      | "Slippers" | "soft pads"
  heels         | "Heels"    | "sharp clicks"
  boots         | "Boots"    | "heavy thuds"
  sneakers      | "Sneakers" | "squeaky taps"
  clogs         | "Clogs"    | "wooden knocks"
  wellies       | "Wellies"  | "rubbery flops"
}

pub table Floor | label: Str | phrase: Str {
  wood          | "Wood"     | "on bare wood"
  carpet        | "Carpet"   | "on carpet"
  stone         | "Stone"    | "on stone"
}

pub table Bag | label: Str  | phrase: Str {
  nothing     | "Nothing"   | ""
  groceries   | "Groceries" | ", with a bag of groceries"
  bottles     | "Bottles"   | ", with a bag of bottles"
}

pub data Setting { shoes: Shoes, floor: Floor = :wood, bag: Bag = :nothing }

// What can be seen once the light is on, such as "Boots on stone, with a bag of bottles".
pub fn Setting.look(self) -> Text { "{@shoes.label} {@floor.phrase}{@bag.phrase}" }

// What can be heard in the dark, such as "heavy thuds on stone".
pub fn Setting.noise(self) -> Text { "{@shoes.noise} {@floor.phrase}{@bag.phrase}" }
