// The three breakers and the freighters. A vessel's id is its place in the roster.
import ../rules/grid { Cell }
import ../rules/passage { Hull }
import ./chart

pub data Ship { name: Text, hull: Hull }

pub const breaker_count = 3

// The weakest hulls come first, and so get the places closest behind a breaker.
pub const roster: List<Ship> = built(:breaker, ["Sisu", "Ymer", "Tarmo"])
  + built(:light, ["Tern", "Dunlin", "Plover", "Pipit", "Wren", "Linnet"])
  + built(:medium, ["Eider", "Fulmar", "Skua", "Gannet", "Puffin"])
  + built(:strong, ["Walrus", "Narwhal", "Bowhead"])

fn built(hull: Hull, names: [Str]) -> List<Ship> { names.map(name => Ship { name, hull }) }

// How many crates a hull holds.
pub table capacity(hull: Hull) -> Int {
  :light   => 3
  :medium  => 4
  :strong  => 6
  :breaker => 0
}

pub fn home(id: Int) -> Cell {
  if id < breaker_count { chart.breaker_berths[id] } else { chart.anchorages[id - breaker_count] }
}
