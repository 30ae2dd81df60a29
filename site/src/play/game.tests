// Each part of the game has its tests beside it, in game/.

// This helper can't be in helpers/, since only the game's own tests may write its stores.
pub fn set_stores(edit game: Game, port: Port, minutes: Int) { game.stores[port] = Store(minutes) }
