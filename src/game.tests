// Only this file can see inside a Game, so it lets the other tests look behind the screen. The
// tests themselves are in a file for each topic, and what they share is in helpers.tests.
pub fn world_of(game: Game) -> edit World { game.world }
pub fn house_of(game: Game) -> edit House { game.house }
