// Stray keys, which a test presses on top of the pilot's.
import ../game { Command }

// A delay in ticks, and the key that comes after it.
pub type Stray = (u8, Command)

// For the tests that do a lot of work for each key.
pub type FewStrays = List<Stray> where it.size <= 16

pub type StrayKeys { strays: List<Stray>, used: Int = 0, idle: Int = 0 }

pub fn StrayKeys.new(strays: [Stray]) -> StrayKeys { StrayKeys { strays } }

// Call this once a tick. It returns the next key once its delay is over, and only the ticks that
// count go towards that.
pub fn StrayKeys.tick(edit self, counts: Bool = true) -> Command? {
  if counts { @idle += 1 }
  (delay, stray) = try @strays.get(@used)
  if @idle < delay { return none }
  (@used, @idle) = (@used + 1, 0)
  stray
}
