// The water in one snail's body. Other modules can only change it through these methods, so no
// snail can dry out, whatever they ask of it.
import json { Json }

pub const full = 1000

// A snail seals itself in rather than spend the last of its water.
pub const reserve = 100

// A sealed snail waits for this much, so that it doesn't come out only to seal up again.
pub const enough_to_wake = 450

// README.md gives these as a tenth and 45%.
claim reserve * 10 == full and enough_to_wake * 100 == full * 45

pub type Amount = Int where 0 <= it <= full

pub type Moisture { pub readonly level: Amount, pub readonly is_sealed: Bool = false }
  claim @level >= reserve
  // This is the harm to rule out, whatever the reserve is set to.
  claim @level > 0

pub Moisture is Json

pub fn Moisture.new(level: Amount) -> Moisture { Moisture { level: max(level, reserve) } }

// Pays for some work, or else seals the snail in. Returns whether the work may go ahead.
pub fn Moisture.spend(edit self, cost: Amount) -> Bool {
  claim result == (not old @is_sealed and old @level - cost >= reserve)
  claim @level == old @level - (if result { cost } else { 0 })
  claim @is_sealed == not result

  if @level - cost < reserve { @is_sealed = true }
  if @is_sealed { return false }
  @level -= cost
  true
}

// Takes as much of the offered water as there's room for, and returns how much that was.
pub fn Moisture.drink(edit self, offered: Amount) -> Amount {
  claim result == min(offered, full - old @level)
  claim @level == old @level + result
  claim @is_sealed == (old @is_sealed and @level < enough_to_wake)

  taken = min(offered, full - @level)
  @level += taken
  if @level >= enough_to_wake { @is_sealed = false }
  taken
}
