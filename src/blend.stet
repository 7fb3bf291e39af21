// Makes less or more of the filter's change to each sample.
import ./model

// A percentage of the filter's change.
pub type Amount = Int where 0 <= it <= 200
pub const full_amount = 100

// Scales the change from a sample's own level to its filtered one. This is for a vector's lanes, so
// it has no guards, and its answer is only right if both are bytes.
pub inline fn scaled(own: u16, filtered: u16, amount: Amount) -> u16 {
  claim if own < 256 and filtered < 256 { result == max(model.scaled(own, filtered, amount), 0) }

  size = ((max(own, filtered) -% min(own, filtered)) *% u16(amount) +% 50) / 100
  if filtered < own { own.saturating_sub(size) } else { own +% size }
}

test "every change is scaled to the nearest level, as far as black" {
  amount = each(0, 1, 50, 70, 100, 130, 200)
  for own in 0..256 {
    for filtered in 0..256 {
      change = F64((filtered - own) * amount) / 100.0
      expect scaled(u16(own), u16(filtered), amount)
        == (F64(own) + change.round()).to_int_clamped(0, 510)
    }
  }
}
