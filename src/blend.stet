// Makes less or more of the filter's change to each sample.
import ./model

// A percentage of the filter's change.
pub type Amount = Int where 0 <= it <= 200
pub const full_amount = 100

// Scales the change from a sample's own level to its average, as far as `low` or `high`. This
// is for a vector's lanes, so it has no guards, and gives some byte even for a lane that has no
// pixel.
pub inline fn blended(own: u16, average: u16, amount: Amount, low: u16, high: u16) -> u16 {
  claim result < 256
  claim if own < 256 and average < 256 and high < 256 {
    result == min(max(model.scaled(own, average, amount), low), high)
  }

  size = ((max(own, average) -% min(own, average)) *% u16(amount) +% 50) / 100
  wanted = if average < own { own.saturating_sub(size) } else { own +% size }
  min(max(wanted, low), high) & 255
}

test "every change is scaled to the nearest level, as far as black or white" {
  amount = each(0, 1, 50, 70, 100, 130, 200)
  for own in 0..256 {
    for average in 0..256 {
      change = F64((average - own) * amount) / 100.0
      expect blended(u16(own), u16(average), amount, 0, 255)
        == (F64(own) + change.round()).to_int_clamped(0, 255)
    }
  }
}
