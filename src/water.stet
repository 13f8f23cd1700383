// The quantities that the service deals in. All water is counted in whole megalitres.
import json { Json }

// The most that a caller can enter, which is over ten times what all of Australia's dams hold.
pub const max_volume = 1_000_000_000

pub type Megalitres = Int where 0 <= it <= max_volume

// The volume of an order or a sale.
pub type PositiveVolume = Int where 1 <= it <= max_volume

// Water in one account, which holds at most a full carryover, a full allocation of each class, and
// the most that it can buy.
pub type Held = Int where 0 <= it <= 5 * max_volume

pub type Percent = Int where 0 <= it <= 100

// The volume that an account is entitled to in each class of reliability, at a full allocation.
pub data Entitlements is Json { high: Megalitres, low: Megalitres }

pub fn Entitlements.total(self) -> Int { @high + @low }

// The share of each class's entitlements that has been announced for a season.
pub data Percentages { high: Percent = 0, low: Percent = 0 } where low == 0 or high == 100
pub Percentages is Json

// Each class is rounded down, so that rounding never allocates water that isn't there.
pub fn Entitlements.yield_at(self, announced: Percentages) -> Held {
  claim result * 100 <= @high * announced.high + @low * announced.low
  claim result <= @high + @low
  claim result == @high * announced.high / 100 + @low * announced.low / 100

  @high * announced.high / 100 + @low * announced.low / 100
}
