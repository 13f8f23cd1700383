// The quantities that the service deals in. All water is counted in whole megalitres.
import json { Json }

// The most that a caller can enter, which is over ten times what all of Australia's dams hold.
pub const max_volume = 1_000_000_000

pub type Megalitres = Int where 0 <= it <= max_volume

// The volume that an account is entitled to in each class of reliability, at a full allocation.
pub data Entitlements is Json { high: Megalitres, low: Megalitres }
