import ./policy { Policy }

// Rules that hold nothing back, for a test to vary.
pub const lossless = Policy {
  reserve: 0,
  loss_percent: 0,
  carryover_limit_percent: 100,
  evaporation_percent: 0,
  at_risk_percent: 0,
}

pub const half_at_risk = Policy { ..lossless, at_risk_percent: 50 }
