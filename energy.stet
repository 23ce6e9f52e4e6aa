// Turns a panel's totals into energy. Prices are applied afterward, so one run can be priced for
// any hardware.
import ./totals { Totals }

pub type Picojoules = Size

// The defaults are invented, for a panel that has 50 ticks a second.
pub data Prices {
  // One pixel's voltage, for one tick.
  pulse: Picojoules = 2_000,
  // Addressing one region, for one tick.
  region_step: Picojoules = 150_000,
  // Keeping the high-voltage supply on for one tick, and switching it on.
  awake_tick: Picojoules = 20_000_000,
  wakeup: Picojoules = 150_000_000,
  sleeping_tick: Picojoules = 20_000,
}

// Each part is an exact number of picojoules. An i128 holds any total at any price.
pub data Energy { drawing: i128, cleaning: i128, addressing: i128, supply: i128, sleep: i128 }

pub fn Energy.of(totals: Totals, prices: Prices = Prices {}) -> Energy {
  claim never panics

  Energy {
    drawing: i128(totals.drawing_pulses) * prices.pulse,
    cleaning: i128(totals.cleaning_pulses) * prices.pulse,
    addressing: i128(totals.region_steps) * prices.region_step,
    supply: i128(totals.awake_ticks) * prices.awake_tick + i128(totals.wakeups) * prices.wakeup,
    sleep: (i128(totals.ticks) - totals.awake_ticks) * prices.sleeping_tick,
  }
}

pub fn Energy.picojoules(self) -> i128 { @drawing + @cleaning + @addressing + @supply + @sleep }

pub fn Energy.millijoules(self) -> F64 { F64(@picojoules()) / 1e9 }
