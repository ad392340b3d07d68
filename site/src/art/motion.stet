// Small helpers for moving and scattering things. The art keeps no state, so a moment of a game
// always looks the same.
import math { tau }

// A number from 0 to 1 that looks random, and depends only on the arguments.
pub fn scatter(item: Int, salt: Int) -> F64 {
  ((F64(item) * 12.9898 + F64(salt) * 78.233).sin() * 43758.5453).floor_mod(1.0)
}

// The same, as a whole number from `low` up to but not including `high`.
pub fn scatter_in(item: Int, salt: Int, low: Int, high: Int) -> Int {
  low + (scatter(item, salt) * F64(high - low)).to_int_clamped(0, high - low - 1)
}

// Swings between -1 and 1, once in each period.
pub fn wave(ticks: Int, period: Int) -> F64 { (tau * F64(ticks % period) / F64(period)).sin() }

// How far along something is, from 0 to 1.
pub fn progress(done: Int, whole: Int) -> F64 { (F64(done) / F64(whole)).clamp(0.0, 1.0) }

pub fn ease_out(share: F64) -> F64 { 1.0 - (1.0 - share) * (1.0 - share) }

pub fn mix(from: F64, to: F64, share: F64) -> F64 { from + (to - from) * share }
