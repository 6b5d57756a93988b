// Where a fit's correlations start to take shortcuts.

// Up to this lag, correlations are worked out plainly, one lag at a time, which is quick enough.
// Past it, the recorded ones come from a transform, and the fitted ones stop once they're
// negligible. Either can change their last bits, so this has to stay above a default fit's last
// lag, which is under 340 for any recording.
pub const last_short_lag = 500
