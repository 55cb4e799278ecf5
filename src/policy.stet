// What the operator has set. It isn't stored, so it only applies to a tender as it's published.
import settings

pub data Policy { min_bidding_time: Duration }

pub fn from_settings() -> Policy {
  // `settings.int` would give an empty value the default.
  if Env.get("MIN_BIDDING_SECONDS") is some(value) and value.is_empty() {
    fail settings.invalid("MIN_BIDDING_SECONDS", "can't be empty")
  }

  seconds = settings.int("MIN_BIDDING_SECONDS", min: 0, max: 31_536_000) else 86_400
  Policy { min_bidding_time: Duration.from_seconds(seconds) }
}
