// A time that a client sends, which others will be shown in UTC.
import time

// An offset can carry a time past the years that RFC 3339 can write. Saved times are plain Moments,
// since an earlier version took any.
pub type SentTime = Moment
  where time.min_millis <= it.ms() <= time.max_millis, "must be in the years 0 to 9999, in UTC"
