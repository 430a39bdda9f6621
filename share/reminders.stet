// A receiver is emailed about an offer at most once a day.
pub fn may_remind(mailed_at: Moment, now: Moment) -> Bool { now - mailed_at >= 24h }
