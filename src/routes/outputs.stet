// Units that several replies share.

pub type Hours = Decimal(2)

pub fn hours(time: Duration) -> Hours {
  Hours.from_ratio(time.seconds(), 3_600, :half_even) else panic("any duration fits")
}
