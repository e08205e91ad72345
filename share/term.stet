// How long an offer stays open. Each runs out in the end, so that nobody is held to chocolate that
// they ate a month ago.
pub table Term | label: Str | length: Duration {
  day          | "1 day"    | 24h
  three_days   | "3 days"   | 72h
  week         | "1 week"   | 168h
  four_weeks   | "4 weeks"  | 672h
}
