// How far back the river's chart and its list of readings go.
pub table Span | label: Str | length: Duration {
  two_days     | "2 days"   | 48h
  week         | "Week"     | 168h
  month        | "Month"    | 744h
  year         | "Year"     | 8784h
}
