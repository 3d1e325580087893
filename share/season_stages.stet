// How far a season has come. Only `final` is saved, and the others follow from the date.
pub table SeasonStage | label: Str | tone: Literal {
  upcoming            | "Upcoming" | ""
  running             | "Running"  | "hue-1"
  ripening            | "Ripening" | "warning"
  ready               | "Ready"    | "hue-4"
  final               | "Final"    | "success"
}
