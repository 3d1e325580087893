// The kinds of equipment that the charity lends.
pub table Kind       | label: Str {
  manual_wheelchair  | "Manual wheelchair"
  powered_wheelchair | "Powered wheelchair"
  wheeled_walker     | "Wheeled walker"
  walking_frame      | "Walking frame"
  other              | "Other equipment"
}
