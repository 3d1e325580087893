// How hard a repair was, as its checker judges it.
pub table Grade | label: Str  | points: Int | examples: Str {
  quick_fix     | "Quick fix" | 5           | "Ferrules, grips or a loose bolt"
  routine       | "Routine"   | 10          | "A tyre, a brake cable or a castor"
  tricky        | "Tricky"    | 20          | "Bearings, a buckled wheel or wiring"
  rebuild       | "Rebuild"   | 40          | "Frame work, a motor or a full strip-down"
}
