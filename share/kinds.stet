// The kinds of thing that wander. A thing's kind chooses its picture, and the finder filters by it.
pub table Kind | label: Str  | plural: Str {
  ladder       | "Ladder"    | "Ladders"
  cart         | "Cart"      | "Carts"
  projector    | "Projector" | "Projectors"
  sound        | "Sound"     | "Sound"
  cleaning     | "Cleaning"  | "Cleaning"
  tool         | "Tool"      | "Tools"
  other        | "Other"     | "Other"
}
