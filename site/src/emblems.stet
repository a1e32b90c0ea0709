// Each slice has an emblem on the rim of the tin, so that it can be named and followed as it turns.

// A drawing is an SVG path that fits in 20 units round the origin.
pub table Emblem | title: Str | drawing: Literal {
  star           | "Star"     | "M0-10L2.8-3.5 9.8-2.9 4.5 1.8 6 8.6 0 5-6 8.6-4.5 1.8-9.8-2.9-2.8-3.5Z"
  moon           | "Moon"     | "M2-9A9 9 0 1 0 8.5 3.5A7.3 7.3 0 0 1 2-9Z"
  heart          | "Heart"    | "M0 9C-14-1-7-12 0-4.5C7-12 14-1 0 9Z"
  bell           | "Bell"     | "M0-9C7-9 5 1 8.5 5H2.5A2.5 3.5 0 0 1-2.5 5H-8.5C-5 1-7-9 0-9Z"
  tree           | "Tree"     | "M0-10L5.5-2.5H3L8 5.5H1.7V9.5H-1.7V5.5H-8L-3-2.5H-5.5Z"
  fish           | "Fish"     | "M-10 0Q-3-10 5-2L9.5-6V6L5 2Q-3 10-10 0Z"
  diamond        | "Diamond"  | "M0-10L7.5 0 0 10-7.5 0Z"
  clover         | "Clover"   | "M-3.5-2A4.4 4.4 0 1 1 3.5-2A4.2 4.2 0 1 1 1 4L2.5 9.5H-2.5L-1 4A4.2 4.2 0 1 1-3.5-2Z"
}

pub fn emblem_of(slice: Int) -> Emblem { Emblem.all[slice] }
