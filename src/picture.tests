import ./samples { a, b, c, d, small_voyage }

test "the chart shows the passages, the shading and the boats" {
  expect shaded_chart(small_voyage([(a, c)])).lines() == [
    `  1(A)-----▒B▒-----▒C▒2`,
    `     \     /         \`,
    `      \   /           \`,
    `       \ /             \`,
    `       (D)             (E)`,
  ]
}

test "both boats show when they share an island" {
  expect shaded_chart(small_voyage([])).starts_with("   ▒A▒----1▒B▒2----▒C▒\n")
}

test "the logbook sets the crown's hops beside the searches" {
  expect logbook(small_voyage([(a, c), (a, c)]), [d, b, a]).lines() == [
    "  Day         1       2        3",
    "  Boat 1      A       A",
    "  Boat 2      C       C",
    "  Night wind  → east  ↑ north  ← west",
    "  Crown       D to B  B to A",
  ]
}

test "the forecast covers the nights that are left" {
  expect forecast(small_voyage([(a, c)])).lines() == [
    "  Night   2        3",
    "  Wind    ↑ north  ← west",
    "  From A  B D      B D",
    "  From B  A C D    A D",
    "  From C  B E      B",
    "  From D  A B      A",
    "  From E  C        C",
  ]
}
