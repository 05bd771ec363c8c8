fn are_alike(a: Str, b: Str) -> Bool { Gist(a).is_like(Gist(b)) }

test "a title is recognized however it's remembered" {
  variant = each(
    "the lighthouse keepers daughter",
    "Lighthouse Keeper’s Daughter, The",
    "The Light-house Keeper's Daugther",
    "“The Lighthouse Keeper's Daughter: A Fable”",
    "Keeper's Daughter",
  )
  expect are_alike("The Lighthouse Keeper's Daughter", variant)
}

expect are_alike("Salt & Ash", "Salt and Ash")
expect are_alike("Café", "CAFE")
expect are_alike("Moths", "Mohts")
expect not are_alike("Winter, Part 1", "Winter, Part 2")
expect not are_alike("Rain", "Ruin")
expect not are_alike("The Salt Road", "The Road")
expect not are_alike("雪国", "山の音")

test "likeness goes both ways" (a: Text, b: Text) {
  expect are_alike(a, a) and are_alike(a, a + b) == are_alike(a + b, a)
}
