type Few = Int where 1 <= it <= 7

test "a generated scenario has the size that was asked for, and can be read back" (
  sites: Few,
  apprentices: Few,
  entries: Few,
  seed: Int,
) {
  made = generate(Shape { sites, apprentices, entries }, seed)
  expect made.sites.size == sites
  expect made.steps.count(step => step is :enter(_)) == entries
  expect made.steps.count(step => step is :retire(_)) < sites
  expect scenario.parse(made.text()).text() == made.text()
}

test "generated scenarios have every kind of trouble" {
  text = List
    .filled_by(5, seed => generate(Shape { sites: 5, apprentices: 3, entries: 50 }, seed).text())
    .join("")
  for word in "correct retire crash restart loss repeat delay split heal replay".words() {
    expect text.contains("\n{word}")
  }
}
