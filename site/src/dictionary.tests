test "two guests share the first word that both carry" {
  dictionary = Dictionary(["PLAN", "PAINT", "PANT", "PANE"])
  expect dictionary.shared_word("PLANET", "PAINTER") == "PANT"
  expect dictionary.shared_word("PLANET", "MUSHROOM") is none
}

test "three letters aren't enough, even for a word in the dictionary" {
  expect Dictionary(["PAN"]).shared_word("PLANET", "PAINTER") is none
}
