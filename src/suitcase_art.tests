import ./markings { mark_all }

fn drawings(arguments: [Text]) -> List<Text> {
  suitcases = luggage.from_arguments(arguments)
  draw_all(suitcases, mark_all(suitcases)).map(drawing => drawing.xml())
}

test "a name in wide letters is squeezed onto its tag, and one in narrow letters isn't" {
  expect drawings(["MOHAMMED:9"])[0].contains("textLength")
  expect not drawings(["Lillie:9"])[0].contains("textLength")
}

test "a long name is cut short on its tag, but not in its tooltip" {
  drawing = drawings(["Bartholomew Jones:9"])[0]
  expect drawing.contains(">Bartholome…<") and drawing.contains("<title>Bartholomew Jones (9 kg)")
}

fn badge(drawing: Str) -> Int? {
  rest = try drawing.cut_text("class='turn'").1
  (try rest.cut('>').1).cut('<').0.to_int()
}

test "badges number the suitcases of each shared weight, and no others" {
  badges = drawings(["A:5", "B:7", "C:5.0", "D:9", "E:7", "F:5"]).map(drawing => badge(drawing))
  expect badges == [1, 1, 2, none, 2, 3]
}

test "a short name in other letters is given a width of its own, not the whole tag's" {
  (name, width) = each(("Zoë", 20), ("Ян", 14), ("山田", 24), ("❤️", 12), ("A\u{200b}B", 16))
  expect drawings(["{name}:9"])[0].contains("textLength='{width}'")
}
