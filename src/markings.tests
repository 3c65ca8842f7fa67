fn tags_of(names: [Str]) -> List<Text> {
  tags(luggage.from_arguments(names.map(name => "{name}:5")))
}

test tags_of {
  // One owner's long name clashes with nothing.
  ["Passenger 10", "Passenger 10"]                      => ["Passenger …", "Passenger …"]
  ["Passenger 10", "Passenger 10", "Passenger 11"]      => ["Passe…er 10", "Passe…er 10", "Passe…er 11"]
  ["Passenger 10", "Passenger 11", "Bartholomew Jones"] => ["Passe…er 10", "Passe…er 11", "Bartholome…"]

  // A letter keeps its marks, and a flag stays whole.
  ["Passenger Zoe\u{308}", "Passenger 🇬🇧"]              => ["Passe…r Zoe\u{308}", "Passe…ger 🇬🇧"]

  // Wide letters are cut sooner, so a name that clashes may be short enough to show whole.
  ["山田太郎一郎", "山田太郎一子"]                      => ["山田太郎一郎", "山田太郎一子"]
  ["一二三四五六七八九十", "一二三四五六七八九十百"]    => ["一二三四五六七八九十", "一二三四五…七八九十百"]
  ["山田太郎一郎", "Ana"]                               => ["山田太郎一…", "Ana"]
}
