import tzdata

test "every zone is the first option for its whole name, with spaces or underscores" {
  names = tzdata.names()
  for name in names {
    for typed in [copy name, name.replace("_", " ")] {
      expect find_zones(names, typed).first() == Option { value: name, label: typed }
    }
  }
}
