test "names are numbered as in a plain list" (added: List<Text>) {
  var names = Names.new(), plain = List<Text>()
  for name in added + added {
    expect names.find(name) == plain.find(name).map(at => u32(at))
    if not plain.has(name) {
      expect names.add(name) == plain.size
      plain.push(name)
    }
  }

  for number, name in plain { expect names.text(u32(number)) == name }
}
