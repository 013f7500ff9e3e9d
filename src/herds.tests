import ./tags { Tag }

fn parse_list(text: Str, expected_rows: HerdRowCount? = none) -> List<Text> {
  var parser = Parser()
  for line in text.lines() { parser.add_line(line) }
  parser.finish(expected_rows).herds.map(herd => "{herd}")
}

type DigitCount = Int where 4 <= it <= 14

test "a herd has just the tags that begin with it" (tag: Tag, count: DigitCount) {
  digits = tags.show(tag)[..count]
  herd = parse(digits) else panic("it's a herd")
  expect "{herd}" == digits

  (first, last) = (herd.range.first, herd.range.last)
  for near in [tag, first - 1, first, last, last + 1].filter_map(near => Tag.of(near)) {
    expect herd.range.covers(near) == tags.show(near).starts_with(digits)
  }
}

test "anything but 4 to 14 digits isn't a herd" {
  text =
    each("", "    ", "826", "8 2 6", "826012345600001", "8260123456000012", "UK123456", "+8260")
  expect parse(text) is none
  expect parse(each("8260\t", "8.26E+08", "8260-1", "８２６０")) is none
}

test "a range that no digits name isn't a herd" {
  (first, last) = each((10, 10), (10, 20), (11, 20), (10, 109), (0, 999_999_999_999))
  expect Herd.of(Range { first, last }) is none
}

test "herds are sorted, spaces are skipped, and a repeated herd is one herd" {
  text = "reason,herd\r\nTB,826012345\r\n\"import, untested\",372 1234\r\n\r\nagain,826012345\r\n"
  expect parse_list(text) == ["3721234", "826012345"]
  expect parse_list(text, 3) == ["3721234", "826012345"]
  expect parse_list(text, each(0, 2, 4)) fails :wrong_count(_, 3)
}

test "zeros at either end of a herd count" {
  expect parse_list("herd\n1230\n0123\n00123\n0000\n") == ["0000", "00123", "0123", "1230"]
}

test "just a header holds no herd, but nothing less will do" {
  expect parse_list(each("herd", "herd\n\n", "reason,herd\r\n"), each(none, 0)) == []
  expect parse_list("herd\n", 1) fails :wrong_count(1, 0)
  expect parse_list(
    each("", "\n", "her", "826012345\n", "Herd\n8260\n", "tag,status\n")
  ) fails :no_header
}

test "a doubtful row is refused, and not skipped" {
  row = each("826,x", ",x", "8261", "8261,x,y", "8261,\"\n8262,\"", "8261,\"\r8262,\"", "8261,\"x")
  expect parse_list("herd,note\n8260,x\n{row}\n") fails :bad_row(3, _)
}

// With just two digits to choose from, one herd often begins with another.
type Suffix = List<Bool> where it.size <= 4

test "a list is refused exactly when one herd begins with another" (suffixes: List<Suffix>) {
  listed = suffixes.map(suffix => "8260" + suffix.map(is_high => "{9 * Int(is_high)}").join(""))
  text = "herd\n" + listed.join("\n")
  if listed.any(one => listed.any(other => one != other and one.starts_with(other))) {
    expect parse_list(text) fails :nested(outer, inner)
      and listed.has("{outer}")
      and listed.has("{inner}")
      and outer != inner
      and "{inner}".starts_with("{outer}")
  } else {
    expect parse_list(text) == Set.of(listed).keys().sorted()
  }
}
