const sample = """
  BEGIN:VCALENDAR
  BEGIN:VEVENT
  summary:Budget\\, part
    two\\nand three
  ATTENDEE;cn="Lee; Dana: CFO";PARTSTAT=declined:mailto:dana@example.com
  BEGIN:VALARM
  SUMMARY:Reminder
  END:VALARM
  END:VEVENT
  END:VCALENDAR
  """

test "folded lines, escapes, quoted parameters and nesting are read" {
  components = parse(each("", "\u{FEFF}") + sample.replace("\n", each("\n", "\r\n")))
  expect components.map(component => component.parent) == [none, 0, 1]
  event = components[1]
  expect event.all("SUMMARY").map(summary => summary.text()) == ["Budget, part two and three"]

  attendee = event.required("ATTENDEE")
  expect attendee.line == 5 and attendee.value == "mailto:dana@example.com"
  expect attendee.parameter("CN") == "Lee; Dana: CFO"
  expect attendee.has_parameter("PARTSTAT", "DECLINED")
}

test "a line may be folded inside a character" {
  accent = "é".bytes
  file = concat(["BEGIN:VCALENDAR\nX:", accent[..1], "\r\n ", accent[1..], "\nEND:VCALENDAR"])
  expect parse(file)[0].required("X").value == "é"
}

test "a file that's cut short anywhere is refused" {
  for size in 0..sample.size { expect parse(sample[..size]) fails Unreadable { .. } }
}

test "a mistake is reported with its line" {
  expect parse("Subject,Start Date\n") fails Unreadable { line: 1, .. }
  expect parse(sample.replace("summary:", "summary ")) fails Unreadable { line: 3, .. }
  expect parse(sample.replace("END:VALARM", "END:VTODO")) fails Unreadable { line: 8, .. }
  expect parse(sample + "\nX:1") fails Unreadable { line: 11, .. }
}
