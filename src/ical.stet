// The syntax of iCalendar files (RFC 5545): folded lines, properties and nested components.

// Something in an export that can't be understood. Skipping it could hide a fixed event or make a
// meeting look deleted, so it fails the whole export.
pub data Unreadable { line: Int, reason: Text }

// Names of properties, parameters and components are all in upper case.
pub data Property { line: Int, name: Text, parameters: List<(Text, Text)>, value: Text }

// `parent` is the position of the enclosing component in the list that `parse` returns.
pub data Component { line: Int, name: Text, parent: Size?, properties: List<Property> = [] }

pub fn Property.parameter(self, name: Str) -> Str? {
  for (key, value) in @parameters {
    if key == name { return value }
  }

  none
}

// Whether a parameter has this upper-case value, however the file spells it.
pub fn Property.has_parameter(self, name: Str, value: Str) -> Bool {
  @parameter(name) is some(given) and given.equals_no_case_ascii(value)
}

// The value as free text, on one line.
pub fn Property.text(self) -> Text {
  var text = "", is_escaped = false
  for c in @value.chars {
    if is_escaped {
      text.push_char(if c is 'n' | 'N' { ' ' } else { c })
      is_escaped = false
    } else if c == '\\' {
      is_escaped = true
    } else {
      text.push_char(c)
    }
  }

  text.trim()
}

pub fn Property.unreadable(self, reason: Str) -> Unreadable {
  Unreadable { line: @line, reason: "{@name} {reason}" }
}

pub fn Component.get(self, name: Str) -> read Property? {
  @properties.first_where(property => property.name == name)
}

pub fn Component.required(self, name: Str) -> read Property {
  @get(name) else fail Unreadable { line: @line, reason: "this {@name} has no {name}" }
}

pub fn Component.all(self, name: Str) -> List<Property> {
  @properties.filter(property => property.name == name)
}

pub fn Component.has_value(self, name: Str, value: Str) -> Bool {
  @get(name) is some(property) and property.value.trim().equals_no_case_ascii(value)
}

data Line { number: Int, bytes: List<u8> }

// This works on bytes, since some programs fold a line in the middle of a character.
fn unfold(file: [u8]) -> List<Line> {
  var lines = List<Line>(), number = 0
  for raw in (file.strip_prefix("\u{FEFF}") else file).split('\n') {
    number += 1
    bytes = raw.strip_suffix("\r") else raw
    if bytes.first() is some(' ' | '\t') and edit lines.last() is some(previous) {
      previous.bytes.extend(bytes[1..])
    } else if not bytes.trim().is_empty() {
      lines.push(Line { number, bytes: copy bytes })
    }
  }

  lines
}

fn parse_property(line: Int, text: Str) -> Property {
  var fields = List<Str>(), field_start = 0, is_quoted = false
  for at, byte in text.bytes {
    if byte == '"' { is_quoted = not is_quoted }
    if is_quoted or byte is not (';' | ':') { continue }
    fields.push(text[field_start..at])
    field_start = at + 1
    if byte == ':' {
      name = fields[0].upper_ascii()
      return Property {
        line,
        name,
        parameters: fields[1..].map(parse_parameter),
        value: text[at + 1..],
      }
    }
  }

  fail Unreadable { line, reason: "expected NAME:value" }
}

fn parse_parameter(field: Str) -> (Text, Text) {
  (name, value) = field.cut('=')
  (name.upper_ascii(), (value else "").replace("\"", ""))
}

// Returns all of a file's components, in the order that they begin.
pub fn parse(file: [u8]) -> List<Component> {
  lines = unfold(file)
  if not (lines.first() is some(first)
      and first.bytes.trim().equals_no_case_ascii("BEGIN:VCALENDAR")) {
    fail Unreadable { line: 1, reason: "this isn't an iCalendar (.ics) file" }
  }

  var components = List<Component>(), open = List<Size>()
  for line in lines {
    property = parse_property(line.number, line.bytes.utf8_lossy())
    if property.name == "BEGIN" {
      name = property.value.trim().upper_ascii()
      components.push(Component { line: line.number, name, parent: open.last() })
      open.push(components.size - 1)
      continue
    }

    innermost = open.last() else fail property.unreadable("is outside the calendar")
    edit component = components[innermost]
    if property.name != "END" {
      component.properties.push(property)
    } else if property.value.trim().equals_no_case_ascii(component.name) {
      _ = open.pop()
    } else {
      fail property.unreadable("doesn't match the BEGIN on line {component.line}")
    }
  }

  if open.last() is some(innermost) {
    component = components[innermost]
    fail Unreadable {
      line: component.line,
      reason: "the file is cut short in this {component.name}",
    }
  }

  components
}
