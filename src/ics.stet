// The syntax of an iCalendar file (RFC 5545, 3.1): folded lines of properties, in BEGIN and END
// blocks. What the properties mean is left to other modules.

// Something in a file that couldn't be read, and what was done about it.
pub data Problem { line: Int, message: Text }

// Names are in capitals. `value` still has its backslash escapes.
pub data Property { line: Int, name: Text, parameters: List<(Text, Text)>, value: Text }

// `parent` is the index of the block around this one. A block without its END isn't complete.
// It's damaged if a line in it was ignored, or if a block inside it may have taken its lines.
pub data Block {
  line: Int,
  name: Text,
  parent: Size?,
  properties: List<Property> = [],
  is_complete: Bool = false,
  is_damaged: Bool = false,
}

pub data Document { blocks: List<Block> = [], problems: List<Problem> = [] }

pub fn parse(contents: [u8]) -> Document {
  var document = Document {}, open = List<Size>()
  each_unfolded_line(contents, (line, text) => {
    property = parse_property(line, text)
      else return document.report(line, "This line isn't calendar data, so it's ignored.", open)
    document.add(property, edit open)
  })

  document.abandon_from(0, edit open)
  document
}

// `open` has the indexes of the blocks that haven't ended, with the outermost first.
fn Document.add(edit self, take property: Property, edit open: List<Size>) {
  if property.name != "BEGIN" and property.name != "END" {
    innermost = open.last() else return @report_stray(property, open)
    return @blocks[innermost].properties.push(property)
  }

  name = property.keyword()
  depth = open.find_where(index => @blocks[index].name == name)
  if property.name == "BEGIN" {
    // No block can be inside one of its own kind, so that one has lost its END.
    if depth is some(outer) { @abandon_from(outer, edit open) }
    @blocks.push(Block { line: property.line, name, parent: open.last() })
    open.push(@blocks.size - 1)
  } else {
    ended = depth else return @report_stray(property, open)
    @abandon_from(ended + 1, edit open)
    @blocks[open.remove(ended)].is_complete = true
  }
}

fn Document.report(edit self, line: Int, take message: Text, open: [Size]) {
  @problems.push(Problem { line, message })
  for index in open { @blocks[index].is_damaged = true }
}

fn Document.report_stray(edit self, property: Property, open: [Size]) {
  @report(property.line, "{property.name} has no BEGIN before it, so it's ignored.", open)
}

fn Document.abandon_from(edit self, depth: Size, edit open: List<Size>) {
  for index in open.split_off(depth) {
    message = "{@blocks[index].name} has no END, so some of it may be missing."
    @report(@blocks[index].line, message, open)
  }
}

const byte_order_mark: [u8; 3] = [0xef, 0xbb, 0xbf]

// A fold may fall inside a character, so lines are joined before they're decoded.
fn each_unfolded_line(contents: [u8], visit: fn(Int, Str)) {
  var joined = List<u8>(), start = 1, number = 0
  for raw in (contents.strip_prefix(byte_order_mark) else contents).split('\n') {
    number += 1
    line = raw.strip_suffix("\r") else raw
    first = line.first() else continue
    if first is ' ' | '\t' {
      joined.extend(line[1..])
      continue
    }

    if not joined.trim().is_empty() { visit(start, joined.utf8_lossy()) }
    joined.clear()
    joined.extend(line)
    start = number
  }

  if not joined.trim().is_empty() { visit(start, joined.utf8_lossy()) }
}

fn parse_property(line: Int, text: Str) -> Property? {
  (head, some(value)) = cut_outside_quotes(text, ':') else return none
  (name, after_name) = head.cut(';')
  if name.is_empty() or not name.bytes.all(is_name_byte) { return none }

  var parameters = List<(Text, Text)>(), rest = after_name
  while rest is some(remaining) {
    (parameter, following) = cut_outside_quotes(remaining, ';')
    (key, setting) = parameter.cut('=')
    parameters.push((key.upper_ascii(), (setting else "").replace(`"`, "")))
    rest = following
  }

  Property { line, name: name.upper_ascii(), parameters, value }
}

fn is_name_byte(byte: u8) -> Bool { byte.is_letter() or byte.is_digit() or byte is '-' | '_' }

fn cut_outside_quotes(text: Str, separator: u8) -> (Str, Str?) {
  var is_quoted = false
  for at, byte in text.bytes {
    if byte == '"' { is_quoted = not is_quoted }
    if byte == separator and not is_quoted { return (text[..at], text[at + 1..]) }
  }

  (text, none)
}

pub fn Block.find(self, name: Str) -> read Property? {
  @properties.first_where(property => property.name == name)
}

// The items of a property such as EXDATE, which holds a list.
pub fn Property.items(self) -> List<Str> {
  claim result.size == @item_count()

  @value.split(',').filter(item => not item.is_blank())
}

pub spec fn Property.item_count(self) -> Int {
  @value.parts(',').count(item => any char in utf8_chars(item) { not is_blank_char(char) })
}

pub fn Property.parameter(self, name: Str) -> Str? {
  (try @parameters.first_where(parameter => parameter.0 == name)).1
}

pub fn Property.is_like(self, other: Property) -> Bool {
  @value == other.value and @parameters == other.parameters
}

// The value of a property such as STATUS, whose case doesn't matter.
pub fn Property.keyword(self) -> Text { @value.trim().upper_ascii() }

// The value as one line of text, without its escapes.
pub fn Property.text(self) -> Text {
  var text = "", is_escaped = false
  for char in @value.trim().chars {
    if is_escaped or char != '\\' {
      text.push_char(if is_escaped and char is 'n' | 'N' { ' ' } else { char })
    }

    is_escaped = not is_escaped and char == '\\'
  }

  text
}

// Text that's the same for blocks with the same properties, wherever they are and whenever they
// were exported.
pub fn Block.fingerprint(self) -> Text {
  lines = @properties.filter_map(property => {
    if property.name == "DTSTAMP" { return none }
    "{property.name}{property.parameters}:{property.value}"
  })

  lines.join("\n")
}
