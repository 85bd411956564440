// Reads and checks an SVG as a viewer would, for other tests.

const coordinates = ["x", "y", "x1", "y1", "x2", "y2", "cx", "cy", "dx"]
const lengths = ["width", "height", "r"]

const root = "<svg xmlns='http://www.w3.org/2000/svg'"

const elements = [
  "svg", "title", "style", "g", "rect", "line", "circle", "polyline", "polygon", "text", "tspan",
]

const entities = ["amp;", "lt;", "gt;", "quot;", "#39;"]

// A <text> element. The chart writes each element on a line of its own.
pub data Caption { class: Text, x: F64, y: F64, words: Text }

pub fn captions(svg: Str) -> List<Caption> { svg.lines().filter_map(line => caption_on(line)) }

// The words of each caption of this class.
pub fn texts(svg: Str, class: Str) -> List<Text> {
  captions(svg).filter(caption => caption.class == class).map(caption => caption.words)
}

// The captions that directly follow a label's box, if the chart has that box.
pub fn captions_in_box(svg: Str, name: Str) -> List<Caption> {
  (_, some(rest)) = svg.cut_text("<rect class='box {name}'") else return []
  var found = List<Caption>()
  for line in rest.lines()[1..] { found.push(caption_on(line) else break) }
  found
}

// The tooltip of each period's bar.
pub fn tooltips(svg: Str) -> List<Text> {
  svg.lines().filter_map(line => {
    unescaped((try line.strip_prefix("<g><title>")).trim_suffix("</title>"))
  })
}

// Returns an attribute's value from each element of this class.
pub fn attributes(svg: Str, class: Str, name: Str) -> List<Text> {
  svg.lines()
    .filter(line => line.contains("class='{class}'"))
    .filter_map(line => attribute_on(line, name))
}

fn caption_on(line: Str) -> Caption? {
  (tag, words) = (try line.strip_suffix("</text>")).cut_last('>')
  Caption {
    class: try attribute_on(tag, "class"),
    x: try attribute_on(tag, "x")?.to_float(),
    y: try attribute_on(tag, "y")?.to_float(),
    words: unescaped(try words),
  }
}

fn attribute_on(line: Str, name: Str) -> Text? {
  (_, rest) = line.cut_text(" {name}='")
  "{(try rest).cut('\'').0}"
}

fn unescaped(text: Str) -> Text { text.replace("&#39;", "'") }

// Returns what's wrong with the SVG, or none if it's well formed and its numbers can be drawn. This
// accepts only the part of XML that the chart needs.
pub fn flaw_in(svg: Str) -> Text? {
  body = svg.trim_end().strip_prefix(root) else return "it doesn't begin as an SVG"
  whole = "svg{body}"
  var open = List<Text>(), has_ended = false
  for piece in whole.split('<') {
    if has_ended { return "there's more after the end" }
    (tag, some(text)) = piece.cut('>') else return "<{piece} has no >"
    if not is_escaped(text) { return "{text} isn't escaped" }

    if tag.strip_prefix("/") is some(name) {
      if not (open.pop() is some(last) and last == name) { return "</{name}> is out of place" }
    } else {
      (name, written) = tag.trim_suffix("/").cut(' ')
      if not elements.has(name) { return "<{name}> is unknown" }
      if written is some(list) and not are_valid(list) { return "<{tag}> has a bad attribute" }
      if not tag.ends_with("/") { open.push(name) }
    }

    has_ended = open.is_empty()
    if has_ended and not text.is_empty() { return "there's text after the end" }
  }

  if has_ended { none } else { "an element is left open" }
}

fn is_escaped(text: Str) -> Bool {
  text.bytes.all(byte => byte == '\n' or (' ' <= byte <= '~' and byte != '>'))
    and text.split('&').list()[1..].all(after => entities.any(entity => after.starts_with(entity)))
}

// They're written as in a='1' b='2', with no name twice.
fn are_valid(list: Str) -> Bool {
  inner = list.strip_suffix("'") else return false
  var seen = List<Text>()
  for attribute in inner.split_text("' ") {
    (name, some(value)) = attribute.cut_text("='") else return false
    if seen.has(name) or value.has('\'') or not is_escaped(value) { return false }
    if not is_valid(name, value) { return false }
    seen.push(name)
  }

  true
}

fn is_valid(attribute: Str, value: Str) -> Bool {
  if coordinates.has(attribute) {
    are_numbers(value.words().list(), 1)
  } else if lengths.has(attribute) {
    value.to_float() is some(length) and length >= 0.0
  } else if attribute == "viewBox" {
    are_numbers(value.words().list(), 4)
  } else if attribute == "points" {
    value.words().count() >= 2 and value.words().all(pair => are_numbers(pair.split(',').list(), 2))
  } else {
    attribute == "class"
  }
}

// This refuses NaN and infinity too.
fn are_numbers(words: [Str], count: Int) -> Bool {
  words.size == count and words.all(word => word.to_float() is not none)
}

test "a broken SVG is noticed" {
  open = "<svg xmlns='http://www.w3.org/2000/svg'>"
  expect flaw_in("{open}<g><rect x='-1.5' width='0.0'/></g></svg>") is none
  expect flaw_in(each("<svg></svg>", open, "{open}</svg>x")) is not none
  broken = each(
    "<g>",
    "<g><text></g></text>",
    "</svg><svg>",
    "<text>1 < 2</text>",
    "<text>&nbsp;</text>",
    "<text>\u{1}</text>",
    "<rect x=1/>",
    "<rect x='1'y='2'/>",
    "<rect class='it's'/>",
    "<text>a & b</text>",
    "<rect x='1' x='2'/>",
    "<rect x='NaN'/>",
    "<rect width='-1.0'/>",
    "<rect widht='1.0'/>",
    "<polyline points='1,2 3'/>",
  )
  expect flaw_in("{open}{broken}</svg>") is not none
}
