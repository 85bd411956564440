// Checks an SVG as a viewer would read it, for other tests.
import xml

const coordinates = ["x", "y", "x1", "y1", "x2", "y2", "cx", "cy", "dx"]
const lengths = ["width", "height", "r"]

// Returns what's wrong with the SVG, or none if it's well formed and its numbers can be drawn.
pub fn flaw_in(svg: Str) -> Text? {
  events = xml.read_all(svg, xml.Limits {}) catch e { return "{e}" }
  if not (events.first() is some(:open(root)) and root.name == "svg") { return "it isn't an svg" }
  for event in events {
    :open(tag) = event else continue
    if tag.uri != "http://www.w3.org/2000/svg" { return "{tag.name} isn't in SVG's namespace" }
    for attribute in tag.attributes {
      if not is_valid(attribute.name, attribute.value) {
        return "{tag.name} has {attribute.name}={attribute.value}"
      }
    }
  }

  none
}

fn is_valid(attribute: Str, value: Str) -> Bool {
  if coordinates.has(attribute) {
    are_numbers(value.words().list(), 1)
  } else if lengths.has(attribute) {
    value.to_float() is some(length) and length >= 0.0
  } else if attribute == "viewBox" {
    are_numbers(value.words().list(), 4)
  } else if attribute == "points" {
    value.words().count() >= 2 and value.words().all(pair => are_numbers(pair.split(',').list(), 2))
  } else {
    attribute == "class"
  }
}

// This refuses NaN and infinity too.
fn are_numbers(words: [Str], count: Int) -> Bool {
  words.size == count and words.all(word => word.to_float() is not none)
}

test "a broken SVG is noticed" {
  open = "<svg xmlns='http://www.w3.org/2000/svg'>"
  expect flaw_in("{open}<g><rect x='-1.5' width='0.0'/></g></svg>") is none
  expect flaw_in("<svg></svg>") is not none
  broken = each(
    "<g>",
    "<text>a & b</text>",
    "<rect x='1' x='2'/>",
    "<rect x='NaN'/>",
    "<rect width='-1.0'/>",
    "<rect widht='1.0'/>",
    "<polyline points='1,2 3'/>",
  )
  expect flaw_in("{open}{broken}</svg>") is not none
}
