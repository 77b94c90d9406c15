// Reads printed sheets back, as someone would who has nothing but the paper.
import ./model { Rows }

pub data Tile {
  words_above: List<Text>,
  label: Text = "",
  transform: Text = "",
  rows: Rows = [],
  rings: List<(Int, Int)> = [],  // the row and column of each
}

fn attribute(tag: Str, name: Str) -> Str {
  rest = tag.cut_text(" {name}=\"").1 else panic("no such attribute")
  rest.cut('"').0
}

fn whole_number(text: Str) -> Int { text.cut('.').0.to_int() else panic("not a number") }

table color_name(paint: Str) -> Str {
  "#00aeef" => "cyan"
  "#ec008c" => "magenta"
  "#fff200" => "yellow"
  "#ed1c24" => "red"
  "#00a651" => "green"
  "#2e3192" => "blue"
  "#231f20" => "black"
  else      => "unknown"
}

pub fn tiles(svg: Str) -> List<Tile> {
  var found = List<Tile>(), words = List<Text>()
  for tag in svg.split('<') {
    content = (tag.cut('>').1 else "").trim()
    if tag.starts_with("text") and not content.starts_with("Card ") {
      words.push(content)
    } else if tag.contains("viewBox=\"0 0 78 78\"") {
      found.push(Tile { words_above: replace(edit words, []) })
    } else if edit found.last() is some(tile) {
      tile.read(tag, content)
    }
  }

  found
}

fn Tile.read(edit self, tag: Str, content: Str) {
  if tag.starts_with("text") {
    @label = content.trim_prefix("Card ")
  } else if tag.starts_with("g transform") {
    @transform = attribute(tag, "transform").trim()
  } else if tag.starts_with("svg") and @rows.is_empty() {
    side = whole_number(attribute(tag, "viewBox").cut_last(' ').1 else "")
    @rows = List.filled(side, List.filled(side, u8(0)))
  } else if tag.starts_with("rect") and tag.contains(" width=\"1\"") {
    ink = model.bits(color_name(attribute(tag, "fill")))
    @rows[whole_number(attribute(tag, "y"))][whole_number(attribute(tag, "x"))] = ink
  } else if tag.starts_with("circle") {
    @rings.push_unique((whole_number(attribute(tag, "cy")), whole_number(attribute(tag, "cx"))))
  }
}

// Follows one of the key's instructions, such as "flip, turn left".
pub fn handled(card: Rows, instruction: Str) -> Rows {
  var rows = card
  for step in instruction.split_text(", ") {
    rows = match step {
      "as printed" => rows
      "flip" => model.flipped(rows)
      "turn right" => model.turned(rows)
      "half turn" => model.turned(model.turned(rows))
      "turn left" => model.turned(model.turned(model.turned(rows)))
      else => panic("unknown instruction")
    }
  }

  rows
}

// What a viewer shows for a card's tile. SVG applies the last transform first.
pub fn Tile.shown(self) -> Rows {
  var rows = if @transform.ends_with("translate(78 0) scale(-1 1)") {
    model.flipped(@rows)
  } else {
    @rows
  }

  degrees = whole_number(@transform.trim_prefix("rotate(").cut(' ').0)
  for _ in 0..degrees / 90 { rows = model.turned(rows) }
  rows
}
