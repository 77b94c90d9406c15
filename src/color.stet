// The inks on the cards, and the mixing table.

// What one cell of a card holds.
pub type Film = clear | cyan | magenta | yellow

pub const inks: [Film; 3] = [:cyan, :magenta, :yellow]

// What one cell of a stack looks like on white paper. `letter` stands for it in a mosaic's text.
pub table Color | letter: Char | has_cyan: Bool | has_magenta: Bool | has_yellow: Bool {
  white         | '.'          | false          | false             | false
  cyan          | 'c'          | true           | false             | false
  magenta       | 'm'          | false          | true              | false
  yellow        | 'y'          | false          | false             | true
  red           | 'r'          | false          | true              | true
  green         | 'g'          | true           | false             | true
  blue          | 'b'          | true           | true              | false
  black         | 'k'          | true           | true              | true
}

// Whether this film can be part of the color. Clear film is part of every color.
pub fn Color.allows(self, film: Film) -> Bool {
  match film {
    :clear => true
    :cyan => @has_cyan
    :magenta => @has_magenta
    :yellow => @has_yellow
  }
}

// The mixing table: the color that shows when `film` is laid on `under`.
pub table mix(under: Color, film: Film) -> Color {
  :white   | :cyan    => :cyan
  :white   | :magenta => :magenta
  :white   | :yellow  => :yellow
  :cyan    | :magenta => :blue
  :cyan    | :yellow  => :green
  :magenta | :cyan    => :blue
  :magenta | :yellow  => :red
  :yellow  | :cyan    => :green
  :yellow  | :magenta => :red
  :red     | :cyan    => :black
  :green   | :magenta => :black
  :blue    | :yellow  => :black
  _        | _        => under
}

// A film adds its own ink, and takes none away.
claim every under: Color, film: Film, ink: Film {
  mix(under, film).allows(ink) == (under.allows(ink) or ink == film)
}

// The color of one cell of a stack, given its films from the bottom up.
pub spec fn blend(films: [Film]) -> Color {
  claim every ink: Film { result.allows(ink) == (ink == :clear or films.has(ink)) }

  top = films.last() else return :white
  mix(blend(films[..films.size - 1]), top)
}

pub proof fn order_never_matters(films: [Film], reordered: [Film]) {
  require is_permutation(films, reordered)
  claim blend(films) == blend(reordered)
}

test "the table teaches the usual mixes" {
  expect mix(:cyan, :yellow) == :green
  expect mix(:cyan, :magenta) == :blue
  expect mix(:magenta, :yellow) == :red
  expect mix(:green, :magenta) == :black
  expect mix(:green, :cyan) == :green
}

test "clear film changes nothing" {
  color = each(Color.all)
  expect mix(color, :clear) == color
}
