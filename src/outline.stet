// Which lines of the tree are on show, and which one is selected.
import ./figures { Figure }

// Which part to take at each level, from the root down. The tree's shape is fixed by the basket, so
// a Trail stays valid as prices come in.
pub type Trail = List<Size>

pub type Outline { rows: Frozen<List<Trail>>, pub selected: Size = 0 }

// Starts with the top categories on show.
pub fn Outline.new(root: Figure) -> Outline {
  var outline = Outline { rows: Frozen.of([Trail()]) }
  outline.open(root)
  outline
}

pub fn Outline.size(self) -> Size { @rows.value.size }

pub fn Outline.depth(self, row: Size) -> Size { @rows.value[row].size }

pub fn Outline.is_open(self, row: Size) -> Bool {
  row + 1 < @size() and @depth(row + 1) > @depth(row)
}

pub fn Outline.figure(self, root: Figure, row: Size) -> read Figure {
  follow(root, @rows.value[row])
}

fn follow(figure: Figure, trail: [Size]) -> read Figure {
  first = trail.first() else return figure
  follow(figure.parts[first], trail[1..])
}

pub fn Outline.open(edit self, root: Figure) {
  if @is_open(@selected) { return }
  trail = @rows.value[@selected]
  parts = List.filled_by(@figure(root, @selected).parts.size, part => trail + [Size(part)])
  @replace_below(0, parts)
}

// On a line that isn't open, this moves to the group that it's in. The root stays open.
pub fn Outline.close(edit self) {
  depth = @depth(@selected)
  if depth == 0 { return }

  if @is_open(@selected) {
    below = @rows.value[@selected + 1..]
    @replace_below(below.find_where(trail => trail.size <= depth) else below.size, [])
  } else {
    @selected = @rows.value[..@selected].find_last_where(trail => trail.size < depth)
      else panic("the root is above every line")
  }
}

fn Outline.replace_below(edit self, count: Size, trails: [Trail]) {
  rows = @rows.value
  @rows = Frozen.of(rows[..@selected + 1] + trails + rows[@selected + 1 + count..])
}
