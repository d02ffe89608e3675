// The two chosen names, one above the other, with a thread between each pair of letters that the
// typed word has reached in both.
import ./letters { places }

const width = 480
const tile_step = 39
const top_row = 20
const bottom_row = 82

pub view Comparison(first: Text?, second: Text?, word: Str) {
  live (top, bottom) = (first else "", second else "")
  live top_places = places(@top, word)
  live bottom_places = places(@bottom, word)

  <svg class="comparison" viewBox="0 0 {width} 102" aria-hidden="true">
    for i in 0..min(@top_places.size, @bottom_places.size) {
      <Thread from={tile_x(@top, @top_places[i])} to={tile_x(@bottom, @bottom_places[i])}/>
    }
    <Row name={@top} other={@bottom} lit={@top_places} y={top_row} blank="Pick a guest"/>
    <Row name={@bottom} other={@top} lit={@bottom_places} y={bottom_row} blank="and a partner"/>
  </svg>
}

fn tile_x(name: Str, at: Int) -> Int { (width + (2 * at + 1 - name.size) * tile_step) / 2 }

view Thread(from: Int, to: Int) {
  middle = (top_row + bottom_row) / 2

  <path
    class="thread"
    d="M{from} {top_row + 17}C{from} {middle} {to} {middle} {to} {bottom_row - 17}"
  />
}

// A letter that the other name lacks is dimmed, since it can't be in their word.
view Row(name: Str, other: Str, lit: [Int], y: Int, blank: Str) {
  <g class="name-row" transform="translate(0 {y})">
    if name.is_empty() {
      <rect class="blank" x={width / 2 - 130} y="-18" width="260" height="36" rx="7"/>
      <text class="invitation" x={width / 2} y="6">{blank}</text>
    }
    for at in 0..name.size {
      letter = name[at..at + 1]
      <g
        class="tile"
        class.lit={lit.has(at)}
        class.unshared={not other.is_empty() and not other.contains(letter)}
        transform="translate({tile_x(name, at)} 0)"
      >
        <rect x="-17.5" y="-18" width="35" height="36" rx="6"/>
        <text y="8">{letter}</text>
      </g>
    }
  </g>
}
