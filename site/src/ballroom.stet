// The dance floor, and the couples on it.
import ./figures { Dancer }
import ./floor { Couple }
import ./game
import ./letters { places }
import ./scenery { Scenery }

const name_step = 14
const word_step = 20

data Spot { x: Int, y: Int, scale: F64 }

// Couples spread out in a line, which zigzags and draws back as the floor fills.
fn spot_for(position: Int, count: Int) -> Spot {
  x = 40 + 560 * (2 * position + 1) / (2 * count)
  if count <= 2 { return Spot { x, y: 318, scale: 1.65 } }

  is_at_back = position % 2 == 1
  scale = if count <= 4 { 1.35 } else { 1.06 }
  if is_at_back { Spot { x, y: 250, scale: scale * 0.92 } } else { Spot { x, y: 348, scale } }
}

pub view Ballroom() {
  live description = if game.couples.is_empty() {
    "An empty dance floor"
  } else {
    "Dancing: {game.couples.map(couple => copy couple.word).join(", ")}"
  }

  <svg
    id="ballroom"
    class.vacant={game.couples.is_empty()}
    tabindex="-1"
    viewBox="0 0 640 400"
    preserveAspectRatio="xMidYMax slice"
    role="img"
    aria-label={@description}
  >
    <Scenery/>
    if game.couples.is_empty() {
      <text class="caption" x="320" y="286">"Eighty years, and so many letters."</text>
      <text class="caption" x="320" y="316">"Will anybody recognize them?"</text>
    }
    for i, couple in game.couples
        key (game.names[couple.first], game.names[couple.second], couple.word) {
      spot = spot_for(i, game.couples.size)
      <g class="couple" style.translate="{spot.x}px {spot.y}px" style.scale={spot.scale}>
        <DancingCouple couple={couple}/>
      </g>
    }
    if game.is_won { <Confetti/> }
  </svg>
}

// The guests' own letters come down in their colors. The odd multipliers scatter them.
view Confetti() {
  <g class="confetti">
    for guest, name in game.names key name {
      for at in 0..name.size by 1 + game.names.size / 6 {
        piece = guest * 13 + at
        <text
          x={10 + piece * 271 % 620}
          y="-12"
          style.fill={game.looks[guest].cloth}
          style.animation-delay="{2000 + piece * 977 % 7000}ms"
          style.animation-duration="{6000 + piece * 613 % 3000}ms"
        >
          {name[at..at + 1]}
        </text>
      }
    }
  </g>
}

view DancingCouple(couple: Couple) {
  <ellipse rx="78" ry="26" fill="url(#glow)"/>

  // Each couple takes its own time over a turn, so that they don't move like clockwork.
  <g class="turning" style.animation-duration="{6000 + couple.first % 4 * 1200}ms">
    <ellipse rx="34" ry="5" fill="#0003"/>
    <g class="swaying">
      <g transform="translate(-19 0)"><Dancer look={game.looks[couple.first]}/></g>
      <g transform="translate(19 0) scale(-1 1)"><Dancer look={game.looks[couple.second]}/></g>
    </g>
  </g>
  for position in 0..couple.word.size {
    x = centered(position, couple.word.size, word_step)
    fill = game.looks[if position % 2 == 0 { couple.first } else { couple.second }].cloth
    <rect class="toy-block" x={x - 9} y="11" width="18" height="19" rx="3" fill={fill}/>
  }
  <FadingName name={game.names[couple.first]} word={couple.word} y={17}/>
  <FadingName name={game.names[couple.second]} word={couple.word} y={35}/>
}

// A name whose extra letters drift away, while the rest close up onto the toy blocks. Both of a
// couple's names end in the same place.
view FadingName(name: Str, word: Str, y: Int) {
  live kept = places(name, word)

  <g class="fading-name">
    for at in 0..name.size {
      x = centered(at, name.size, name_step)
      if @kept.find(at) is some(position) {
        end_x = centered(position, word.size, word_step)
        <text class="kept" x={end_x} y="26" style.--start="{x - end_x}px {y - 26}px">
          {name[at..at + 1]}
        </text>
      } else {
        <text class="extra" x={x} y={y} style.animation-delay="{800 + at * 50}ms">
          {name[at..at + 1]}
        </text>
      }
    }
  </g>
}

fn centered(position: Int, count: Int, step: Int) -> Int { (2 * position + 1 - count) * step / 2 }
