// The guests along one wall of the hall.
import ./figures { Sitter }
import ./game
import ./party { Guest }

pub view Chairs(guests: [Guest], ...ul) {
  <ul class="chairs" class.roomy={guests.size <= 3} ...>
    for guest in guests key game.names[guest] { <li><Chair guest={guest}/></li> }
  </ul>
}

view Chair(guest: Guest) {
  <div class="guest">
    <span class="portrait"><Sitter look={game.looks[guest]} is_away={false}/></span>
    <span class="name">{game.names[guest]}</span>
  </div>
}
