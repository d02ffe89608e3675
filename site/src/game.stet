// The state of the game, and the things that a player can do to it.
import ./floor { Floor }
import ./invitations { party_for }
import ./looks { Look, look_of }
import ./night { first_night }

pub var floor = Floor(party_for(first_night))

pub live names = @floor.party.names

pub live seating = @floor.party.seating()

pub live looks: List<Look> = @names.map(name => look_of(name, @names.count(other => other < name)))
