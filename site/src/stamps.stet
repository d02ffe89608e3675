// Each move or undo that's saved gives its night a new stamp, by which a tab can tell that another
// has moved since. The diary doesn't always show that, since moves that a tab missed may have left
// the night as it was. The stamps are kept out of the diary because earlier versions would take a
// new field for damage.
import ./night { Night }
import ./save { save_key }

pub fn latest(night: Night) -> Text? { Storage.get(:local, key_for(night)) }

// If there's no room for a stamp, other tabs still have the diary to go by.
pub fn renew(night: Night) {
  _ = Storage.set(:local, key_for(night), "{Random.below(1_000_000_000)}")
}

// It starts with the diary's key, so a tab that watches that hears of this too.
fn key_for(night: Night) -> Text { "{save_key}.stamp.{night.code()}" }
