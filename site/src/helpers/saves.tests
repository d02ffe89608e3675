// Saves to open the page with, and ways to change the one in a browser.
import json { Json }
import test_tabs { BrowserTab, open_blank_tab }
import ../diary { Diary }
import ../evening { Evening }
import ../floor { Couple }
import ../hints { hinted_word }
import ../invitations { party_for }
import ../night { Night, Occasion }
import ../party { true_partner }
import ./reference { all_couples }

// This is written out, and not taken from the page's code, since players' saves are under it.
const save_key = "reunion"

pub fn save_in(tab: BrowserTab) -> Text? { tab.stored(:local, save_key) }

// The first damaged save that the page set aside.
pub fn set_aside_in(tab: BrowserTab) -> Text? { tab.stored(:local, "{save_key}.unread") }

// The page takes this for another tab's save. It doesn't hear of one while it's frozen.
pub fn put_save(tab: BrowserTab, save: Str?, is_heard: Bool = true) {
  tab.store(:local, save_key, save, is_heard: is_heard)
}

pub fn open_with(save: Str, address: Str) -> BrowserTab {
  tab = open_blank_tab()
  put_save(tab, save)
  tab.visit(address)
  tab
}

pub fn add_unreadable_night(tab: BrowserTab) {
  save = save_in(tab) else panic("nothing is saved")
  put_save(tab, save.replace(`"entries":[`, `"entries":[null,`))
}

// The tab finds another browser's save and its stamp for tea-37, as if a second tab of its own had
// left them.
pub fn copy_saves(from: BrowserTab, to: BrowserTab, is_heard: Bool = true) {
  for key in [Text(save_key), "{save_key}.stamp.tea-37"] {
    to.store(:local, key, from.stored(:local, key), is_heard: is_heard)
  }
}

// This is what the first release left in a player's browser.
pub const published_save = [
  `{"entries":[{"night":{"occasion":"ball","number":13},"matches":[`,
  `{"first":"MEMORABLE","second":"MARMALADE","word":"RALE","is_dancing":true},`,
  `{"first":"OBSTACLE","second":"PORTABLE","word":"TALE","is_dancing":false}],`,
  `"hinted":["NEWSPAPER","NEWSPAPER"]}]}`,
].join("")

pub fn nights_of(occasion: Occasion) -> List<Night> {
  List.filled_by(100, i => Night { occasion, number: i + 1 })
}

// A diary in which the nights are finished, each with up to four hints. Every fifth has none.
pub fn finished_diary(nights: [Night]) -> Diary {
  var diary = Diary {}
  for night in nights {
    var evening = Evening(party_for(night))
    for _ in 0..night.number % 5 { evening.take_hint() }
    for guest in 0..night.occasion.guest_count by 2 {
      first = Size(guest)
      evening.pair(Couple {
        first,
        second: first + 1,
        word: hinted_word(evening.floor.party, first),
      })
    }

    diary.write(night, evening)
  }

  diary
}

// The layout from before the guest book. Reading a diary as this leaves out the book's part.
data OldEntry { night: json.RawJson, matches: json.RawJson, hinted: json.RawJson }
OldEntry is Json

data OldDiary { entries: List<OldEntry> }
OldDiary is Json

// The diary as a version from before the guest book would have kept it.
pub fn before_book(diary: Diary) -> Diary {
  json.decode<Diary>(json.encode(json.decode<OldDiary>(json.encode(diary))))
}

// A save in which the night is won, and every false lead is on the card too.
pub fn fullest_save(night: Night) -> Text {
  party = party_for(night)
  couples = all_couples(party.names)
  var evening = Evening(party)
  for couple in couples.sorted_by(couple => couple.second == true_partner(couple.first)) {
    evening.pair(couple)
  }

  var diary = Diary {}
  diary.write(night, evening)
  json.encode(diary)
}
