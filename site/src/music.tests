import test_tabs { open_tab, wait }

test "the melody joins the rhythm, and then the bells double it" {
  pitches = Band.all.map(players => notes_in(32, players).map(note => note.pitch))
  expect pitches == [[48, 60, 64, 60, 64], [48, 60, 64, 60, 64, 79], [48, 60, 64, 60, 64, 79, 91]]
  expect Note { beat: 0, pitch: 81, volume: 1.0, seconds: 1.0 }.frequency() == 880.0
}

test "the music is off until it's asked for, and can be stopped and started" with test_tabs {
  tab = open_tab("/")
  for state in ["false", "true", "false", "true"] {
    expect tab.attribute("Music", "aria-pressed") == state
    tab.click("Music")
    wait(3s)
  }
}
