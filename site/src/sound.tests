import test_tabs { wait }
import ./player { drag, grit, open_game, settle }

type Listener {}

Listener is Speaker {
  fn chime(self, _note: Note) {}
}

with test_tabs, Speaker = Listener {}

fn pitches_heard() -> List<F64> {
  Speaker.chime.calls.map(call => call.args.note.frequency.round())
}

test "each hop has a note, and a word climbs the scale" {
  tab = open_game()
  drag(tab, grit)
  settle()
  expect pitches_heard() == [147.0, 165.0, 185.0, 220.0]
}

test "nothing is heard while the sound is off" {
  tab = open_game()
  tab.click("Sound on")
  drag(tab, grit)
  settle()
  expect pitches_heard() == []
}

test "the notes are played when motion is to be reduced" {
  tab = open_game()
  tab.set_frame_rate(20)
  tab.set_reduced_motion(true)
  drag(tab, grit)
  wait(1s)
  expect pitches_heard() == [147.0, 165.0, 185.0, 220.0]
}
