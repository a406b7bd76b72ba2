import test_tabs { wait }
import ./player { arm, drag, grit, open_game, open_game_after, settle }

type Listener {}

Listener is Speaker {
  fn chime(self, _note: Note) {}
}

with test_tabs, Speaker = Listener {}

fn pitches_heard() -> List<F64> {
  Speaker.chime.calls.map(call => call.args.note.frequency.round())
}

test "each hop has a note, and a word climbs the scale" {
  tab = open_game()
  drag(tab, grit)
  settle()
  expect pitches_heard() == [147.0, 165.0, 185.0, 220.0]
}

test "nothing is heard while the sound is off" {
  tab = open_game()
  tab.click("Sound on")
  drag(tab, grit)
  settle()
  expect pitches_heard() == []
}

test "the notes are played when motion is to be reduced" {
  tab = open_game()
  tab.set_frame_rate(20)
  tab.set_reduced_motion(true)
  drag(tab, grit)
  wait(1s)
  expect pitches_heard() == [147.0, 165.0, 185.0, 220.0]
}

// These are a word that sinks a slab, a word that lands, and a whole crossing.
type Occasion = sinking | landing | watching

fn pitches_at(occasion: Occasion, is_reduced: Bool) -> List<F64> {
  earlier = pitches_heard().size
  tab = open_game_after(match occasion {
    :sinking => 0
    :landing => 11
    :watching => 12
  })

  // As on a real screen, a frame is shorter than a hop.
  tab.set_frame_rate(6)
  tab.set_reduced_motion(is_reduced)
  match occasion {
    :sinking => drag(tab, [4, 9, 10])
    :landing => drag(tab, arm)
    :watching => tab.click("Watch")
  }

  wait(if occasion == :watching { 12s } else { 1s })
  tab.close()
  pitches_heard()[earlier..]
}

test "reduced motion changes nothing that's heard" {
  set_time_limit(120s)

  // A hop has a note, a sinking has one more, and a hop ashore has four. The routes have 57 steps.
  (occasion, count) = each((Occasion.sinking, 4), (Occasion.landing, 7), (Occasion.watching, 77))
  usual = pitches_at(occasion, false)
  expect usual.size == count and pitches_at(occasion, true) == usual
}
