// When the receiver is called, among the calls of the two sources.

import tablediff { Side }
import ./stories { Steps, Story, story_of }

const unlimited = Int.max_value()

test "a receiver changes neither what's read nor how it ends, even if both sources have faults" (
  left: Steps,
  right: Steps,
) {
  without = story_of(left, right, none)
  story = story_of(left, right, unlimited)
  expect story.ending == without.ending
  expect story.events.filter(event => event is not :handed(_)) == without.events

  // A refusal or a source's failure comes straight from a read, so nothing was handed over after
  // it.
  if not story.ending.starts_with("The data") {
    expect story.events.last() == without.events.last()
  }
}

test "when a difference is handed over, neither source has given two rows with higher keys" (
  left: Steps,
  right: Steps,
) {
  events = story_of(left, right, unlimited).events
  for at, event in events {
    :handed(key) = event else continue
    for side in Side.all {
      expect events[..at].count(it => it is :gave(giver, given) and giver == side and given > key)
        <= 1
    }
  }
}

test "whichever difference the receiver fails on, that's the failure and nothing follows it" (
  left: Steps,
  right: Steps,
) {
  events = story_of(left, right, unlimited).events
  var room = 0
  for at, event in events {
    if event is not :handed(_) { continue }
    expect story_of(left, right, room) == Story { ending: "disk full", events: events[..=at] }
    room += 1
  }
}
