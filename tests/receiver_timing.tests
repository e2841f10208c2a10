// Watches the calls of both sources and of the receiver, on sources that may have any fault.

import tablediff { Column, OutOfOrder, Row, Side, WrongWidth }

// What a source does when it's next asked. Most steps are sound, so that the faults come late.
type Step = same_key | next_key | skip_key | tolerated | changed | fault(Fault)
type Fault = lower_key | wrong_width | lost
type Steps = List<Step> where it.size <= 12

data ConnectionLost { side: Side }
data DiskFull {}

type Event = gave(Side, Int) | ended(Side) | source_failed(Side) | handed(Int)

// Its calls are those of both sources and the receiver, in the order that they were made.
port Watcher {
  saw(event: Event)
}

type Source { side: Side, steps: List<Step>, at: Int = 0, key: Int = 0 }

fn Source.next(edit self) -> Row<Int>? {
  step = @steps.get(@at) else {
    Watcher.saw(:ended(@side))
    return none
  }

  @at += 1
  var cells: List<Text?> = ["a"]
  match step {
    :same_key => {}
    :next_key => @key += 1
    :skip_key => @key += 2
    :tolerated => (@key, cells) = (@key + 1, ["A"])
    :changed => (@key, cells) = (@key + 1, ["b"])
    :fault(:lower_key) => @key -= 1
    :fault(:wrong_width) => cells.clear()
    :fault(:lost) => {
      Watcher.saw(:source_failed(@side))
      fail ConnectionLost { side: @side }
    }
  }

  Watcher.saw(:gave(@side, @key))
  Row { key: @key, cells }
}

// How a comparison ended, in print, and what happened until then.
data Story { ending: Text, events: List<Event> }

// The receiver fails once it has taken `room` differences. With none, there's no receiver.
fn story_of(left_steps: [Step], right_steps: [Step], room: Int?) -> Story {
  columns = [Column.case_blind("name")]
  var left = Source { side: :left, steps: left_steps }
  var right = Source { side: :right, steps: right_steps }
  var calls = 0
  start = Watcher.saw.calls.size

  ending = {
    report = if room is some(limit) {
      tablediff.compare_with_receiver(
        columns,
        () => left.next(),
        () => right.next(),
        difference => {
          Watcher.saw(:handed(difference.key()))
          calls += 1
          if calls > limit { fail DiskFull {} }
        },
        with_tolerated: true,
      )
    } else {
      tablediff.compare(columns, () => left.next(), () => right.next())
    }

    "{report}"
  } catch e {
    match e {
      OutOfOrder(refusal) => "{refusal}"
      WrongWidth(refusal) => "{refusal}"
      ConnectionLost(lost) => "lost the {lost.side.name}"
      DiskFull(_) => "disk full"
    }
  }

  Story { ending, events: Watcher.saw.calls[start..].map(call => call.args.event) }
}

const unlimited = Int.max_value()

test "a receiver changes neither what's read nor how it ends, even if both sources have faults" (
  left: Steps,
  right: Steps,
) {
  without = story_of(left, right, none)
  story = story_of(left, right, unlimited)
  expect story.ending == without.ending
  expect story.events.filter(event => event is not :handed(_)) == without.events

  // A refusal or a source's failure comes straight from a read, so nothing was handed over after
  // it.
  if not story.ending.starts_with("The data") {
    expect story.events.last() == without.events.last()
  }
}

test "when a difference is handed over, neither source has given two rows with higher keys" (
  left: Steps,
  right: Steps,
) {
  events = story_of(left, right, unlimited).events
  for at, event in events {
    :handed(key) = event else continue
    for side in Side.all {
      expect events[..at].count(it => it is :gave(giver, given) and giver == side and given > key)
        <= 1
    }
  }
}

test "whichever difference the receiver fails on, that's the failure and nothing follows it" (
  left: Steps,
  right: Steps,
) {
  events = story_of(left, right, unlimited).events
  var room = 0
  for at, event in events {
    if event is not :handed(_) { continue }
    expect story_of(left, right, room) == Story { ending: "disk full", events: events[..=at] }
    room += 1
  }
}
