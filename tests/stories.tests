// A helper that watches the calls of both sources and of the receiver, on sources that may have any
// fault.

import tablediff { Column, OutOfOrder, Row, Side, WrongWidth }

// What a source does when it's next asked. Most steps are sound, so that the faults come late.
pub type Step = same_key | next_key | skip_key | tolerated | changed | fault(Fault)
pub type Fault = lower_key | too_narrow | too_wide | lost
pub type Steps = List<Step> where it.size <= 12

data ConnectionLost { side: Side }
data DiskFull {}

pub type Event = gave(Side, Int) | ended(Side) | source_failed(Side) | handed(Int)

// Its calls are those of both sources and the receiver, in the order that they were made.
port Watcher {
  saw(event: Event)
}

type Source { side: Side, steps: List<Step>, at: Int = 0, key: Int = 0 }

fn Source.next(edit self) -> Row<Int>? {
  step = @steps.get(@at) else {
    Watcher.saw(:ended(@side))
    return none
  }

  @at += 1
  var cells: List<Text?> = ["a"]
  match step {
    :same_key => {}
    :next_key => @key += 1
    :skip_key => @key += 2
    :tolerated => (@key, cells) = (@key + 1, ["A"])
    :changed => (@key, cells) = (@key + 1, ["b"])
    :fault(:lower_key) => @key -= 1
    :fault(:too_narrow) => cells.clear()
    :fault(:too_wide) => (@key, cells) = (@key + 1, ["a", "extra"])
    :fault(:lost) => {
      Watcher.saw(:source_failed(@side))
      fail ConnectionLost { side: @side }
    }
  }

  Watcher.saw(:gave(@side, @key))
  Row { key: @key, cells }
}

// How a comparison ended, in print, and what happened until then.
pub data Story { ending: Text, events: List<Event> }

// The receiver fails once it has taken `room` differences. With none, there's no receiver.
pub fn story_of(left_steps: [Step], right_steps: [Step], room: Int? = none) -> Story {
  columns = [Column.case_blind("name")]
  var left = Source { side: :left, steps: left_steps }
  var right = Source { side: :right, steps: right_steps }
  var calls = 0
  start = Watcher.saw.calls.size

  ending = {
    report = if room is some(limit) {
      tablediff.compare_with_receiver(
        columns,
        () => left.next(),
        () => right.next(),
        difference => {
          Watcher.saw(:handed(difference.key()))
          calls += 1
          if calls > limit { fail DiskFull {} }
        },
        with_tolerated: true,
      )
    } else {
      tablediff.compare(columns, () => left.next(), () => right.next())
    }

    "{report}"
  } catch e {
    match e {
      OutOfOrder(refusal) => "{refusal}"
      WrongWidth(refusal) => "{refusal}"
      ConnectionLost(lost) => "lost the {lost.side.name}"
      DiskFull(_) => "disk full"
    }
  }

  Story { ending, events: Watcher.saw.calls[start..].map(call => call.args.event) }
}
