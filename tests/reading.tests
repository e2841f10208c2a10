// When the two sources are called, and when they no longer are.

import tablediff { Side }
import ./stories { Event, Fault, Step, Story, story_of }

fn sound_steps(row_count: Size) -> List<Step> { List.filled(row_count, Step.next_key) }

fn is_call_of(side: Side, event: Event) -> Bool {
  match event {
    :gave(called, _) | :ended(called) | :source_failed(called) => called == side
    :handed(_) => false
  }
}

fn calls_of(side: Side, story: Story) -> Int {
  story.events.count(event => is_call_of(side, event))
}

test "each source is read once, and isn't called after its end" {
  left_size = each(0..4)
  right_size = each(0..4)
  story = story_of(sound_steps(left_size), sound_steps(right_size))
  expect story.ending.starts_with("The data")
  expect calls_of(:left, story) == left_size + 1 and calls_of(:right, story) == right_size + 1
}

test "a source that fails isn't taken to have ended" {
  expect story_of(sound_steps(3), sound_steps(3) + [Step.fault(:lost)]).ending == "lost the right"
}

// How a comparison ends if this is what a source does in place of that row.
fn ending_for(fault: Fault, side: Side, row_number: Int) -> Text {
  place = "in row {row_number} of the {side.name} source"
  match fault {
    :lower_key => "key {row_number - 2} is out of order: it follows {row_number - 1}, {place}"
    :too_narrow => "key {row_number - 1} has 0 cells for 1 column, {place}"
    :too_wide => "key {row_number} has 2 cells for 1 column, {place}"
    :lost => "lost the {side.name}"
  }
}

test "a fault anywhere in either source is passed on, and nothing is read after it" {
  fault = each(Fault.all)
  faulty_call = each(1..=4)
  if fault == :lower_key and faulty_call == 1 { return }  // A first row follows nothing.

  var faulty = sound_steps(3)
  faulty.insert(faulty_call - 1, :fault(fault))
  sound = sound_steps(each(0, 2, 5))
  side = each(Side.all)
  story = if side == :left { story_of(faulty, sound) } else { story_of(sound, faulty) }

  expect story.ending == ending_for(fault, side, faulty_call)
  expect calls_of(side, story) == faulty_call
  expect story.events.last() is some(last) and is_call_of(side, last)
}
