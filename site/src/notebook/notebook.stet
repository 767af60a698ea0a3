// The records of a person's runs. It only ever reads an experiment, so it can't affect one.
import ../experiment { Experiment }
import ../mazes/layout { Layout }
import ./record { Record, longest_seconds }

// `present` is the record that's still being kept, and `last_number` the last that was given out.
pub type Notebook {
  pub readonly finished: List<Record> = [],
  pub readonly present: Record? = none,
  last_number: Size = 0,
  unticked: Set<Int> = Set(),
}
  // Nothing alters a record once it has ended.
  claim every pub method except [delete] {
    every k, record in old @finished { k < @finished.size and identical(@finished[k], record) }
  }
  // No number is used twice, even after a deletion, and the oldest records come first.
  claim every pub method { @last_number >= old @last_number }
  claim every later in 0..@finished.size {
    every earlier in 0..later { @finished[earlier].number < @finished[later].number }
  }
  claim every record in @finished {
    record.number <= @last_number and record.number != @present?.number
  }
  claim every number in @unticked { number <= @last_number }
  // No record is still being kept at 5:00.
  claim if @present is some(record) {
    record.number == @last_number and record.seconds() < longest_seconds
  }

pub fn Notebook.new() -> Notebook {
  claim result.records().is_empty() and result.last_number == 0

  Notebook {}
}

// All of them, oldest first.
pub fn Notebook.records(self) -> List<Record> {
  if @present is some(record) { @finished + [record] } else { @finished }
}

// ## Keeping the present record

// Call this just after a person has set the first cells down.
pub fn Notebook.begin(edit self, layout: Layout, experiment: Experiment) {
  require @present is none and experiment.has_begun() and experiment.steps == 0
  claim @present is some(record)
    and record.number == old @last_number + 1
    and @is_ticked(record.number)
    and record.layout == layout
    and record.conditions == experiment.conditions
    and record.seconds() == 0
    and record.samples[0].is_true_of(experiment)
    and record.changed_at is none

  @last_number += 1
  @present = Record(@last_number, layout, experiment)
}

// Call this after the step that completes each second. A second that was missed is a panic, so it's
// never filled in with later figures.
pub fn Notebook.add_second(edit self, experiment: Experiment) {
  require if @present is some(record) { record.is_due(experiment) }
  claim if old @present is some(earlier) {
    if earlier.seconds() + 1 < longest_seconds {
      @present is some(record) and record.follows(earlier, experiment)
    } else {
      @present is none and @finished.last() is some(record) and record.follows(earlier, experiment)
    }
  } else {
    identical(self, old self)
  }

  if edit @present is some(record) { record.add_second(experiment) }
  if @present is some(record) and record.seconds() == longest_seconds {
    @finished.push(record)
    @present = none
  }
}

pub fn Notebook.mark_change(edit self, experiment: Experiment) {
  claim if old @present is some(earlier) {
    @present is some(record)
      and record.changed_at == some(earlier.changed_at else experiment.seconds())
      and record.samples == earlier.samples
      and identical(record.sketch, earlier.sketch)
  } else {
    identical(self, old self)
  }

  if edit @present is some(record) { record.mark_change(experiment) }
}

// Call this when the dish is refilled or replaced.
pub fn Notebook.end(edit self) {
  claim @present is none and identical(@finished, old @records())

  if @present.take() is some(record) { @finished.push(record) }
}

// ## Using the records

// The present record can't be deleted.
pub fn Notebook.delete(edit self, number: Int) {
  claim identical(@finished, (old @finished).filter(record => record.number != number))
  claim identical(@present, old @present)

  @finished.retain(record => record.number != number)
}

pub fn Notebook.is_ticked(self, number: Int) -> Bool { not @unticked.has(number) }

pub fn Notebook.tick(edit self, number: Int, is_ticked: Bool) {
  require number <= @last_number
  claim every other: Int {
    @is_ticked(other) == (if other == number { is_ticked } else { (old self).is_ticked(other) })
  }

  claim identical(@present, old @present)

  if is_ticked { _ = @unticked.swap_remove(number) } else { @unticked.add(number) }
}

// The records to plot and to download, oldest first.
pub fn Notebook.ticked(self) -> List<Record> {
  claim identical(result, @records().filter(record => not @unticked.has(record.number)))
  claim every k in 1..result.size { result[k - 1].number < result[k].number }

  @records().filter(record => @is_ticked(record.number))
}
