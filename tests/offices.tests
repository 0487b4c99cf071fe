// Generated histories and settings, in the model's small world.

import fixrules { Entry, Settings, Share }
import random
import ./model { Case, Day, Fate, Field, Row, Value }

// Clerks with habits give the search something to find, and the odd cases get in its way.
pub data Habit { field: Field, value: Value, also: (Field, Value)?, fate: Fate }
pub data Office { seed: u32, size: OfficeSize, habits: [Habit; 3], odd_cases: [Case?; 6] }
pub type OfficeSize = Int where 0 <= it <= 60

pub data Demands { support: Small, accuracy: Share, length: Small, tests_for_luck: Bool }
pub type Small = Int where 1 <= it <= 3

pub fn settings_of(demands: Demands) -> Settings {
  Settings {
    min_support: demands.support,
    min_accuracy: demands.accuracy,
    max_conditions: demands.length,
    tests_for_luck: demands.tests_for_luck,
  }
}

fn has_value(row: Row, field: Field, value: Value) -> Bool {
  model.cell(model.record_of(row), field.name) == value.written
}

pub fn history_of(office: Office) -> List<Entry> {
  var rng = random.new(office.seed), cases = office.odd_cases.filter_map(case => case)
  values = Value.all
  for _ in 0..office.size {
    row = Row { a: values[rng.below(4)], b: values[rng.below(4)], c: values[rng.below(4)] }
    habit = office.habits.first_where(habit => {
      has_value(row, habit.field, habit.value)
        and (habit.also.map(((field, value)) => has_value(row, field, value)) else true)
    })

    cases.push(Case { row, fate: habit?.fate else :approved, day: Day(rng.below(4)) })
  }

  model.history_of(cases)
}

// Reviews on days 0 to 2 are learned from.
pub const cutoff = model.moment_of(3)

pub fn is_earlier(entry: Entry) -> Bool {
  entry.status is :approved(at) | :corrected(at, _) and at < cutoff
}

pub fn is_later(entry: Entry) -> Bool { entry.status is not :unreviewed and not is_earlier(entry) }

pub fn meets(demands: Demands, successes: Int, mistakes: Int) -> Bool {
  successes >= demands.support
    and successes * 10_000 >= demands.accuracy.units * (successes + mistakes)
    and successes > mistakes
}
