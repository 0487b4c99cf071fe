// Proposes correction rules from records that people have fixed by hand.

pub module

import ./src/conditions
import ./src/records

pub type Record = records.Record
pub type Test = conditions.Test
pub type Condition = conditions.Condition
