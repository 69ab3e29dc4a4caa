// Test pairs for Boolean rules, for modified condition and decision coverage (MC/DC).

pub module

import ./rules

pub type Evaluation<C> = rules.Evaluation<C>

pub type Rule<C: Key> = rules.Rule<C>
pub type Case<C: Key> = rules.Case<C>
