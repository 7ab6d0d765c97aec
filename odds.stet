// Exact odds for pools of dice.

pub module

import ./natural

pub type Natural = natural.Natural
