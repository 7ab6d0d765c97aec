// Exact odds for pools of dice.

pub module

import ./distribution
import ./natural
import ./polynomial

pub type Natural = natural.Natural
pub type Polynomial = polynomial.Polynomial
pub type Distribution = distribution.Distribution
pub type Chance = distribution.Chance
