// Exact odds for pools of dice.

pub module

import ./natural
import ./polynomial

pub type Natural = natural.Natural
pub type Polynomial = polynomial.Polynomial
