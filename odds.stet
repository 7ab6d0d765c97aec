// Exact odds for pools of dice.

pub module

import ./die
import ./distribution
import ./natural
import ./polynomial
import ./pool

pub type Sides = die.Sides

pub type Natural = natural.Natural
pub type Polynomial = polynomial.Polynomial
pub type Distribution = distribution.Distribution
pub type Chance = distribution.Chance
pub type Die = die.Die
pub type Pool = pool.Pool
pub type TooLarge = pool.TooLarge
