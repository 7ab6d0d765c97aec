// Exact odds for pools of hundreds of dice.
//
//     totals = odds.parse("200d7 + 50d13").distribution()
//     chance = totals.above(1200)
//
// Each die is a polynomial that counts its faces, and a pool is their product. Polynomials are
// multiplied by packing their coefficients into long integers. Both of those types can be used on
// their own.

pub module

import ./chosen
import ./die
import ./distribution
import ./natural
import ./notation
import ./polynomial
import ./pool

pub type Die = die.Die
pub type Sides = die.Sides
pub type Choice = chosen.Choice
pub type Amount = chosen.Amount
pub type Pool = pool.Pool
pub type Distribution = distribution.Distribution
pub type Band = distribution.Band
pub type Chance = distribution.Chance
pub type Likelihood = distribution.Likelihood

pub type Polynomial = polynomial.Polynomial
pub type Natural = natural.Natural

pub type TooLarge = pool.TooLarge
pub type BadNotation = notation.BadNotation
pub type Expected = notation.Expected

// Reads a pool such as "200d7 + 50d13 - 4d{-1,0,1} + 3". Each term is a number, numbered dice, or
// dice with custom faces. Dice may end with kh, kl, dh or dl and a number, to keep or drop that
// many of the highest or lowest, as in "4d6kh3". A term after a minus sign is taken from the total.
pub fn parse(text: Str) -> Pool fails BadNotation | TooLarge { notation.parse(text) }
