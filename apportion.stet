// Turns a table of weights into whole numbers that meet fixed row and column totals, with divisors
// that let anyone check each cell by hand. This is known as biproportional apportionment.

pub module

import ./model/request

pub type Request = request.Request
pub type Mistake = request.Mistake
