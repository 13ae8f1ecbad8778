// Short ways to write needs, for the tests of both searches.

import ./placement { Need }

pub fn whole(width: Int, rows: Int) -> Need { Need { width, rows } }

// A need that may be split.
pub fn fluid(width: Int, rows: Int) -> Need { Need { width, rows, may_split: true } }
