// A mapping database. It records who passed each page to whom, so that an owner can withdraw the
// page from every address space that it has reached.

pub module

import ./core/ranges

pub type Page = ranges.Page
pub type Range = ranges.Range
pub type InvalidRange = ranges.InvalidRange
