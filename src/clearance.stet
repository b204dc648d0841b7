// Whether touching still counts as being clear of something, or within it.

pub type Clearance = may_touch | needs_gap
