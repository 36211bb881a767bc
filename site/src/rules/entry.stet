// The measurements that a sample fills in, and that the upholsterer may replace with his own.

pub type Entry = width | pattern | repeat_along | repeat_across | nap
