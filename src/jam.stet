// A fault that a test has asked for.

pub type Part = dome

pub type Jam = off | on
