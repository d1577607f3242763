// A fault that a test has asked for.

pub type Part = dome | mount

pub type Jam = off | on
