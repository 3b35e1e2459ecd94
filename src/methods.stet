// The ways to link two papers, from the simplest up.

pub type Method = mean | linear | percentile
