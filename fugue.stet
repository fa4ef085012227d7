// A sequence that replicas edit while apart, and merge by the Fugue algorithm.

pub module
