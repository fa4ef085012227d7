# fugue
A sequence of any element type that replicas edit while apart, and merge by the Fugue algorithm.
