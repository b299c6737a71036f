// The scene that's being worked on.
import ../rules/example { example_scene }

pub var scene = example_scene()
