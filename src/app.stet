// The state of the interface, and what the planner can do to it.
import ./mix { Mix }

pub data App { mix: Mix }
