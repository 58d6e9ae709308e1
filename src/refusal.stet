// Why the plant refused a well-formed request.

pub type Refusal = no_such_loop | no_such_stretch
