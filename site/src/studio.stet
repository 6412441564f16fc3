// The design that's being worked on.
import ./design/design { Design }

pub var design = Design {}
