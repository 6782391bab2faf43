// Everything that a planner has entered.
import ./growth { Age }
import ./ranking { Filters }
import ./street { Street }
import ./times { Times }

pub data Study {
  street: Street = Street {},
  times: Times = Times {},
  age: Age = 15,
  filters: Filters = Filters {},
}
