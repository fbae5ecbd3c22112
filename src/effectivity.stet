// Which aircraft a page applies to.
import json { Json }
import ./names { Name }

pub data Aircraft { registration: Name, modifications: Set<Name> }

pub type Registrations = List<Name> where not it.is_empty(), "can't be empty"

// An aircraft has to meet all three conditions. By default, every aircraft does.
pub data Effectivity is Json {
  aircraft: Registrations? = none,
  with_modifications: List<Name> = [],
  without_modifications: List<Name> = [],
}

pub fn Effectivity.covers(self, aircraft: Aircraft) -> Bool {
  claim result
    == ((if @aircraft is some(listed) { listed.has(aircraft.registration) } else { true })
      and (every name in @with_modifications { aircraft.modifications.has(name) })
      and (every name in @without_modifications { not aircraft.modifications.has(name) }))

  if @aircraft is some(listed) and not listed.has(aircraft.registration) { return false }
  @with_modifications.all(name => aircraft.modifications.has(name))
    and not @is_outgrown_by(aircraft)
}

// Whether this is for aircraft without a modification that this one has.
pub fn Effectivity.is_outgrown_by(self, aircraft: Aircraft) -> Bool {
  @without_modifications.any(name => aircraft.modifications.has(name))
}

// Whether this sets no condition that the other doesn't, and so covers all that the other does.
pub fn Effectivity.is_no_narrower_than(self, other: Effectivity) -> Bool {
  is_within(@with_modifications, other.with_modifications)
    and is_within(@without_modifications, other.without_modifications)
    and if @aircraft is some(listed) {
      other.aircraft is some(others) and is_within(others, listed)
    } else {
      true
    }
}

fn is_within(names: [Name], others: [Name]) -> Bool {
  claim result == every name in names { others.has(name) }

  known = Set.of(others)
  names.all(name => known.has(name))
}
