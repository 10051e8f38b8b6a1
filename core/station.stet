// A station's state, and masks that pick out some of its fields.

must not panic

// A station's state at one moment. bikes and ebikes count only those that can be rented.
pub data Station {
  bikes: u16 = 0,
  ebikes: u16 = 0,
  free_docks: u16 = 0,
  broken_bikes: u16 = 0,
  broken_docks: u16 = 0,
  is_open: Bool = true,
}

pub const field_count = 6
pub const is_open_field = 5

// A station's fields as numbers, in the order that Station declares them.
pub type Values = [u16; field_count]

// Bit n stands for field n.
pub type Mask = u8 where it <= 0b11_1111

pub const all_fields: Mask = 0b11_1111

pub fn Station.is_empty(self) -> Bool { @bikes == 0 and @ebikes == 0 }

pub fn Station.is_full(self) -> Bool { @free_docks == 0 }

// Whether a change leaves a station empty, full or closed when it wasn't before.
pub fn is_urgent(before: Station, after: Station) -> Bool {
  (after.is_empty() and not before.is_empty())
    or (after.is_full() and not before.is_full())
    or (before.is_open and not after.is_open)
}

pub fn is_unusable(state: Station) -> Bool {
  state.is_empty() or state.is_full() or not state.is_open
}

pub fn Station.values(self) -> Values {
  claim from_values(result) == self

  [@bikes, @ebikes, @free_docks, @broken_bikes, @broken_docks, if @is_open { 1 } else { 0 }]
}

pub fn from_values(values: Values) -> Station {
  Station {
    bikes: values[0],
    ebikes: values[1],
    free_docks: values[2],
    broken_bikes: values[3],
    broken_docks: values[4],
    is_open: values[is_open_field] != 0,
  }
}

pub fn has_field(mask: Mask, field: Int) -> Bool {
  require 0 <= field < field_count

  (mask >> field) & 1 == 1
}

pub fn changed_fields(before: Values, after: Values) -> Mask {
  claim every field in 0..field_count {
    has_field(result, field) == (before[field] != after[field])
  }

  fields_where(field => before[field] != after[field])
}

pub inline fn fields_where(matches: fn(Int) -> Bool) -> Mask {
  var mask: u8 = 0
  for field in 0..field_count {
    if matches(field) { mask |= u8(1) << field }
  }

  mask
}
