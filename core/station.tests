test "each field has its own bit" {
  before = Station {}.values()
  expect changed_fields(before, before) == 0
  expect changed_fields(before, Station { bikes: 1 }.values()) == 0b00_0001
  expect changed_fields(before, Station { ebikes: 1 }.values()) == 0b00_0010
  expect changed_fields(before, Station { free_docks: 1 }.values()) == 0b00_0100
  expect changed_fields(before, Station { broken_bikes: 1 }.values()) == 0b00_1000
  expect changed_fields(before, Station { broken_docks: 1 }.values()) == 0b01_0000
  expect changed_fields(before, Station { is_open: false }.values()) == 0b10_0000
  expect changed_fields(before, Station { bikes: 9, free_docks: 256 }.values()) == 0b00_0101
}
