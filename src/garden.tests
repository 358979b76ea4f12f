// Returns a new garden, as if its player had joined before names could change.
pub fn legacy_garden(name: Str) -> Garden {
  Garden { ..Garden(name, Moment.epoch()), legacy_name: name }
}
