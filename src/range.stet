// A range of temperatures.

import ./raster { Temperature }

// It includes both ends. Where there may be no temperatures at all, use a `Range?`.
internal data Range { coldest: Temperature, warmest: Temperature } where coldest <= warmest

internal fn Range.at(temperature: Temperature) -> Range {
  Range { coldest: temperature, warmest: temperature }
}

internal fn Range.at_most(warmest: Temperature) -> Range {
  Range { coldest: Temperature.min_value(), warmest }
}

internal fn Range.at_least(coldest: Temperature) -> Range {
  Range { coldest, warmest: Temperature.max_value() }
}

internal fn Range.has(self, temperature: Temperature) -> Bool {
  @coldest <= temperature <= @warmest
}

// Returns the narrowest range that holds both.
internal fn Range.union(self, other: Range) -> Range {
  Range { coldest: min(@coldest, other.coldest), warmest: max(@warmest, other.warmest) }
}
