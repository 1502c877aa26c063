// Groups a statement's lines by currency and city, and adds them up.
import ./money { Amount }
import ./proofs/counting { count_by_groups }
import ./settlement { Line }

pub data Totals {
  as_planned: Amount = 0,
  moved: Amount = 0,
  added: Amount = 0,
  protected: Amount = 0,
  total: Amount = 0,
}

pub data CitySection { city: Text, lines: List<Line>, totals: Totals }
pub data CurrencySection { currency: Text, cities: List<CitySection>, totals: Totals }

pub data TotalTooLarge {}

spec fn Totals.match_lines(self, lines: [Line]) -> Bool {
  @total.units == lines.sum(line => line.amount.units)
    and @as_planned.units
      == lines.sum(line => if line.basis is :as_planned { line.amount.units } else { 0 })
    and @moved.units
      == lines.sum(line => if line.basis is :moved(_) { line.amount.units } else { 0 })
    and @added.units == lines.sum(line => if line.basis is :added { line.amount.units } else { 0 })
    and @protected.units
      == lines.sum(line => if line.basis.is_protected() { line.amount.units } else { 0 })
    and @total.units == @as_planned.units + @moved.units + @added.units + @protected.units
}

// The lines come to more than 922 trillion, which is all that an Amount can hold.
pub spec fn are_too_large(lines: [Line]) -> Bool {
  lines.sum(line => size_of(line)) > Int.max_value()
}

spec fn size_of(line: Line) -> Int { max(line.amount.units, -line.amount.units) }

fn add_up(lines: [Line]) -> Totals {
  claim if fails { are_too_large(lines) }
  claim if succeeds { result.match_lines(lines) }

  var totals = Totals {}
  for index, line in lines {
    invariant every sum in [
      totals.as_planned,
      totals.moved,
      totals.added,
      totals.protected,
      totals.total,
    ] {
      max(sum.units, -sum.units) <= lines[..index].sum(done => size_of(done))
    }

    add(edit totals.total, line.amount)
    match line.basis {
      :as_planned => add(edit totals.as_planned, line.amount)
      :moved(_) => add(edit totals.moved, line.amount)
      :added => add(edit totals.added, line.amount)
      :protected | :protected_rate => add(edit totals.protected, line.amount)
    }
  }

  totals
}

fn add(edit sum: Amount, amount: Amount) {
  sum = sum.checked_add(amount) else fail TotalTooLarge {}
}

// Currencies and cities are in the order of their first lines.
pub fn by_currency(lines: [Line]) -> List<CurrencySection> {
  claim if fails { are_too_large(lines) }
  claim if succeeds { are_totals_of(result, lines) }

  // Each line is listed once, and nothing else is.
  claim if succeeds {
    every line: Line {
      times_listed(result, line) == lines.count(each => each == line)
    }
  }

  groups = lines.group_by(line => line.allowance().currency)
  sections = groups.entry_list().map(group => currency_section(group.key, group.value))
  prove every line: Line {
    times_listed(sections, line) == lines.count(each => each == line)
  } by {
    count_by_groups(lines, each => each.allowance().currency, groups, each => each == line)
  }

  sections
}

// Each currency's totals equal the lines in that currency, and those that are listed under it. No
// currency is left out, or listed twice.
pub spec fn are_totals_of(sections: [CurrencySection], lines: [Line]) -> Bool {
  (every section in sections {
    section.totals.match_lines(lines.filter(line => line.allowance().currency == section.currency))
      and section.adds_up()
  })
    and (every line in lines {
      any section in sections { section.currency == line.allowance().currency }
    })
    and (every i in 0..sections.size {
      every j in 0..i { sections[i].currency != sections[j].currency }
    })
}

spec fn CurrencySection.adds_up(self) -> Bool {
  @totals.total.units == @cities.sum(city => city.totals.total.units)
    and (every city in @cities {
      city.totals.match_lines(city.lines) and city.has_only_its_own(@currency)
    })
    and (every i in 0..@cities.size {
      every j in 0..i { @cities[i].city != @cities[j].city }
    })
}

spec fn CitySection.has_only_its_own(self, currency: Str) -> Bool {
  every line in @lines {
    line.allowance().city == @city and line.allowance().currency == currency
  }
}

pub spec fn times_listed(sections: [CurrencySection], line: Line) -> Int {
  sections.sum(section => section.times_listed(line))
}

spec fn CurrencySection.times_listed(self, line: Line) -> Int {
  @cities.sum(city => city.lines.count(each => each == line))
}

fn currency_section(currency: Str, lines: [Line]) -> CurrencySection {
  proved require every line in lines { line.allowance().currency == currency }

  claim if fails { are_too_large(lines) }
  claim if succeeds {
    result.currency == currency and result.totals.match_lines(lines) and result.adds_up()
  }

  claim if succeeds {
    every line: Line {
      result.times_listed(line) == lines.count(each => each == line)
    }
  }

  groups = lines.group_by(line => line.allowance().city)
  cities = groups.entry_list().map(group => {
    CitySection { city: group.key, lines: group.value, totals: add_up(group.value) }
  })

  proof sum_by_groups(lines, line => line.allowance().city, groups, line => line.amount.units)
  prove cities.map(city => city.totals.total.units)
    == groups.entry_list().map(group => group.value.sum(line => line.amount.units))

  prove every line: Line {
    cities.sum(city => city.lines.count(each => each == line)) == lines.count(each => each == line)
  } by {
    count_by_groups(lines, each => each.allowance().city, groups, each => each == line)
    prove cities.map(city => city.lines.count(each => each == line))
      == groups.entry_list().map(group => group.value.count(each => each == line))
  }

  CurrencySection { currency, cities, totals: add_up(lines) }
}
