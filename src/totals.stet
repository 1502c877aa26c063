// Groups a statement's lines by currency and city, and adds them up.
import ./money { Amount }
import ./settlement { Line }

pub data Totals {
  as_planned: Amount = 0,
  moved: Amount = 0,
  added: Amount = 0,
  protected: Amount = 0,
  total: Amount = 0,
}

pub data CitySection { city: Text, lines: List<Line>, totals: Totals }
pub data CurrencySection { currency: Text, cities: List<CitySection>, totals: Totals }

pub data TotalTooLarge {}

spec fn Totals.match_lines(self, lines: [Line]) -> Bool {
  @total.units == lines.sum(line => line.amount.units)
    and @added.units == lines.sum(line => if line.basis is :added { line.amount.units } else { 0 })
    and @protected.units
      == lines.sum(line => if line.basis.is_protected() { line.amount.units } else { 0 })
    and @total.units == @as_planned.units + @moved.units + @added.units + @protected.units
}

fn add_up(lines: [Line]) -> Totals {
  claim if succeeds { result.match_lines(lines) }

  var totals = Totals {}
  for line in lines {
    add(edit totals.total, line.amount)
    match line.basis {
      :as_planned => add(edit totals.as_planned, line.amount)
      :moved(_) => add(edit totals.moved, line.amount)
      :added => add(edit totals.added, line.amount)
      :protected | :protected_rate => add(edit totals.protected, line.amount)
    }
  }

  totals
}

fn add(edit sum: Amount, amount: Amount) {
  sum = sum.checked_add(amount) else fail TotalTooLarge {}
}

// Currencies and cities are in the order of their first lines.
pub fn by_currency(lines: [Line]) -> List<CurrencySection> {
  // Each currency's total equals the lines in that currency, and those that are listed under it.
  claim if succeeds {
    every section in result {
      section.totals.match_lines(
        lines.filter(line => line.allowance().currency == section.currency)
      ) and section.adds_up()
    }
  }

  // No currency is left out, or listed twice.
  claim if succeeds {
    every line in lines {
      any section in result { section.currency == line.allowance().currency }
    }
  }

  claim if succeeds {
    every i in 0..result.size {
      every j in 0..i { result[i].currency != result[j].currency }
    }
  }

  groups = lines.group_by(line => line.allowance().currency)
  groups.entry_list().map(group => currency_section(group.key, group.value))
}

pub spec fn CurrencySection.adds_up(self) -> Bool {
  @totals.total.units == @cities.sum(city => city.totals.total.units)
    and (every city in @cities { city.totals.match_lines(city.lines) })
}

fn currency_section(currency: Str, lines: [Line]) -> CurrencySection {
  claim if succeeds {
    result.currency == currency and result.totals.match_lines(lines) and result.adds_up()
  }

  groups = lines.group_by(line => line.allowance().city)
  cities = groups.entry_list().map(group => {
    CitySection { city: group.key, lines: group.value, totals: add_up(group.value) }
  })

  proof sum_by_groups(lines, line => line.allowance().city, groups, line => line.amount.units)
  prove cities.map(city => city.totals.total.units)
    == groups.entry_list().map(group => group.value.sum(line => line.amount.units))

  CurrencySection { currency, cities, totals: add_up(lines) }
}
