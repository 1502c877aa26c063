import ./fixtures { diversion, pacific }

// Payroll reads these names, so each one is spelled out here.
test "a diversion's lines, reasons and totals are written in full" {
  output = render(pacific(), Statement(pacific(), diversion()))
  expect output.contains(
    each(
      `{"trip":"PAC-12","planned_spans":[{"kind":"duty","city":"SYD","start":"2027-03-02T19:00+11:00"`,
      `"actual_spans":[{"kind":"duty","city":"SYD","start":"2027-03-02T20:30+11:00"`,
      `{"currency":"USD","cities":[{"city":"LAX","lines":[{"date":"2027-03-02","kind":"dinner",`,
      `"span":"layover","minutes":180,"amount":"46.25","basis":"moved","moved_from":"HNL"}`,
      `"kind":"lunch","span":"duty","minutes":120,"amount":"28.00","basis":"added"}`,
      `"kind":"dinner","span":"layover","minutes":180,"amount":"8.75","basis":"protected_rate"}`,
      `{"as_planned":"0.00","moved":"152.50","added":"28.00","protected":"0.00","total":"180.50"}`,
      `{"as_planned":"0.00","moved":"152.50","added":"28.00","protected":"27.50","total":"208.00"}`,
      `{"city":"SYD","date":"2027-03-02","kind":"dinner","minutes":30,"reason":"too_short"}`,
      `{"city":"AKL","date":"2027-03-03","kind":"breakfast","minutes":180,"reason":"provided_aboard"}`,
    )
  )
}
