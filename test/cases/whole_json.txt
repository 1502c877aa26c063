{"trip":"JFK-1","planned_spans":[{"kind":"duty","city":"LHR","start":"2027-02-02T09:00+00:00","end":"2027-02-02T18:00+00:00"},{"kind":"duty","city":"JFK","start":"2027-02-02T13:00-05:00","end":"2027-02-02T13:30-05:00"},{"kind":"layover","city":"JFK","start":"2027-02-02T13:30-05:00","end":"2027-02-03T18:00-05:00"},{"kind":"duty","city":"JFK","start":"2027-02-03T18:00-05:00","end":"2027-02-04T02:00-05:00"},{"kind":"duty","city":"LHR","start":"2027-02-04T07:00+00:00","end":"2027-02-04T07:30+00:00"}],"actual_spans":[{"kind":"duty","city":"LHR","start":"2027-02-02T09:00+00:00","end":"2027-02-02T18:00+00:00"},{"kind":"duty","city":"JFK","start":"2027-02-02T13:00-05:00","end":"2027-02-02T13:30-05:00"},{"kind":"layover","city":"JFK","start":"2027-02-02T13:30-05:00","end":"2027-02-03T18:00-05:00"},{"kind":"duty","city":"JFK","start":"2027-02-03T18:00-05:00","end":"2027-02-04T02:00-05:00"},{"kind":"duty","city":"LHR","start":"2027-02-04T07:00+00:00","end":"2027-02-04T07:30+00:00"}],"currencies":[{"currency":"GBP","cities":[{"city":"LHR","lines":[{"date":"2027-02-02","kind":"lunch","span":"duty","minutes":180,"amount":"20.00","basis":"as_planned"}],"totals":{"as_planned":"20.00","moved":"0.00","added":"0.00","protected":"0.00","total":"20.00"}}],"totals":{"as_planned":"20.00","moved":"0.00","added":"0.00","protected":"0.00","total":"20.00"}},{"currency":"USD","cities":[{"city":"JFK","lines":[{"date":"2027-02-02","kind":"dinner","span":"layover","minutes":180,"amount":"50.00","basis":"as_planned"},{"date":"2027-02-02","kind":"overnight","span":"layover","minutes":480,"amount":"65.00","basis":"as_planned"},{"date":"2027-02-03","kind":"breakfast","span":"layover","minutes":180,"amount":"24.00","basis":"as_planned"},{"date":"2027-02-03","kind":"lunch","span":"layover","minutes":120,"amount":"30.00","basis":"as_planned"}],"totals":{"as_planned":"169.00","moved":"0.00","added":"0.00","protected":"0.00","total":"169.00"}}],"totals":{"as_planned":"169.00","moved":"0.00","added":"0.00","protected":"0.00","total":"169.00"}}],"unearned":[{"city":"JFK","date":"2027-02-03","kind":"dinner","minutes":180,"reason":"provided_aboard"},{"city":"LHR","date":"2027-02-04","kind":"breakfast","minutes":30,"reason":"too_short"}]}
{"trip":"FRA-1","planned_spans":[{"kind":"duty","city":"LHR","start":"2027-02-08T15:00+00:00","end":"2027-02-08T17:30+00:00"},{"kind":"duty","city":"FRA","start":"2027-02-08T18:30+01:00","end":"2027-02-08T19:00+01:00"},{"kind":"layover","city":"FRA","start":"2027-02-08T19:00+01:00","end":"2027-02-09T08:00+01:00"},{"kind":"duty","city":"FRA","start":"2027-02-09T08:00+01:00","end":"2027-02-09T10:30+01:00"},{"kind":"duty","city":"LHR","start":"2027-02-09T09:30+00:00","end":"2027-02-09T10:00+00:00"}],"actual_spans":[{"kind":"duty","city":"LHR","start":"2027-02-08T15:00+00:00","end":"2027-02-08T17:00+00:00"},{"kind":"duty","city":"MAN","start":"2027-02-08T17:00+00:00","end":"2027-02-08T17:30+00:00"},{"kind":"layover","city":"MAN","start":"2027-02-08T17:30+00:00","end":"2027-02-09T10:30+00:00"},{"kind":"duty","city":"MAN","start":"2027-02-09T10:30+00:00","end":"2027-02-09T12:20+00:00"},{"kind":"duty","city":"LHR","start":"2027-02-09T12:20+00:00","end":"2027-02-09T12:50+00:00"}],"currencies":[{"currency":"GBP","cities":[{"city":"MAN","lines":[{"date":"2027-02-08","kind":"dinner","span":"layover","minutes":180,"amount":"30.00","basis":"moved","moved_from":"FRA"},{"date":"2027-02-08","kind":"overnight","span":"layover","minutes":480,"amount":"40.00","basis":"moved","moved_from":"FRA"}],"totals":{"as_planned":"0.00","moved":"70.00","added":"0.00","protected":"0.00","total":"70.00"}}],"totals":{"as_planned":"0.00","moved":"70.00","added":"0.00","protected":"0.00","total":"70.00"}}],"unearned":[{"city":"MAN","date":"2027-02-09","kind":"breakfast","minutes":180,"reason":"provided_by_hotel"},{"city":"LHR","date":"2027-02-09","kind":"lunch","minutes":50,"reason":"too_short"}]}
{"trip":"IDLE","planned_spans":[],"actual_spans":[],"currencies":[],"unearned":[]}
