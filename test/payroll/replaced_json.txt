{"member":"C5","currency":"GBP","trips":[{"trip":"JFK-OFF","currency":"GBP","amount":"20.00"},{"trip":"JFK-OFF","currency":"USD","amount":"50.00"}],"withheld":[{"trip":"JFK-OFF","city":"JFK","date":"2027-02-02","kind":"dinner","currency":"USD","amount":"46.25"}],"currencies":[{"currency":"GBP","allowances":"20.00","withheld":"0.00","advances":"0.00","balance":"20.00","rate":"1","converted":"20.00"},{"currency":"USD","allowances":"50.00","withheld":"46.25","advances":"0.00","balance":"3.75","rate":"0.7875","converted":"2.95"}],"total":"22.95","owed":"0.00","paid":"22.95","carried":"0.00"}
{"member":"C3","currency":"KWD","trips":[],"withheld":[],"currencies":[],"total":"0.000","owed":"1.250","paid":"0.000","carried":"1.250"}
