{"member":"C1","currency":"GBP","trips":[{"trip":"JFK-1","currency":"GBP","amount":"20.00","late":true},{"trip":"JFK-1","currency":"USD","amount":"219.00","late":true},{"trip":"FRA-1","currency":"EUR","amount":"113.00"}],"withheld":[],"currencies":[{"currency":"EUR","allowances":"113.00","withheld":"0.00","advances":"40.00","balance":"73.00","rate":"0.86","converted":"62.78"},{"currency":"GBP","allowances":"20.00","withheld":"0.00","advances":"0.00","balance":"20.00","rate":"1","converted":"20.00"},{"currency":"USD","allowances":"219.00","withheld":"0.00","advances":"0.00","balance":"219.00","rate":"0.7875","converted":"172.46"}],"total":"255.24","owed":"0.00","paid":"255.24","carried":"0.00"}
{"member":"C2","currency":"GBP","trips":[{"trip":"FRA-1","currency":"EUR","amount":"113.00"}],"withheld":[],"currencies":[{"currency":"EUR","allowances":"113.00","withheld":"0.00","advances":"0.00","balance":"113.00","rate":"0.86","converted":"97.18"}],"total":"97.18","owed":"0.00","paid":"97.18","carried":"0.00"}
