{"reports":[{"id":1,"team":"Payments","summary":"Card payments time out at the last step.","reported_at":30064851,"answers":[[{"feature":"checkout"},"failing"],[{"region":"europe"},"failing"],[{"version":"v8_2"},"failing"],[{"feature":"sign_in"},"working"],[{"feature":"search"},"working"],[{"feature":"chat"},"working"],[{"region":"north_america"},"working"],[{"region":"latin_america"},"working"],[{"version":"v8_0"},"working"],[{"version":"v7_9"},"working"]],"started_at":30064835,"workaround":"unknown","advice":"","fixes":[["europe",30064855],["asia_pacific",30064855]]},{"id":2,"team":"Identity","summary":"One-time sign-in codes aren't arriving.","reported_at":30064854,"answers":[[{"feature":"sign_in"},"failing"],[{"region":"europe"},"failing"],[{"region":"latin_america"},"failing"],[{"version":"v8_2"},"failing"],[{"version":"v8_1"},"failing"],[{"feature":"checkout"},"working"],[{"feature":"search"},"working"],[{"feature":"tracking"},"working"],[{"feature":"chat"},"working"],[{"region":"asia_pacific"},"working"],[{"version":"v7_9"},"working"]],"started_at":30064820,"workaround":"available","advice":"Sign in with your password instead of a code.","workaround_at":30064856,"fixes":[]},{"id":3,"team":"Discovery","summary":"Restaurant searches come back empty.","reported_at":30064858,"answers":[[{"feature":"search"},"failing"],[{"region":"europe"},"failing"],[{"region":"asia_pacific"},"failing"],[{"version":"v8_2"},"failing"],[{"feature":"sign_in"},"working"],[{"feature":"checkout"},"working"],[{"feature":"tracking"},"working"],[{"feature":"chat"},"working"],[{"region":"north_america"},"working"],[{"version":"v8_1"},"working"],[{"version":"v8_0"},"working"]],"workaround":"unknown","advice":"","fixes":[["europe",30064860]]}],"put_off":[{"report_id":2,"topic":{"part":{"region":"north_america"}}}],"is_drill":true}
