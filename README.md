# couriers
Keeps every courier in one array, grouped by zone and status, so that each group is a slice.
