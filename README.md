# keyless
A compact frozen table that returns a small value for each known key, without keeping the keys.
