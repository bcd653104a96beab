// Makes the lists and the random numbers that the scripts' orders are built from.

// Calls `make` with each number from 1 to `size`.
export const count = (size, make) => Array.from({ length: size }, (_, at) => make(at + 1))

// A script draws the same numbers each time that it's run.
let seed = 1
export const below = limit => (seed = seed * 48_271 % 2_147_483_647) % limit
export const between = (low, high) => low + below(high - low + 1)
