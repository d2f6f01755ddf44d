# daterules
A Stet package for date adjustments that chain into one value, can be tested for equality and can be run backward.
