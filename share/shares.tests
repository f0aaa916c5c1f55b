expect preview([2, 2, 2], 10) == [6, 2, 2]
expect preview([3, 2, 2], 4) == [3, 1, 0]
expect preview([1, 4, 5], 10) == [1, 4, 5]
expect preview([2, 2], 0) == [0, 0]
expect preview([], 10).is_empty()

expect spread_evenly(3, 10) == [4, 3, 3]
expect spread_evenly(4, 10) == [3, 3, 2, 2]
expect spread_evenly(1, 10) == [10]
expect spread_evenly(3, 2) == [1, 1, 1]
expect spread_evenly(2, 0) == [1, 1]
expect spread_evenly(0, 10).is_empty()
