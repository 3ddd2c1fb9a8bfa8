expect points(2000, 1000) == 50 and points(500, 1000) == 50
expect points(10_000, 1000) == 10 and points(100, 1000) == 10
expect points(900, 1000) == 100 and points(899, 1000) == 89
expect points(1111, 1000) == 100 and points(1112, 1000) == 89
expect points(5, 10_000_000) == 0 and points(10_000_000, 5) == 0
