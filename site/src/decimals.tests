expect [14, 15, 16, 25].map(top => nearest(top, 10)) == [1, 2, 2, 3]
expect [-14, -15, -16, -25].map(top => nearest(top, 10)) == [-1, -2, -2, -3]

expect [0, 1, 2, 3].map(places => digits_text(123_450, places))
  == ["123,450", "12,345.0", "1,234.50", "123.450"]

expect [0, 1, 2, 3].map(places => digits_text(7, places)) == ["7", "0.7", "0.07", "0.007"]

expect [-120, 0].map(digits => decimal_text(digits, 2)) == ["−1.20", "0.00"]

expect [-120, 0, 5, 120_000].map(digits => trimmed_text(digits, 2))
  == ["−1.2", "0", "0.05", "1,200"]
