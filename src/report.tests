expect mean([7]) == "7"
expect mean([0, 0]) == "0.0"
expect mean([1, 2, 2]) == "1.7"
expect mean([1] + List.filled(19, 0)) == "0.1"
expect mean([1] + List.filled(20, 0)) == "<0.1"
