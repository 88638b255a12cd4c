expect [0, 25, 26, 701, 702].map(place => letters(place)) == ["A", "Z", "AA", "ZZ", "AAA"]
