expect parse_cents("-0.05") == -5
expect parse_cents("0.005") fails :too_many_places
