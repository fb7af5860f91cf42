expect number(-0.0, 5) == "0" and Style { digits: 5, time_digits: 5 }.place(-0.0) == "0"
