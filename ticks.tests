expect fraction_at(ticks_per_step) == 1.0 and fraction_at(ticks_per_step - 1) < 1.0
expect start_of_grain(15, 8) == 8 and start_of_grain(16, 8) == 16
