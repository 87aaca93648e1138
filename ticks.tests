expect fraction_at(ticks_per_step) == 1.0 and fraction_at(ticks_per_step - 1) < 1.0
