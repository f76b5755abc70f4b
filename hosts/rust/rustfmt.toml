use_small_heuristics = "Max"
