expect in_order([]).is_empty()
expect in_order([65_535, 64, 0, 4096, 63, 4095, 64]) == [0, 63, 64, 4095, 4096, 65_535]
