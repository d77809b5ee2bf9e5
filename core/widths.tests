expect bytes_per_flight(65_536) == 2 and bytes_per_flight(65_537) == 4
