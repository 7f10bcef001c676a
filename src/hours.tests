expect [0, 9, 14, 24].map(hour => clock_time(hour)) == ["00:00", "09:00", "14:00", "24:00"]
