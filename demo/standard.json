{"basis": "chip", "limits": {"F18-34": "3:25:00", "M18-34": "2:55:00"}}
