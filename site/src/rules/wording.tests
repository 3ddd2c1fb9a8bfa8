expect miss(50, 100) == "2.0× too low" and miss(200, 100) == "2.0× too high"
expect miss(95, 100) == "spot on" and miss(85, 100) == "1.2× too low"
expect miss(100, 997) == "10× too low" and miss(5, 6000) == "1,200× too low"
