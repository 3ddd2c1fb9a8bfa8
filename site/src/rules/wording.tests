expect miss(50, 100) == "2.0× too low" and miss(200, 100) == "2.0× too high"
expect miss(95, 100) == "spot on" and miss(85, 100) == "1.2× too low"
expect miss(100, 997) == "10× too low" and miss(5, 6000) == "1,200× too low"
expect rank(0) == "Dishwasher" and rank(700) == "Master of the dragon's beard"

fn guesses_at_36(guesses: [Strands]) -> List<Bowl> {
  guesses.map(guess => Bowl { routine: routine.scripted(4, [:thirds, :thirds]), guess })
}

expect leaning(guesses_at_36([18, 72])).contains("neither high nor low")
expect leaning(guesses_at_36([9, 36])).contains("2.0× behind")
expect leaning(guesses_at_36([72, 288])).contains("4.0× ahead of")
