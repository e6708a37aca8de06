expect [1, 2, 3, 6].map(place) == ["1st", "2nd", "3rd", "6th"]
expect stage(7) == "Round 8 of 8" and stage(8) == "Guessing" and stage(9) == "Finished"
expect victory(["Ann"]) == "Ann wins!"
expect victory(["Ann", "Bo", "Cy"]) == "Ann, Bo and Cy share the win!"
expect own_result(0, 0) == "Your news was on time, just as you guessed."
expect own_result(1, 3) == "Your news was 1 step late, but you guessed 3."
expect own_result(2, none) == "Your news was 2 steps late."
expect [30s, 119s, 2m, 6h].map(duration) == ["30 seconds", "1 minute", "2 minutes", "6 hours"]
