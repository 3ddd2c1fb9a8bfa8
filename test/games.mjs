// Games as the page keeps them, so that a script can start from any point in one.

export function routine(start, script) {
  const moves = script.split(" "), stages = [{ held: start, aside: 0 }];
  for (const move of moves) {
    const { held, aside } = stages.at(-1);
    stages.push({
      fold: { held: held * 2, aside },
      cut: { held: held * 2, aside },
      thirds: { held: held * 3, aside },
      toss: { held: held / 2, aside: aside + held / 2 },
      join: { held: held + aside, aside: 0 },
    }[move]);
  }

  return { moves, stages };
}

// In a lesson, `guessAt` gives the guess at each stop from its number, starting at 0.
export function bowl(routine, guess, guessAt) {
  const stops = [...routine.moves.keys()]
    .filter(moves => guessAt && moves > 0 && moves % 5 === 0 && routine.stages[moves].held >= 5);
  const answers = stops.map((moves, index) => ({ moves, guess: guessAt(index) }));
  return { routine, guess, is_lesson: guessAt !== undefined, answers };
}

// A game that has come to `phase` of its bowl number `round`, from 0. Its bowls are all alike.
export function kept(bowl, round, phase, more = {}) {
  const { routine, is_lesson, answers } = bowl;
  const served = Array(phase === "reviewing" ? round + 1 : round).fill(bowl);
  const game = { luck: [1, 2, 3, 4], is_lesson, served, round, routine, answers, phase };
  return JSON.stringify({ ...game, elapsed: 0, ...more });
}
