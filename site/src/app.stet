import widgets/toasts
import ./audience { Audience, NoAudience }
import ./panels/bill { Bill }
import ./panels/counting { Counting }
import ./panels/guessing { Guessing }
import ./panels/review { Review }
import ./panels/watching { Watching }
import ./panels/welcome { Welcome }
import ./rules/menu { courses }
import ./session
import ./sound { SoundSwitch }
import ./stage { Stage }

with Audience = NoAudience {}

view Page() {
  <div class="page dark">
    <header>
      <h1>"How Many Noodles " <em>"Now"</em></h1>
      if session.has_begun { <div class="progress"><Progress/></div> }
      <SoundSwitch/>
    </header>
    <main>
      <Stage/>
      <section class="dock" tabindex="-1">
        if session.has_begun { <Panel/> } else { <Welcome/> }
      </section>
    </main>
    <toasts.ToastList/>
  </div>
}

view Panel() {
  match session.phase {
    :watching => <Watching/>
    :stopped => <Guessing is_final={false}/>
    :guessing => <Guessing is_final={true}/>
    :counting(guess) => <Counting guess={guess}/>
    :reviewing => if session.served.last() is some(bowl) { <Review bowl={bowl}/> }
    :finished => <Bill bowls={session.served} score={session.score}/>
  }
}

// A little bowl for each round, which holds its points once it's been counted.
view Progress() {
  <ol class="bowls" aria-label="Points for each bowl">
    for round in 0..courses.size {
      <li class.served={round < session.served.size} class.current={round == session.round}>
        if session.served.get(round) is some(bowl) { "{bowl.points()}" }
      </li>
    }
  </ol>
  <p class="score">{session.score.with_noun("point", "points")}</p>
}
