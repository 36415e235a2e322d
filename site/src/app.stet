// The page's frame. The rules are in rules/, the drawing is in picture/, and game.stet has the
// state.
import ./best { BestJob }
import ./cutaway { Cutaway, FollowSwitch }
import ./foreman { Foreman }
import ./game
import ./gauges { Gauges }
import ./help { Help }
import ./logbook { Logbook }
import ./notice { Notice }
import ./planner { Planner }
import ./records
import ./report { Report }
import ./rules/districts { districts }
import ./sound
import ./tally { Stars, Tally }
import ./tries { Tries }

view Page() {
  <div class="page dark">
    <header>
      <h1>"The Great Sewer Ball"</h1>
      <Options/>
      <Districts/>
    </header>
    <main>
      <Cutaway/>

      // The focus falls to this box when the button that had it goes.
      <div class="strip" tabindex="-1">
        if game.job.running() is some(flush) {
          <Gauges key={game.district_index} flush={flush}/>
        } else {
          <Report/>
        }
      </div>
      <aside>
        <hgroup>
          <h2>{game.district.name}</h2>
          <p>{game.district.story}</p>
        </hgroup>
        <Planner/>
        <Foreman/>
        <Tally/>
      </aside>
      <div class="books">
        <Logbook/>
        <Tries/>
        <BestJob/>
      </div>
    </main>
    <Notice/>
  </div>
}

view Options() {
  <div class="options">
    <FollowSwitch/>
    <label>
      <input type="checkbox" role="switch" checked={sound.is_on} on.change={sound.switch(checked)}/>
      "Sound"
    </label>
    <Help/>
  </div>
}

view Districts() {
  <nav aria-label="Districts">
    for index, district in districts key index {
      <button
        class="plain"
        aria-label={district.name}
        title="{district.name}: {records.best_stars[index]} of 3 stars"
        aria-current={index == game.district_index}
        on.click={game.visit(index)}
      >
        "{index + 1}"
        <Stars count={records.best_stars[index]}/>
      </button>
    }
  </nav>
}
