import ./rules/opening
import ./views/map { CountryMap }
import ./views/sprites { Sprites }

view Page() {
  <main class="app">
    <Sprites/>
    <CountryMap stamps={opening.island}/>
  </main>
}
