import ./views/map { CountryMap }
import ./views/sprites { Sprites }
import ./views/tray { Tray }

view Page() {
  <main class="app light">
    <Sprites/>
    <CountryMap/>
    <Tray/>
  </main>
}
