import ./views/map { CountryMap }
import ./views/scales { Scales }
import ./views/sprites { Sprites }
import ./views/tray { Tray }

view Page() {
  <main class="app light">
    <Sprites/>
    <CountryMap/>
    <Scales/>
    <Tray/>
  </main>
}
