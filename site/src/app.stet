import widgets/toasts
import ./state/mailing
import ./views/letters { Letters }
import ./views/map { CountryMap }
import ./views/reply { Reply }
import ./views/scales { Scales }
import ./views/sprites { Sprites }
import ./views/tray { Tray }

view Page() {
  <div class="app light">
    <Sprites/>
    <header class="masthead"><h1>"A Country of Stamps"</h1></header>
    <main><Desk/></main>
    if mailing.delivered is some(parcel) { <Reply parcel={parcel}/> }
    <toasts.ToastList/>
  </div>
}

view Desk() {
  <div class="desk">
    <div class="workspace">
      <CountryMap/>
      <Scales/>
      <Tray/>
    </div>
    <Letters/>
  </div>
}
