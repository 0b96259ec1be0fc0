import widgets/dialog
import widgets/tabs
import widgets/toasts
import ./state/keys
import ./state/mailing
import ./views/album { Album }
import ./views/letters { Letters }
import ./views/map { CountryMap }
import ./views/masthead { Masthead, Room }
import ./views/reply { Reply }
import ./views/scales { Scales }
import ./views/sprites { Sprites }
import ./views/tray { Tray }

var room = Room.country

view Page() {
  <div class="app light" on.keydown={if @room == :country { keys.press(event) }}>
    <Sprites/>
    <Masthead room={edit @room}/>
    <main>
      <tabs.Panel id="rooms" class="room">
        match @room {
          :country => <Desk/>
          :album => <Album on.restart={@room = :country}/>
        }
      </tabs.Panel>
    </main>
    if mailing.delivered is some(parcel) { <Reply parcel={parcel}/> }
    <dialog.ConfirmDialog/>
    <toasts.ToastList/>
  </div>
}

view Desk() {
  <div class="desk">
    <div class="workspace">
      <CountryMap/>
      <Scales/>
      <Tray/>
    </div>
    <Letters/>
  </div>
}
