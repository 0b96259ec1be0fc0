import widgets/dialog
import widgets/tabs
import widgets/toasts
import ./state/cursor
import ./state/keys
import ./state/layout
import ./state/mailing
import ./state/ordering
import ./state/play
import ./views/album { Album }
import ./views/counter { Counter }
import ./views/designer { Designer }
import ./views/helm { Helm }
import ./views/keepsakes { Keepsakes }
import ./views/letters { Letters }
import ./views/map { CountryMap }
import ./views/masthead { Masthead, Room }
import ./views/reply { Reply }
import ./views/scales { Scales }
import ./views/sprites { Sprites }
import ./views/tray { Tray }

// Only sticking, ordering, mailing, bringing back, Undo and a fresh start change the saved game.
claim never uses Storage.set except [
  play.stick,
  play.order,
  play.mail,
  play.bring_back,
  play.take_back,
  play.start_over,
]

// They all save in the one way that looks first for another tab's moves.
claim never uses Storage.set except [play.save]

// A tear on the map mails nothing. That takes a button on a letter, or beside the scales.
claim never uses play.mail except [Letters, Scales]

// Nothing is bought except from the order form.
claim never uses play.order except [Designer]

// A piece comes back only by its button in the album.
claim never uses play.bring_back except [Keepsakes]

// Nobody loses a country without saying yes to that very question.
claim before play.start_over() {
  any dialog.confirm(title: question) returned true { question == "Found a new country?" }
}

var room = Room.country

// The focus was on a button that has gone, and a phone has been scrolled to the back of the album.
fn show_map() {
  @room = :country
  cursor.hide()  // An Enter that's still down mustn't choose the stamp under the cursor.
  Window.focus("map")
  Window.scroll("html", 0, 0)
}

view Page() {
  <div class="app light" on.keydown={if @room == :country { keys.press(event) }}>
    <Sprites/>
    <Masthead room={edit @room}/>
    <main>
      <tabs.Panel id="rooms" class="room">
        match @room {
          :country => <Desk/>
          :album => <Album on.restart={@room = :country} on.brought_back={show_map()}/>
        }
      </tabs.Panel>
    </main>
    if ordering.stage is :designing(spot) { <Designer spot={spot}/> }
    if mailing.delivered is some(parcel) { <Reply parcel={parcel}/> }
    <dialog.ConfirmDialog/>
    <toasts.ToastList/>
  </div>
}

// All that the Country tab shows.
view Desk() {
  <div class="desk" style.min-height="{layout.least_desk_height}px">
    <div class="workspace">
      <div class="chart"><CountryMap/><Helm/></div>
      <Scales/>
      <Tray/>
    </div>
    <div class="office"><Counter/><Letters/></div>
  </div>
}
