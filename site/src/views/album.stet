// Every piece that has been mailed, and an account of where all the stamps and cents are.
import widgets/dialog
import ../rules/collectors { letter_count, letters }
import ../rules/post { Parcel }
import ../rules/purse
import ../state/play
import ./canceled { Canceled }
import ./keepsakes { Keepsakes }
import ./stars { Stars }
import ./words

pub view Album(on.restart, on.brought_back) {
  live unanswered = play.current.unanswered()
  live sent_home = play.current.album.filter(parcel => parcel.to == :home)

  action start_over() {
    skip if running

    detail = "This country and its album will be gone for good."
    if await dialog.confirm(
      "Found a new country?",
      detail: detail,
      accept: "Start over",
      is_destructive: true,
    ) {
      play.start_over()
      await on.restart()
    }
  }

  <div class="album">
    <div class="leaf">
      <h2>
        if @unanswered.is_empty() { "The Complete Album" } else { "The Album" }
      </h2>
      <p class="progress">"{letter_count - @unanswered.size} of {letter_count} letters answered"</p>
      <Ledger/>
      <Account/>
      <div class="mounts">
        for i, parcel in play.current.album key i { <Mount parcel={parcel}/> }
        for number in @unanswered { <p class="vacant">{letters[number].title}</p> }
      </div>
      if not @sent_home.is_empty() {
        <h3>"Sent home"</h3>
        <Keepsakes parcels={@sent_home} on.brought_back={on.brought_back()}/>
      }
      <button on.click={start_over()}>"Found a new country"</button>
    </div>
  </div>
}

view Ledger() {
  <dl class="ledger">
    <div><dt>"stamps issued"</dt><dd>"{play.current.issued}"</dd></div>
    <div><dt>"in the country"</dt><dd>"{play.spots.size}"</dd></div>
    <div><dt>"in the album"</dt><dd>"{play.current.stamps_mailed()}"</dd></div>
    <div><dt>"in the tray"</dt><dd>"{play.current.tray.size}"</dd></div>
  </dl>
}

view Account() {
  <dl class="account">
    <div><dt>"from stars"</dt><dd>"{purse.from_stars(play.current.album)}¢"</dd></div>
    <div><dt>"from home"</dt><dd>"{purse.from_home(play.current.album)}¢"</dd></div>
    <div><dt>"spent on orders"</dt><dd>"{play.current.spent}¢"</dd></div>
    <div><dt>"left in the purse"</dt><dd>"{play.purse}¢"</dd></div>
  </dl>
}

view Mount(parcel: Parcel) {
  :collector(number) = parcel.to else return
  letter = letters[number]

  <figure>
    <Canceled parcel={parcel} label={letter.title}/>
    <figcaption>
      <h3>{letter.title}</h3>
      <p class="rating"><Stars earned={parcel.stars()}/></p>
      <p class="contents">"{words.contents(parcel.block)}, to {letter.from}"</p>
      <q>{letter.reply}</q>
    </figcaption>
  </figure>
}
