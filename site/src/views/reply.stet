// A parcel as it arrives, with the collector's answer.
import widgets/dialog
import ../rules/collectors { letter_count, letters }
import ../rules/post { Parcel }
import ../state/mailing
import ../state/play
import ./canceled { Canceled }

pub view Reply(parcel: Parcel) {
  :collector(number) = parcel.to else return
  letter = letters[number]

  <dialog.Dialog class="reply" aria-label="Delivered" on.close={mailing.dismiss()}>
    <div class="envelope">
      <Canceled parcel={parcel} label={letter.title}/>
      <p class="address">{letter.from}<br/>{letter.city}</p>
    </div>
    <blockquote>"“{letter.reply}”"</blockquote>
    <ul>
      <li class="earned">"The scene"</li>
      <li class.earned={parcel.grants_postscript}>{letter.postscript.describe()}</li>
      <li class.earned={parcel.is_exact()}>
        if parcel.is_exact() {
          "Exact postage"
        } else {
          "Paid {parcel.block.postage()}¢ for {parcel.due}¢"
        }
      </li>
    </ul>
    if play.current.album.count(it => it.to != :home) == letter_count {
      <p class="finale">
        "Every letter is answered, for {play.current.stars()} stars in all. The country goes on growing, and anyone who gave fewer than three will write again."
      </p>
    }
    <button class="primary" autofocus on.click={mailing.dismiss()}>"Back to the country"</button>
  </dialog.Dialog>
}
